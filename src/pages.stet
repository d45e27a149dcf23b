// Turns pages into bytes and back. Numbers are little-endian, with the widths in layouts.stet.
//
//   a tree page   the layout's number (1 byte), the level, the count of cells, the prefix's size if
//                 the layout shares one, and zeros up to the header's size. Then the prefix, and
//                 for each cell its key's size, its value's size, its key and its value. The prefix
//                 is left out of the key and of its size.
//   a free page   255, and the number of the next free page (4 bytes). It's the same in every
//                 release, and keeps nothing of the page that it was.
import cursor
import ./layouts { Layout, max_key_size, page_size, seal_size }
import ./nodes { Cell, Node, in_order }
import ./seals { PageId, body_size, damaged_page, is_sealed, link_from }

pub type Page = tree(layout: Layout, node: Node) | free(next: PageId?)

const free_tag: u8 = 255
const link_size = 4

pub fn Page.layout(self) -> Layout? {
  if self is :tree(layout, _) { layout } else { none }
}

// Returns the cell by which a branch points to a child.
pub fn child_cell(take lowest_key: List<u8>, child: PageId) -> Cell {
  Cell { key: lowest_key, value: copy child.le_bytes() }
}

pub fn child_of(cell: Cell) -> PageId { cell.value.load_le32(0) }

// Every page that's written reads back as the same page, with every cell.
pub proof fn reads_back(id: PageId, page: Page) {
  require is_writable(page)
  claim if encode(id, page) returns image { decode(id, image) == page }
}

// Whether the format has bytes for the page.
pub fn is_writable(page: Page) -> Bool {
  match page {
    :tree(layout, node) => node.fits(layout)
      and (node.is_leaf() or not node.cells.is_empty())
      and node.cells.all(cell => is_possible(cell, layout, node.level))
    :free(next) => next != 0
  }
}

// Whether these are the bytes of the page, for this position in the file.
pub spec fn is_image_of(image: [u8], id: PageId, page: Page) -> Bool {
  opaque

  claim if result { is_sealed(id, image) }

  is_writable(page) and is_sealed(id, image) and spells(image[..body_size], page)
}

// Whether a page's body starts with the bytes of this page.
spec fn spells(body: [u8], page: Page) -> Bool {
  match page {
    :tree(layout, node) =>
      body.starts_with(header_bytes(layout, node) + contents_bytes(layout, node))
    :free(next) => body.starts_with([free_tag] + number_bytes(Int(next else 0), link_size))
  }
}

pub fn encode(id: PageId, page: Page) -> List<u8> {
  // A page that couldn't be read back is never written.
  require is_writable(page)
  claim is_image_of(result, id, page)

  var body = List<u8>()
  body.reserve(page_size)
  match page {
    :tree(layout, node) => {
      put_header(edit body, layout, node)
      put_contents(edit body, layout, node)
    }
    :free(next) => {
      body.push(free_tag)
      put_number(edit body, Int(next else 0), link_size)
    }
  }

  seals.seal(id, body)
}

pub fn decode(id: PageId, image: [u8]) -> Page {
  require image.size == page_size
  claim never panics
  claim terminates
  claim if succeeds { is_sealed(id, image) }
  claim every page: Page {
    if is_image_of(image, id, page) { succeeds and result == page }
  }

  body = seals.unseal(id, image)
  if body[0] == free_tag { return :free(link_from(body.load_le32(1))) }

  layout = Layout.from_number(body[0]) else fail damaged_page(id, "has an unknown layout")
  node = read_node(id, layout, body) catch cursor.Error(_) {
    fail damaged_page(id, "has cells that run past its end")
  }

  :tree(layout, node)
}

fn read_node(id: PageId, layout: Layout, body: [u8]) -> Node {
  require body.size == body_size
  claim every node: Node {
    if is_writable(:tree(layout, node)) and spells(body, :tree(layout, node)) {
      succeeds and result == node
    }
  }

  (level_number, count, prefix_size) = read_header(layout, body)
  level = u8.of(level_number) else fail damaged_page(id, "has an impossible level")
  if level > 0 and count == 0 { fail damaged_page(id, "is a branch with no children") }

  var input = cursor.new(body[layout.header_size..])
  prefix = input.bytes(prefix_size)
  Node(level, read_cells(id, layout, level, prefix, count, edit input))
}

// ## A tree page's header

spec fn header_bytes(layout: Layout, node: Node) -> [u8] {
  fields = [layout.number]
    + number_bytes(Int(node.level), layout.field_width)
    + number_bytes(node.cells.size, layout.field_width)
    + if layout.shares_prefix {
      number_bytes(node.prefix_size(layout), layout.field_width)
    } else {
      []
    }

  fields + repeated_byte(0, layout.header_size - fields.size)
}

fn put_header(edit body: List<u8>, layout: Layout, node: Node) {
  proved require body.is_empty()
  claim body == header_bytes(layout, node) and body.size == layout.header_size

  body.push(layout.number)
  put_number(edit body, node.level, layout.field_width)
  put_number(edit body, node.cells.size, layout.field_width)
  if layout.shares_prefix {
    put_number(edit body, node.prefix_size(layout), layout.field_width)
  }

  body.grow_to(layout.header_size, 0)
}

// Returns the level, the count of cells and the prefix's size.
fn read_header(layout: Layout, body: [u8]) -> (Size, Size, Size) {
  require body.size == body_size
  claim every node: Node {
    if is_writable(:tree(layout, node)) and body.starts_with(header_bytes(layout, node)) {
      succeeds
        and result.0 == node.level
        and result.1 == node.cells.size
        and result.2 == node.prefix_size(layout)
    }
  }

  prove every node: Node {
    if is_writable(:tree(layout, node)) {
      node.cells.size <= page_size and node.prefix_size(layout) <= max_key_size
    }
  } by {
    fields_are_small(layout, node)
  }

  var header = cursor.new(body[1..layout.header_size])
  level = read_number(edit header, layout.field_width)
  count = read_number(edit header, layout.field_width)
  prefix_size = if layout.shares_prefix { read_number(edit header, layout.field_width) } else { 0 }
  (level, count, prefix_size)
}

// The header's fields have room for any page that fits.
proof fn fields_are_small(layout: Layout, node: Node) {
  claim if is_writable(:tree(layout, node)) {
    node.cells.size <= page_size and node.prefix_size(layout) <= max_key_size
  }

  prefix_size = node.prefix_size(layout)
  prove node.cells.sum(cell => cell.size()) >= node.cells.size * prefix_size
}

// ## Its prefix and its cells

spec fn contents_bytes(layout: Layout, node: Node) -> [u8] {
  first = node.cells.first() else return []
  prefix_size = node.prefix_size(layout)
  first.key[..prefix_size] + cells_bytes(layout, prefix_size, node.cells)
}

spec fn cells_bytes(layout: Layout, prefix_size: Size, cells: [Cell]) -> [u8] {
  cells.flat_map(cell => cell_bytes(layout, prefix_size, cell))
}

fn put_contents(edit body: List<u8>, layout: Layout, node: Node) {
  claim body == old body + contents_bytes(layout, node)
  claim layout.header_size + body.size - old body.size + seal_size == node.size_in(layout)

  first = node.cells.first() else return
  prefix_size = node.prefix_size(layout)
  body.extend(first.key[..prefix_size])
  for done, cell in node.cells {
    invariant body
      == old body + first.key[..prefix_size] + cells_bytes(layout, prefix_size, node.cells[..done])
    invariant body.size
      == old body.size
        + prefix_size
        + node.cells[..done].sum(each => each.size())
        + done * (layout.key_width + layout.value_width - prefix_size)

    put_cell(edit body, layout, prefix_size, cell)
  }
}

// Whether a page of this layout and level could hold the cells after this prefix.
spec fn are_storable(cells: [Cell], layout: Layout, level: u8, prefix: [u8]) -> Bool {
  in_order(cells) and every cell in cells {
    cell.key.starts_with(prefix) and is_possible(cell, layout, level)
  }
}

fn read_cells(
  id: PageId,
  layout: Layout,
  level: u8,
  prefix: [u8],
  count: Size,
  edit input: cursor.Cursor,
) -> List<Cell> {
  claim if succeeds { in_order(result) and result.size == count }
  claim if succeeds { result.all(cell => is_possible(cell, layout, level)) }
  claim every cells: List<Cell> {
    if cells.size == count
        and are_storable(cells, layout, level, prefix)
        and (old input.rest).starts_with(cells_bytes(layout, prefix.size, cells)) {
      succeeds and result == cells
    }
  }

  var found = List<Cell>()
  for done in 0..count {
    invariant every cells: List<Cell> {
      if cells.size == count
          and are_storable(cells, layout, level, prefix)
          and (old input.rest).starts_with(cells_bytes(layout, prefix.size, cells)) {
        found == cells[..done]
          and input.rest.starts_with(cells_bytes(layout, prefix.size, cells[done..]))
      }
    }

    cell = read_cell(edit input, layout, prefix)
    if not is_possible(cell, layout, level) { fail damaged_page(id, "has an impossible cell") }
    if found.last() is some(previous) and not previous.key.less(cell.key) {
      fail damaged_page(id, "has keys out of order")
    }

    found.push(cell)
  }

  found
}

// ## A cell

spec fn cell_bytes(layout: Layout, prefix_size: Size, cell: Cell) -> [u8] {
  suffix = cell.key[min(prefix_size, cell.key.size)..]
  number_bytes(suffix.size, layout.key_width)
    + number_bytes(cell.value.size, layout.value_width)
    + suffix
    + cell.value
}

fn put_cell(edit body: List<u8>, layout: Layout, prefix_size: Size, cell: Cell) {
  claim body == old body + cell_bytes(layout, prefix_size, cell)
  claim body.size
    == old body.size + layout.key_width + layout.value_width + cell.size() - prefix_size

  put_number(edit body, cell.key.size - prefix_size, layout.key_width)
  put_number(edit body, cell.value.size, layout.value_width)
  body.extend(cell.key[prefix_size..])
  body.extend(cell.value)
}

fn read_cell(edit input: cursor.Cursor, layout: Layout, prefix: [u8]) -> Cell {
  claim every cell: Cell {
    if cell.key.size <= max_key_size
        and cell.value.size <= page_size
        and cell.key.starts_with(prefix)
        and (old input.rest).starts_with(cell_bytes(layout, prefix.size, cell)) {
      succeeds
        and result == cell
        and old input.rest == cell_bytes(layout, prefix.size, cell) + input.rest
    }
  }

  key_size = read_number(edit input, layout.key_width)
  value_size = read_number(edit input, layout.value_width)
  key = concat([prefix, input.bytes(key_size)])
  Cell { key, value: copy input.bytes(value_size) }
}

// ## A number

spec fn number_bytes(number: Int, width: Int) -> [u8] {
  claim result.size == if width == 1 or width == 2 { width } else { 4 }

  match width {
    1 => [u8.wrap(number)]
    2 => [u8.wrap(number), u8.wrap(number >> 8)]
    else => [u8.wrap(number), u8.wrap(number >> 8), u8.wrap(number >> 16), u8.wrap(number >> 24)]
  }
}

spec fn is_within(number: Int, width: Int) -> Bool {
  0 <= number < if width == 1 { 1 << 8 } else if width == 2 { 1 << 16 } else { 1 << 32 }
}

fn put_number(edit body: List<u8>, number: Size, width: Size) {
  claim body == old body + number_bytes(number, width)

  match width {
    1 => body.push(u8(number))
    2 => body.put_le16(u16(number))
    else => body.put_le32(u32(number))
  }
}

fn read_number(edit input: cursor.Cursor, width: Size) -> Size {
  claim every number: Size {
    if is_within(number, width) and (old input.rest).starts_with(number_bytes(number, width)) {
      succeeds and result == number and old input.rest == number_bytes(number, width) + input.rest
    }
  }

  match width {
    1 => Int(input.u8())
    2 => Int(input.le16())
    else => Int(input.le32())
  }
}

fn is_possible(cell: Cell, layout: Layout, level: u8) -> Bool {
  if cell.key.size > max_key_size { return false }
  if level > 0 { return cell.value.size == link_size }
  not cell.key.is_empty() and layout.holds_record(cell.key, cell.value)
}
