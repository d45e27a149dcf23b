// Turns pages into bytes and back. Numbers are little-endian, with the widths in layouts.stet.
//
//   a tree page   the layout's number (1 byte), the level, the count of cells, the prefix's size if
//                 the layout shares one, and zeros up to the header's size. Then the prefix, and
//                 for each cell its key's size, its value's size, its key and its value. The prefix
//                 is left out of the key and of its size.
//   a free page   255, and the number of the next free page (4 bytes). It's the same in every
//                 release, and keeps nothing of the page that it was.
import cursor
import ./layouts { Layout, max_key_size, page_size }
import ./nodes { Cell, Node }
import ./seals { PageId, damaged_page, link_from }

pub type Page = tree(layout: Layout, node: Node) | free(next: PageId?)

const free_tag: u8 = 255
const link_size = 4

pub fn Page.layout(self) -> Layout? {
  if self is :tree(layout, _) { layout } else { none }
}

// Returns the cell by which a branch points to a child.
pub fn child_cell(take lowest_key: List<u8>, child: PageId) -> Cell {
  Cell { key: lowest_key, value: copy child.le_bytes() }
}

pub fn child_of(cell: Cell) -> PageId { cell.value.load_le32(0) }

pub fn encode(id: PageId, page: Page) -> List<u8> {
  var body = List<u8>()
  body.reserve(page_size)
  match page {
    :tree(layout, node) => put_node(edit body, layout, node)
    :free(next) => {
      body.push(free_tag)
      body.put_le32(next else 0)
    }
  }

  seals.seal(id, body)
}

fn put_node(edit body: List<u8>, layout: Layout, node: Node) {
  // A page that couldn't be read back is never written.
  require node.fits(layout), node.cells.all(cell => is_possible(cell, layout, node.level))

  prefix_size = node.prefix_size(layout)
  body.push(layout.number)
  put_number(edit body, node.level, layout.field_width)
  put_number(edit body, node.cells.size, layout.field_width)
  if layout.shares_prefix { put_number(edit body, prefix_size, layout.field_width) }
  body.grow_to(layout.header_size, 0)

  if node.cells.first() is some(first) { body.extend(first.key[..prefix_size]) }
  for cell in node.cells {
    put_number(edit body, cell.key.size - prefix_size, layout.key_width)
    put_number(edit body, cell.value.size, layout.value_width)
    body.extend(cell.key[prefix_size..])
    body.extend(cell.value)
  }
}

fn put_number(edit body: List<u8>, number: Size, width: Size) {
  match width {
    1 => body.push(u8(number))
    2 => body.put_le16(u16(number))
    else => body.put_le32(u32(number))
  }
}

fn read_number(edit input: cursor.Cursor, width: Size) -> Size {
  match width {
    1 => Int(input.u8())
    2 => Int(input.le16())
    else => Int(input.le32())
  }
}

pub fn decode(id: PageId, image: [u8]) -> Page {
  require image.size == page_size

  body = seals.unseal(id, image)
  if body[0] == free_tag { return :free(link_from(body.load_le32(1))) }

  layout = Layout.from_number(body[0]) else fail damaged_page(id, "has an unknown layout")
  node = read_node(id, layout, body) catch cursor.Error(_) {
    fail damaged_page(id, "has cells that run past its end")
  }

  :tree(layout, node)
}

fn read_node(id: PageId, layout: Layout, body: [u8]) -> Node {
  var header = cursor.new(body[1..layout.header_size])
  level = u8.of(read_number(edit header, layout.field_width))
    else fail damaged_page(id, "has an impossible level")
  count = read_number(edit header, layout.field_width)
  prefix_size = if layout.shares_prefix { read_number(edit header, layout.field_width) } else { 0 }
  if level > 0 and count == 0 { fail damaged_page(id, "is a branch with no children") }

  var input = cursor.new(body[layout.header_size..]), cells = List<Cell>()
  prefix = input.bytes(prefix_size)
  for _ in 0..count {
    key_size = read_number(edit input, layout.key_width)
    value_size = read_number(edit input, layout.value_width)
    key = concat([prefix, input.bytes(key_size)])
    cell = Cell { key, value: copy input.bytes(value_size) }
    if not is_possible(cell, layout, level) { fail damaged_page(id, "has an impossible cell") }
    if cells.last() is some(previous) and not previous.key.less(cell.key) {
      fail damaged_page(id, "has keys out of order")
    }

    cells.push(cell)
  }

  Node(level, cells)
}

fn is_possible(cell: Cell, layout: Layout, level: u8) -> Bool {
  if cell.key.size > max_key_size { return false }
  if level > 0 { return cell.value.size == link_size }
  not cell.key.is_empty() and layout.holds_record(cell.key, cell.value)
}
