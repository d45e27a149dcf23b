// A node of the tree, apart from any layout: its cells, the room that it needs, and how it splits.
import ./layouts { Layout, page_size, seal_size }

// In a leaf, a cell is a record. In a branch, the key is the lowest that a child may hold, and the
// value is that child's page number.
pub data Cell { key: List<u8>, value: List<u8> }

pub fn Cell.size(self) -> Size { @key.size + @value.size }

// A leaf has level 0. `payload` is kept so that a page's size can be found without a loop.
pub type Node { pub readonly level: u8, pub readonly cells: List<Cell>, payload: Size }
  claim @payload == @cells.sum(cell => cell.size())
  claim in_order(@cells)

// Whether the keys ascend, so that none comes twice.
pub spec fn in_order(cells: [Cell]) -> Bool {
  every j in 0..cells.size {
    every i in 0..j { cells[i].key.less(cells[j].key) }
  }
}

pub fn Node.new(level: u8, take cells: List<Cell>) -> Node {
  proved require in_order(cells)
  claim result.level == level and result.cells == old cells

  payload = cells.sum(cell => cell.size())
  Node { level, cells, payload }
}

pub fn Node.into_cells(take self) -> List<Cell> { take @cells }

pub fn Node.is_leaf(self) -> Bool { @level == 0 }

// Returns the index of the first cell whose key isn't below `key`.
pub fn Node.position_of(self, key: [u8]) -> Size {
  claim result <= @cells.size
  claim every at, cell in @cells { cell.key.less(key) == (at < result) }

  @cells.partition_point(cell => cell.key.less(key))
}

pub fn Node.find(self, key: [u8]) -> Size? {
  claim (result is none) == every cell in @cells { cell.key != key }
  claim if result is some(at) { at < @cells.size and @cells[at].key == key }

  at = @position_of(key)
  if at < @cells.size and @cells[at].key == key { at } else { none }
}

// Adds the cell, or replaces the one with its key. Returns true if the key is new.
pub fn Node.put(edit self, take cell: Cell) -> ignorable Bool {
  spec was = old @cells
  spec place = (old self).position_of((old cell).key)
  claim result == every other in was { other.key != cell.key }
  claim @level == old @level
  claim @cells == was[..place] + [cell] + was[if result { place } else { place + 1 }..]

  at = @position_of(cell.key)
  is_new = at == @cells.size or @cells[at].key != cell.key
  if not is_new { _ = @remove(at) }
  @payload += cell.size()
  @cells.insert(at, cell)
  is_new
}

pub fn Node.remove(edit self, at: Size) -> Cell {
  require at < @cells.size
  claim @level == old @level and @cells == (old @cells).without(at) and result == (old @cells)[at]

  @payload -= @cells[at].size()
  @cells.remove(at)
}

// Returns how many of each key's first bytes the layout stores just once.
pub fn Node.prefix_size(self, layout: Layout) -> Size {
  claim if not layout.shares_prefix or @cells.is_empty() { result == 0 }
  claim every cell in @cells {
    result <= cell.key.size and cell.key[..result] == @cells[0].key[..result]
  }

  if not layout.shares_prefix or @cells.is_empty() { return 0 }
  size = @cells[0].key.common_prefix(@cells[@cells.size - 1].key).size
  prove every cell in @cells {
    size <= cell.key.size and cell.key[..size] == @cells[0].key[..size]
  } by {
    keys_between_share_the_prefix(@cells[0].key, cell.key, @cells[@cells.size - 1].key, size)
  }

  size
}

proof fn keys_between_share_the_prefix(first: [u8], key: [u8], last: [u8], size: Int) {
  require not key.less(first), not last.less(key)
  require 0 <= size <= first.size, size <= last.size, first[..size] == last[..size]
  decreases size
  claim size <= key.size and key[..size] == first[..size]

  if size > 0 {
    keys_between_share_the_prefix(first, key, last, size - 1)
    less_past(key, first, size - 1)
  }
}

// Returns the bytes of a page that the node would take, with the header and the seal.
pub fn Node.size_in(self, layout: Layout) -> Int {
  prefix = @prefix_size(layout)
  each_cell = layout.key_width + layout.value_width - prefix
  layout.header_size + prefix + @cells.size * each_cell + @payload + seal_size
}

pub fn Node.fits(self, layout: Layout) -> Bool { @size_in(layout) <= page_size }

// A record that's within a layout's limit never makes a page that's too full and can't be split.
pub proof fn a_record_within_the_limit_fits(node: Node, layout: Layout) {
  require node.cells.size == 1, layout.holds_record(node.cells[0].key, node.cells[0].value)
  claim node.fits(layout)
}

pub fn Node.is_sparse(self, layout: Layout) -> Bool { @size_in(layout) < page_size / 4 }

// Halves the node until each piece fits the layout or is a single cell, and adds those to `pieces`.
pub fn split(take node: Node, layout: Layout, edit pieces: List<Node>) {
  // Every cell is kept, once and in order.
  claim all_cells(pieces) == all_cells(old pieces) + (old node).cells
  claim if (old pieces).all(piece => is_finished(piece, layout)) {
    pieces.all(piece => is_finished(piece, layout))
  }

  claim if (old pieces).all(piece => piece.level == (old node).level) {
    pieces.all(piece => piece.level == (old node).level)
  }

  if is_finished(node, layout) {
    pieces.push(node)
    return
  }

  level = node.level
  at = middle(node, layout)
  var left = node.into_cells()
  right = left.split_off(at)
  split(Node(level, left), layout, edit pieces)
  split(Node(level, right), layout, edit pieces)
}

pub spec fn all_cells(nodes: [Node]) -> [Cell] { nodes.flat_map(node => node.cells) }

pub fn is_finished(node: Node, layout: Layout) -> Bool { node.cells.size <= 1 or node.fits(layout) }

// Returns where to cut so that the two sides have about as many bytes, and neither is empty.
fn middle(node: Node, layout: Layout) -> Size {
  require node.cells.size >= 2
  claim 0 < result < node.cells.size

  overhead = layout.key_width + layout.value_width
  half = (node.payload + node.cells.size * overhead) / 2
  var bytes = 0
  for at in 1..node.cells.size {
    bytes += node.cells[at - 1].size() + overhead
    if bytes >= half { return at }
  }

  node.cells.size - 1
}

// Returns the shortest key that's above `below` and not above `above`, which keeps branches small.
pub fn separator(below: [u8], above: [u8]) -> List<u8> {
  require below.less(above)
  claim below.less(result) and not above.less(result)

  shared = above.common_prefix(below).size
  proof less_past(above, above[..shared + 1], shared + 1)
  copy above[..shared + 1]
}
