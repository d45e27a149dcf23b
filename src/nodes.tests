import ./layouts { max_key_size }

fn cell(key: Str, value_size: Size) -> Cell {
  Cell { key: copy key.bytes, value: List.filled(value_size, u8('v')) }
}

test "sizes, worked by hand" {
  node = Node(0, [cell("user:1", 10), cell("user:22", 20)])
  expect node.size_in(:wide) == 64 + 2 * 8 + 43 + 8
  expect node.size_in(:narrow) == 32 + 2 * 4 + 43 + 8
  expect node.size_in(:packed) == 7 + 2 * 3 + 43 - 5 + 8
}

test "the largest record of each layout fits one of its pages" {
  layout = each(Layout.all)
  key_size = each(1, max_key_size)
  expect Node(0, [cell("k".repeat(key_size), layout.max_record_size - key_size)]).fits(layout)
}

test "put keeps the keys in order, and replaces a key's cell" {
  var node = Node(0, [])
  expect node.put(cell("b", 1)) and node.put(cell("a", 1)) and node.put(cell("ba", 1))
  expect not node.put(cell("b", 5))
  expect node == Node(0, [cell("a", 1), cell("b", 5), cell("ba", 1)])
  expect node.find("b") == 1 and node.find("aa") is none and node.find("c") is none
}

test "a page of keys with a long prefix becomes many pages in an older layout" {
  node = Node(0, List.filled_by(500, i => cell("p".repeat(250) + i.zero_pad(3), 0)))
  expect node.fits(:packed)

  var pieces = List<Node>()
  split(node, :wide, edit pieces)
  expect pieces.size > 32 and pieces.all(piece => piece.fits(:wide) and not piece.is_sparse(:wide))
  expect pieces.flat_map(piece => piece.cells) == node.cells
}

test "a separator is the shortest key between two others" {
  expect separator("apple", "banana") == "b".bytes
  expect separator("user", "user:1") == "user:".bytes
}
