import ./seals { Damaged, body_size }

fn cell(key: Str, value: Str) -> Cell { Cell { key: copy key.bytes, value: copy value.bytes } }

fn sample(layout: Layout) -> Page { :tree(layout, Node(0, [cell("ab", "x"), cell("ac", "")])) }

fn zeros(count: Size) -> List<u8> { List.filled(count, u8(0)) }

// Released layouts can never change, so these bytes can't either.
test "each layout, worked by hand" {
  expect encode(1, sample(:wide)).starts_with(concat([
    [1, 0, 0, 0, 0, 2, 0, 0, 0],
    zeros(55),
    [2, 0, 0, 0, 1, 0, 0, 0],
    "abx",
    [2],
    zeros(7),
    "ac",
  ]))
  expect encode(1, sample(:narrow))
    .starts_with(concat([[2, 0, 0, 2, 0], zeros(27), [2, 0, 1, 0], "abx", [2, 0, 0, 0], "ac"]))
  expect encode(1, sample(:packed))
    .starts_with(concat([[3, 0, 0, 2, 0, 1, 0], "a", [1, 1, 0], "bx", [1, 0, 0], "c"]))
  expect encode(1, :free(258))[..body_size] == concat([[255, 2, 1], zeros(body_size - 3)])
}

test "a leaf reads back, and takes the bytes that size_in says" (
  layout: Layout,
  prefix: Text,
  cells: List<Cell>,
) {
  var node = Node(0, [])
  for each_cell in cells {
    var key = concat(["k", prefix, each_cell.key])
    key.truncate(max_key_size)
    var larger = copy node
    larger.put(Cell { key, value: each_cell.value })
    if layout.holds_record(key, each_cell.value) and larger.fits(layout) { node = larger }
  }

  expect decode(9, encode(9, :tree(layout, node))) == :tree(layout, node)

  var body = List<u8>()
  put_header(edit body, layout, node)
  put_contents(edit body, layout, node)
  expect body.size + layouts.seal_size == node.size_in(layout)
}

test "branches and free pages read back" {
  branch = Node(3, [child_cell([], 5), child_cell(copy "m".bytes, 70_000)])
  page: Page = each(:tree(each(Layout.all), branch), :free(none), :free(4))
  expect decode(2, encode(2, page)) == page
  expect child_of(branch.cells[1]) == 70_000
}

test "a page with a good seal and a bad body is refused" {
  (at, byte, problem) = each<(Int, u8, Text)>(
    (0, 4, "has an unknown layout"),
    (1, 1, "has an impossible cell"),
    (10, 16, "has cells that run past its end"),
    (11, 'd', "has keys out of order"),
  )

  var body = copy encode(1, sample(:packed))[..body_size]
  body[at] = byte
  expect decode(1, seals.seal(1, body)) fails Damaged { problem: "page 1 {problem}" }
}

test "a branch with no children, or a level over 255, is refused" {
  (level, problem) =
    each<(u16, Text)>((1, "is a branch with no children"), (256, "has an impossible level"))

  expect decode(1, seals.seal(1, concat([[2], level.le_bytes()]))) fails Damaged {
    problem: "page 1 {problem}",
  }
}

// A downgrade relies on this, since it doesn't search the pages that its target can read.
test "a record that's over its own layout's limit, or has no key, is refused" {
  layout = each(Layout.all)
  node = Node(0, [each(cell("k", "v".repeat(layout.max_record_size)), cell("", "v"))])
  var body = List<u8>()
  put_header(edit body, layout, node)
  put_contents(edit body, layout, node)
  expect decode(1, seals.seal(1, body)) fails Damaged { problem: "page 1 has an impossible cell" }
}

test "no body makes the decoder panic" (layout: Layout, changes: List<(u8, u8)>) {
  var body = copy encode(1, sample(layout))[..body_size]
  for (at, byte) in changes { body[at % 96] = byte }
  page = decode(1, seals.seal(1, body)) catch _ { return }
  expect decode(1, encode(1, page)) == page
}
