// Trees whose pages are each sound, but don't fit together.
import system { FakeDisk }
import ./audit { audit }
import ./helpers { new_store, records_in }
import ./pages { child_cell }
import ./seals { Damaged }
import ./tree

with Fs, Disk, FileInfo, FileControl = FakeDisk.new()

fn leaf(edit store: Pager, keys: [Str]) -> PageId {
  store.count_records(keys.size)
  store.add_node(Node(0, keys.map(key => Cell { key: copy key.bytes, value: [] })))
}

fn branch(edit store: Pager, level: u8, links: [(Str, PageId)]) -> PageId {
  store.add_node(Node(level, links.map(((key, child)) => child_cell(copy key.bytes, child))))
}

// Builds a root whose branches divide the keys at "m". Its leaves are pages 1 and 2, and the right
// branch is page 4.
fn two_branches(left_key: Str, right_link: Str, right_key: Str) -> Pager {
  var store = new_store(3)
  leaves = (leaf(edit store, [left_key]), leaf(edit store, [right_key]))
  left = branch(edit store, 1, [("", leaves.0)])
  right = branch(edit store, 1, [(right_link, leaves.1)])
  store.set_root(branch(edit store, 2, [("", left), ("m", right)]))
  store
}

fn expect_misplaced(store: Pager, id: PageId) {
  expect records_in(store) fails Damaged {
    problem: "page {id} doesn't belong where its parent has it",
  }
}

test "a tree whose keys are just inside their bounds is sound" {
  store = two_branches("lzz", "m", "m")
  audit(store)
  expect records_in(store).size == 2
}

test "a key outside the bounds that any page above it sets is damage" {
  match each(0..3) {
    0 => expect_misplaced(two_branches("m", "m", "n"), 1)
    1 => expect_misplaced(two_branches("a", "m", "lzz"), 2)
    else => expect_misplaced(two_branches("a", "n", "n"), 4)
  }
}

test "a child that skips a level is damage" {
  var store = new_store(3)
  child = leaf(edit store, ["a"])
  store.set_root(branch(edit store, 2, [("", child)]))
  expect_misplaced(store, child)
  expect tree.get(edit store, "a") fails Damaged { .. }
}

test "an empty leaf that's linked twice is found by an audit" {
  var store = new_store(3)
  child = leaf(edit store, [])
  store.set_root(branch(edit store, 1, [("", child), ("m", child)]))
  expect audit(store) fails Damaged { problem: "page 1 is in the tree twice" }
}
