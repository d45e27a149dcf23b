import io
import system { FakeDisk }
import ./audit { audit }
import ./helpers {
  count_by_hand, counts_in, edit_as, filler, long_key, new_store, records_in, saved_header,
  ten_leaves,
}
import ./page_file
import ./seals { Damaged }

with Fs, Disk, FileInfo, FileControl = FakeDisk.new()

fn height(edit store: Pager) -> Int {
  root = store.header.root else return 0
  Int(store.with_node(root, node => node.level)) + 1
}

test "records are found in a tree of several levels, whatever order they came in" {
  var store = new_store(each(1..=3))
  stride = each(1, 299, 7)
  for i in 0..300 { put(edit store, long_key(i * stride % 300), filler(700)) }
  store.commit()

  expect height(edit store) >= 3 and store.header.records == 300
  expect records_in(store) == List.filled_by(300, i => (long_key(i), filler(700)))
  for i in 0..300 { expect get(edit store, long_key(i)) == filler(700) }
  expect get(edit store, long_key(300)) is none and get(edit store, "a") is none
  expect counts_in(store.header) == count_by_hand(io.read("db/pages"))
}

test "keys that arrive in order fill their pages" {
  ten_leaves(1)
  expect counts_in(saved_header()) == [10 + 1, 0, 0]
}

test "an edit converts only the page that it writes" {
  ten_leaves(1)
  edit_as(3, (edit store) => put(edit store, "17", "short"))
  expect count_by_hand(io.read("db/pages")) == [10, 0, 1]
}

test "a key without the shared prefix splits a packed page into many" {
  var store = new_store(3)
  for i in 0..500 { put(edit store, long_key(i), []) }
  expect counts_in(store.header) == [0, 0, 1]

  put(edit store, "a", [])
  store.commit()
  expect store.header.census.total() > 3 and records_in(store).size == 501
}

test "a record has to be within the limits of the release's layout" {
  (release, limit) = each<(Int, Size)>((1, 1000), (2, 2000), (3, 4000))
  var store = new_store(release)
  expect put(edit store, "", "v") fails :key_size(0)
  expect put(edit store, filler(256), "v") fails :key_size(256)
  expect put(edit store, "k", filler(limit)) fails :too_large(_, _)
  expect store.changed_pages() == 0

  put(edit store, filler(255), filler(limit - 255))
  put(edit store, "k", filler(limit - 1))
  store.commit()
}

test "a branch that links to itself is damage" {
  var store = new_store(3)
  store.set_root(store.add_node(Node(1, [child_cell([], 1)])))
  expect get(edit store, "k") fails Damaged { .. }
  expect records_in(store) fails Damaged { .. }
}

test "a split that would overwrite another child's link is damage" {
  // The left leaf has keys that belong in the right one, and splits at the right one's key.
  var store = new_store(1)
  left = ["a", "b", "m1", "m2"].map(key => Cell { key: copy key.bytes, value: filler(990) })
  links = [
    child_cell([], store.add_node(Node(0, left))),
    child_cell(['m'], store.add_node(Node(0, [Cell { key: ['z'], value: [] }]))),
  ]

  store.set_root(store.add_node(Node(1, links)))
  expect put(edit store, "c", filler(990)) fails Damaged {
    problem: "page 1 doesn't belong where its parent has it",
  }
}

test "removing every record leaves no page, and the pages are used again" {
  var store = new_store(each(1..=3))
  stride = each(1, 299, 7)
  for i in 0..300 { put(edit store, long_key(i), filler(700)) }
  for i in 0..300 {
    expect remove(edit store, long_key(i * stride % 300))
    if i % 50 == 0 { audit(store) }
    if i == 298 { expect store.header.census.total() == 1 }
  }

  expect not remove(edit store, long_key(0))
  store.commit()
  expect count_by_hand(io.read("db/pages")) == [0, 0, 0] and store.header.census.admits(1)

  // This is taken now because a removal can add a page, if it joins keys with different prefixes.
  page_count = store.header.page_count
  for i in 0..300 { put(edit store, long_key(i), filler(700)) }
  expect store.header.page_count == page_count
  audit(store)
}

test "removing a key that isn't there converts nothing" {
  page_file.create("db")
  edit_as(1, (edit store) => put(edit store, "a", "1"))
  before = copy Fs.files
  edit_as(3, (edit store) => { expect not remove(edit store, "b") })
  expect Fs.files == before
}
