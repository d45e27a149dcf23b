import io
import system { FakeDisk }
import ./nodes { Cell }

with Fs, Disk, FileInfo, FileControl = FakeDisk.new()

fn leaf(key: Str) -> Node { Node(0, [Cell { key: copy key.bytes, value: [] }]) }

fn Pager.node(edit self, id: PageId) -> Node { @with_node(id, node => copy node) }

// Creates a store whose pages 1 and 2 were written by the release.
fn two_pages(release: Release) {
  page_file.create("db")
  var store = open("db", release, :writing)
  expect store.add_node(leaf("a")) == 1 and store.add_node(leaf("b")) == 2
  store.set_root(1)
  store.commit()
}

test "a release opens its own pages and older ones, and no others" {
  (writer, reader) = (each(1..=3), each(1..=3))
  two_pages(writer)
  before = copy Fs.files
  access = each(Access.reading, :writing)
  if reader >= writer {
    expect open("db", reader, access) succeeds
  } else {
    expect open("db", reader, access) fails Unreadable { .. }
  }

  expect Fs.files == before
}

test "a page is converted when it's written, and not when it's read" {
  two_pages(1)
  var store = open("db", 3, :writing)
  expect store.node(1) == leaf("a")
  store.edit_node(2, (edit node) => node = leaf("c"))
  store.commit()
  _ = take store

  var reopened = open("db", 3, :reading)
  expect reopened.header.census == Census.of(1, 0, 1)
  expect reopened.layout_of(1) == :wide and reopened.read_page(2) == :tree(:packed, leaf("c"))
}

test "a freed page isn't counted, and is used again" {
  two_pages(2)
  var store = open("db", 3, :writing)
  expect store.remove_node(2) == leaf("b")
  store.commit()
  expect store.header.census == Census.of(0, 1, 0) and store.header.free_pages() == 1
  expect store.node(2) fails Damaged { .. }
  expect store.add_node(leaf("c")) == 2 and store.add_node(leaf("d")) == 3
}

test "a newer page that the header doesn't count is damage, and isn't read" {
  two_pages(1)
  io.open_to_write("db/pages")
    .write_at(layouts.page_size, pages.encode(1, :tree(:packed, leaf("a"))))
  expect open("db", 1, :reading).read_page(1) fails Damaged { problem: "page 0 miscounts layout 3" }
}

test "a header that contradicts the pages stops an edit" {
  two_pages(1)
  var store = open("db", 3, :writing)
  expect store.count_records(-1) fails Damaged { problem: "page 0 miscounts the records" }
  expect store.node(0) fails Damaged { problem: "page 0 is linked to, but doesn't exist" }
  expect store.node(3) fails Damaged { problem: "page 3 is linked to, but doesn't exist" }

  store.header.first_free = 2
  expect store.add_node(leaf("c")) fails Damaged {
    problem: "page 2 is in use, but is in the free list",
  }

  store.header.census = Census.of(0, 2, 0)
  expect store.remove_node(2) fails Damaged { problem: "page 0 miscounts layout 1" }
  expect store.changed_pages() == 0
}

test "changed pages stay cached while the others are dropped" {
  page_file.create("db")
  var store = open("db", 3, :writing)
  for _ in 0..max_unchanged_cached + 2 { _ = store.add_node(leaf("a")) }
  store.set_root(1)
  store.commit()
  expect store.cache.is_empty()

  store.edit_node(1, (edit node) => node = leaf("b"))
  for id in 2..=max_unchanged_cached + 2 { expect store.node(u32(id)) == leaf("a") }
  expect store.cache.size == 2 and store.node(1) == leaf("b")
}
