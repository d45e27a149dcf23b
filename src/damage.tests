// Commands on a store that has a well-sealed page with the wrong contents. A disk that drops a
// write leaves one, since the page's earlier version stays.
import io
import system { FakeDisk }
import ./helpers { Records, edit_as, filler, records_in }
import ./nodes { Node }
import ./page_file
import ./pager
import ./pages
import ./seals { Damaged, PageId }
import ./tree

with Fs, Disk, FileInfo, FileControl = FakeDisk.new()

fn overwrite(id: PageId, image: [u8]) {
  io.open_to_write("db/pages").write_at(Int(id) * 4096, image)
}

fn scan() -> Records { records_in(pager.open("db", 3, :reading)) }

// Makes a store whose leaves are pages 1 and 3, of which the first is full. Its free list has page
// 4 and then page 5.
fn two_leaves_and_two_free_pages() {
  page_file.create("db")
  edit_as(1, (edit store) => {
    for key in ["a", "b", "c", "d", "e"] { tree.put(edit store, key, filler(990)) }
    spare = [store.add_node(Node(0, [])), store.add_node(Node(0, []))]
    for id in reverse spare { _ = store.remove_node(id) }
  })
}

test "a split that finds the free list cut short is refused, and the records can still be read" {
  two_leaves_and_two_free_pages()
  overwrite(4, pages.encode(4, :free(none)))
  (files, records) = (copy Fs.files, scan())
  expect edit_as(1, (edit store) => tree.put(edit store, "aa", filler(990))) fails Damaged { .. }
  expect Fs.files == files and scan() == records
}

test "a scan of a leaf that missed a write doesn't pass for the whole store" {
  page_file.create("db")
  edit_as(3, (edit store) => tree.put(edit store, "a", "1"))
  earlier = io.read("db/pages")
  edit_as(3, (edit store) => tree.put(edit store, "b", "2"))
  overwrite(1, earlier[4096..])
  expect scan() fails Damaged { problem: "page 0 counts 2 records, but there are 1" }
}
