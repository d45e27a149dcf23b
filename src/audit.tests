import io
import system { FakeDisk }
import ./headers { Header }
import ./helpers { edit_as, filler, overwrite, saved_header }
import ./nodes
import ./page_file
import ./pages
import ./seals { Damaged }
import ./tree

with Fs, Disk, FileInfo, FileControl = FakeDisk.new()

// Makes a store with three pages in its tree and a free page, number 4. Returns its header.
fn sample() -> Header {
  page_file.create("db")
  edit_as(1, (edit store) => {
    for key in ["a", "b", "c", "d", "e"] { tree.put(edit store, key, filler(990)) }
    _ = store.remove_node(store.add_node(nodes.Node(0, [])))
  })

  audit_store()
  saved_header()
}

fn audit_store() { audit(pager.open("db", 3, :reading)) }

test "a wrong count is found" {
  header = sample()
  overwrite(0, headers.encode(Header { ..header, census: Census.of(2, 1, 0) }))
  expect audit_store() fails Damaged {
    problem: "page 0 counts 2 pages in layout 1, but there are 3",
  }

  overwrite(0, headers.encode(Header { ..header, records: 4 }))
  expect audit_store() fails Damaged { problem: "page 0 counts 4 records, but there are 5" }
}

test "a free list that loops, or leads into the tree or out of the file, is found" {
  _ = sample()
  overwrite(4, pages.encode(4, :free(u32(each(4, 1, 5)))))
  expect audit_store() fails Damaged { .. }
}

test "a lost page is found" {
  header = sample()
  overwrite(0, headers.encode(Header { ..header, page_count: 6 }))
  overwrite(5, pages.encode(5, :free(none)))
  expect audit_store() fails Damaged {
    problem: "page 0 counts pages that are neither in the tree nor free",
  }
}

test "a changed byte in any page is found" {
  _ = sample()
  var file = io.read("db/pages")
  file[each(0..5) * 4096 + each(0, 70, 4095)] ^= 1
  overwrite(0, file)
  expect audit_store() fails Damaged { .. }
}
