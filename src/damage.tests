// Commands on a store that has a well-sealed page with the wrong contents. A disk that drops a
// write leaves one, since the page's earlier version stays.
import io
import system { FakeDisk }
import ./audit { audit }
import ./helpers { Records, edit_as, filler, hold_for, overwrite, records_in }
import ./headers { Header }
import ./nodes { Cell, Node }
import ./page_file
import ./pager
import ./pages { child_cell }
import ./rollback
import ./seals { Damaged, PageId }
import ./tree
import ./walk

with Fs, Disk, FileInfo, FileControl = FakeDisk.new()

fn scan() -> Records { records_in(pager.open("db", 3, :reading)) }

// Makes a store whose leaves are pages 1 and 3, of which the first is full. Its free list has page
// 4 and then page 5.
fn two_leaves_and_two_free_pages() {
  page_file.create("db")
  edit_as(1, (edit store) => {
    for key in ["a", "b", "c", "d", "e"] { tree.put(edit store, key, filler(990)) }
    spare = [store.add_node(Node(0, [])), store.add_node(Node(0, []))]
    for id in reverse spare { _ = store.remove_node(id) }
  })
}

test "a split that finds the free list cut short is refused, and the records can still be read" {
  two_leaves_and_two_free_pages()
  overwrite(4, pages.encode(4, :free(none)))
  (files, records) = (copy Fs.files, scan())
  expect edit_as(1, (edit store) => tree.put(edit store, "aa", filler(990))) fails Damaged { .. }
  expect Fs.files == files and scan() == records
}

test "a scan of a leaf that missed a write doesn't pass for the whole store" {
  page_file.create("db")
  edit_as(3, (edit store) => tree.put(edit store, "a", "1"))
  earlier = io.read("db/pages")
  edit_as(3, (edit store) => tree.put(edit store, "b", "2"))
  overwrite(1, earlier[4096..])
  expect scan() fails Damaged { problem: "page 0 counts 2 records, but there are 1" }
}

test "a count of commits that can't go higher is damage" {
  two_leaves_and_two_free_pages()
  header = headers.decode(io.read("db/pages")[..4096])
  overwrite(0, headers.encode(Header { ..header, commits: 1 << 56 }))
  expect edit_as(1, (edit store) => tree.put(edit store, "f", "")) fails Damaged { .. }
}

test "a root that has to split at the highest level is damage" {
  page_file.create("db")
  var store = pager.open("db", 1, :writing)
  records = ["a", "b", "c", "d"].map(key => Cell { key: copy key.bytes, value: filler(990) })
  var page = store.add_node(Node(0, records))

  // No branch has room for another link. All but its first lead nowhere.
  for level in 1..=255 {
    others = List.filled_by(15, i => child_cell(concat(["z", [u8(level), u8(i)], filler(252)]), 0))
    page = store.add_node(Node(u8(level), [child_cell([], page)] + others))
  }

  store.set_root(page)
  expect tree.put(edit store, "aa", filler(990)) fails Damaged { .. }
}

// Makes a store that's held for release 1, whose leaves are pages 1 and 3. The first has missed the
// write that made its record "b" small enough for that.
fn held_with_a_large_record() {
  page_file.create("db")
  edit_as(3, (edit store) => {
    tree.put(edit store, "a", "1")
    tree.put(edit store, "b", filler(1000))
    tree.put(edit store, "c", filler(3500))
    tree.put(edit store, "c", "3")
    tree.put(edit store, "d", "4")
  })

  earlier = io.read("db/pages")
  edit_as(3, (edit store) => tree.put(edit store, "b", filler(999)))
  hold_for(1)
  audit(pager.open("db", 3, :reading))
  overwrite(1, earlier[4096..][..4096])
}

const over_the_hold = "page 1 has a record of 1001 bytes, too large for the hold for release 1"

test "a record that's too large for the hold is damage, until it's replaced or deleted" {
  held_with_a_large_record()
  expect audit(pager.open("db", 3, :reading)) fails Damaged { problem: over_the_hold }
  expect scan().size == 4

  match each(0..3) {
    0 => edit_as(3, (edit store) => tree.put(edit store, "b", "2"))
    1 => edit_as(3, (edit store) => { tree.remove(edit store, "b") })
    else => rollback.unhold(pager.open("db", 3, :writing))
  }

  audit(pager.open("db", 3, :reading))
}

test "a record that's too large for the hold is never written again" {
  held_with_a_large_record()
  before = copy Fs.files
  way = each(0..3)
  expect edit_as(3, (edit store) => match way {
    0 => tree.put(edit store, "a", "2")
    1 => { tree.remove(edit store, "d") }  // This joins the two leaves.
    else => { _ = rollback.downgrade(edit store, 2) }
  }) fails Damaged { problem: over_the_hold }

  expect Fs.files == before
}

type Write = split | downgrade | empty

fn Write.run(self) {
  var store = pager.open("db", 3, :writing)
  match self {
    :split => tree.put(edit store, "aa", filler(990))
    :downgrade => { _ = rollback.downgrade(edit store, 1) }
    :empty => for key in ["a", "aa", "b", "c", "d", "e"] { tree.remove(edit store, key) }
  }

  store.commit()
}

test "whatever number a page has in any field, no write panics or leaves the store unopenable" {
  two_leaves_and_two_free_pages()
  sound = io.read("db/pages")
  id = each(0..6)
  number =
    each<List<u8>>([0], [1], [2], [3], [4], [5], [255, 255, 255, 255], [0, 0, 0, 0, 0, 0, 0, 1])
  for at in 0..96 {
    body = sound[id * 4096..][..seals.body_size]
    io.save("db/pages", sound)
    overwrite(id, seals.seal(u32(id), body[..at] + number + body[at + number.size..]))
    _ = pager.open("db", 3, :reading) catch _ { continue }

    for write in Write.all {
      before = io.read("db/pages")
      write.run() catch Damaged(_) { expect io.read("db/pages") == before }
      _ = pager.open("db", 3, :reading)
    }
  }
}

// Puts or deletes a run of neighboring keys, in one commit.
data Run { is_put: Bool, first: u8, count: u8 }
type Runs = List<Run> where 1 <= it.size <= 6

fn Run.apply(self) {
  edit_as(
    3,
    (edit store) => for i in 0..Int(@count % 24) {
      key = (Int(@first % 24) + i).zero_pad(2)
      if @is_put { tree.put(edit store, key, filler(900)) } else { tree.remove(edit store, key) }
    },
  )
}

// Makes a store by these runs, and returns each page's earlier images, with their positions.
fn earlier_pages(runs: [Run]) -> List<(PageId, List<u8>)> {
  page_file.create("db")
  var images = Set<List<u8>>()
  for run in [Run { is_put: true, first: 0, count: 12 }] + runs {
    for image in io.read("db/pages").chunks(4096) { images.add(image) }
    run.apply()
  }

  images.keys().map(image => (seals.sealed_id(image), image))
}

test "whichever page missed a write, a walk that ends has met every counted record" (runs: Runs) {
  earlier = earlier_pages(runs)
  sound = io.read("db/pages")
  for (id, image) in earlier {
    overwrite(0, sound)
    overwrite(id, image)
    store = pager.open("db", 3, :reading) catch Damaged(_) { continue }
    var records: Size = 0
    walk.each_page(store, (_, _, node) => if node.is_leaf() {
      records += node.cells.size
    }) catch Damaged(_) {
      continue
    }

    expect records == store.header.records
  }
}
