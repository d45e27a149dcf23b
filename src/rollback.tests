import io
import system { FakeDisk }
import ./helpers {
  count_by_hand, counts_in, downgrade_to, edit_as, filler, long_key, saved_header, seen_by,
  ten_leaves,
}
import ./page_file
import ./pager { Unreadable }

with Fs, Disk, FileInfo, FileControl = FakeDisk.new()

test "a downgrade splits leaves and branches, and keeps every record" {
  page_file.create("db")
  edit_as(
    3,
    (edit store) => for i in 0..1500 { tree.put(edit store, long_key(i), filler(i % 200)) },
  )
  before = seen_by(3)
  packed_pages = count_by_hand(io.read("db/pages"))[2]

  target = each(1, 2)
  expect seen_by(target) fails Unreadable { .. }
  expect downgrade_to(target, batch: each(1, 50, batch_pages)) == packed_pages
  expect seen_by(target) == before

  counts = count_by_hand(io.read("db/pages"))
  expect counts[target - 1] == counts.sum() and counts.sum() > 2 * packed_pages
}

test "one leaf can become a tree of three levels" {
  page_file.create("db")
  edit_as(3, (edit store) => for i in 0..600 { tree.put(edit store, long_key(i), []) })
  expect blockers(pager.open("db", 3, :reading), 1) == Blockers { pages: 1, overfull: 1 }
  expect downgrade_to(1) == 1
  expect seen_by(1) == List.filled_by(600, i => (long_key(i), List<u8>()))
}

test "pages that the target can read are left alone" {
  ten_leaves(1)
  edit_as(3, (edit store) => tree.put(edit store, "17", "short"))
  expect downgrade_to(2) == 1
  expect count_by_hand(io.read("db/pages")) == [10, 1, 0]
  expect downgrade_to(2) == 0 and downgrade_to(3) == 0
}

fn misfits(sizes: [Size]) -> List<Misfit> {
  sizes.map(size => Misfit { key: concat(["{size}"]), size })
}

test "records that can't fit are all named, and nothing changes" {
  page_file.create("db")
  edit_as(
    3,
    (edit store) => for size in [1000, 1001, 2000, 2001, 4000] {
      tree.put(edit store, "{size}", filler(size - 4))
    },
  )

  before = copy Fs.files
  expect downgrade_to(1, batch: 1) fails Refused { misfits: misfits([1001, 2000, 2001, 4000]) }
  expect downgrade_to(2, batch: 1) fails Refused { misfits: misfits([2001, 4000]) }
  expect Fs.files == before

  edit_as(3, (edit store) => for key in ["2001", "4000"] { tree.remove(edit store, key) })
  _ = downgrade_to(2)
  expect seen_by(2).size == 3
}

test "a downgrade doesn't start on a damaged tree" {
  ten_leaves(3)
  io.open_to_write("db/pages").write_at(11 * 4096 + 100, "?")
  before = copy Fs.files
  expect downgrade_to(1, batch: 1) fails seals.Damaged { .. }
  expect Fs.files == before
}

test "a downgrade doesn't start if the counts disagree with the tree" {
  page_file.create("db")
  edit_as(3, (edit store) => {
    tree.put(edit store, "a", "1")
    _ = store.add_node(Node(0, []))  // It's counted, but nothing links to it.
  })

  before = copy Fs.files
  expect downgrade_to(1, batch: 1) fails seals.Damaged {
    problem: "page 0 miscounts the pages that need converting",
  }

  expect Fs.files == before
}

test "a downgrade commits after each batch" {
  ten_leaves(3)

  // None of the pages has to split.
  (batch, commits) = each<(Size, Size)>((1, 10), (4, 3), (batch_pages, 1))
  expect downgrade_to(1, batch) == 11
  expect pager.open("db", 1, :reading).header.commits == 1 + commits
}

test "a disk error at any step of several batches keeps every record, and exact counts" {
  page_file.create("db")
  edit_as(3, (edit store) => for i in 0..60 { tree.put(edit store, long_key(i), filler(150)) })
  before = seen_by(3)

  good_changes = each(0..=50)
  Disk.failing_changes = [good_changes]
  is_done = downgrade_to(1, batch: 1) succeeds
  if good_changes == 0 { expect not is_done }
  if good_changes == 50 { expect is_done }
  Disk.failing_changes = []
  expect seen_by(if is_done { 1 } else { 3 }) == before

  // A writer finishes the commit, and then the file alone has to be right, even after a power cut.
  _ = pager.open("db", 3, :writing)
  Disk.restart(each(0..3))
  expect seen_by(3) == before
  expect count_by_hand(io.read("db/pages")) == counts_in(saved_header())

  _ = downgrade_to(1)
  expect seen_by(1) == before
}

test "a power cut between or during batches keeps every record, and the downgrade resumes" {
  page_file.create("db")
  edit_as(3, (edit store) => for i in 0..60 { tree.put(edit store, long_key(i), filler(150)) })
  before = seen_by(3)

  Disk.garbles_torn_writes = true
  cut = each(0..=50)
  Disk.power_loss_after = cut
  is_done = downgrade_to(1, batch: 1) succeeds
  if cut == 50 { expect is_done }

  Disk.restart(each(0..4))
  expect seen_by(if is_done { 1 } else { 3 }) == before
  _ = downgrade_to(1)
  expect seen_by(1) == before
}
