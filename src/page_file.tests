import file_details
import system { FakeDisk }
import ./census { Census }
import ./helpers { bytes_in_store, clear_journal_size }

with Fs, Disk, FileInfo, FileControl = FakeDisk.new()

const foreign = "the journal doesn't belong to the page file"

// Commits a store of `count` pages, which all hold that number.
fn fill_store(count: u8) {
  var store = open("db", :writing)
  store.recover()
  header = Header { page_count: u32(count) + 1, root: 1, census: Census.of(count, 0, 0) }
  var journal = store.new_journal()
  for id in 1..=count { journal.add(seals.seal(u32(id), [count])) }
  store.commit(header, journal)
}

// Returns the number of pages in the store, and checks that they're all from one commit.
fn stored_count() -> Int {
  store = open("db", :reading)
  count = store.header.census.total()
  for id in 1..=count {
    expect store.read(u32(id)) == seals.seal(u32(id), [u8(count)])
  }

  count
}

// Leaves a commit of three pages in the journal, with too little room to apply it.
fn leave_journal() {
  create("db")
  fill_store(1)
  Fs.free_bytes = 5 * page_size
  expect fill_store(3) fails Unfinished { .. }
  Fs.free_bytes = 1 << 20
}

test "a commit is read back, and leaves no journal" {
  create("db")
  expect stored_count() == 0
  fill_store(2)
  expect stored_count() == 2 and io.list_names("db") == ["pages"]
  expect create("db") fails io.Error { reason: :exists, .. }
}

test "a power cut at any point leaves the old commit or the new" {
  create("db")
  fill_store(2)
  Disk.garbles_torn_writes = true
  cut = each(0..=20)
  Disk.power_loss_after = cut
  was_saved = fill_store(4) succeeds
  if cut == 20 { expect was_saved }

  Disk.restart(each(0..10))
  count = stored_count()
  expect count == 4 or (count == 2 and not was_saved)

  fill_store(5)
  expect stored_count() == 5
}

test "a reader sees an unfinished commit without writing, and a writer finishes it" {
  leave_journal()
  before = copy Fs.files
  expect stored_count() == 3 and Fs.files == before

  var store = open("db", :writing)
  store.recover()
  expect io.list_names("db") == ["pages"] and header_in(store.file, :writing) == store.header
}

test "whoever can read the page file can read the journal, and nobody else" {
  create("db")
  mode = each(0o600, 0o640, 0o666)
  file_details.chmod("db/pages", mode)
  file_details.chown("db/pages", 1000, 1001)
  Fs.default_umask = each(0o022, 0o077)
  Fs.free_bytes = 5 * page_size
  expect fill_store(3) fails Unfinished { .. }

  journal = file_details.metadata("db/journal", follow: false) else panic("the journal was left")
  expect (journal.mode, journal.user, journal.group) == (mode, 1000, 1001)
}

test "a reader needs no permission to write, or to list the folder" {
  leave_journal()
  for path in ["pages", "journal"] { file_details.chmod("db/{path}", 0o400) }
  file_details.chmod("db", each(0o500, 0o100))
  expect stored_count() == 3
}

test "the page file may be a link within its folder" {
  create("db")
  io.rename("db/pages", "db/real")
  file_details.make_symlink("real", "db/pages")
  fill_store(2)
  expect stored_count() == 2 and io.list_names("db") == ["pages", "real"]
}

test "a journal isn't applied to a page file from a backup" {
  leave_journal()
  io.save("db/pages", headers.encode(Header {}) + seals.seal(1, []))
  expect open("db", :writing) fails Damaged { problem: foreign }

  io.remove("db/pages")
  expect create("db") fails io.Error { reason: :exists, .. }
}

test "a journal isn't applied to a larger store that has made as many commits" {
  leave_journal()
  saved = io.read("db/journal")
  io.remove_tree("db")
  create("db")
  fill_store(9)
  io.save("db/journal", saved)

  before = copy Fs.files
  expect fill_store(2) fails Damaged { problem: foreign }
  expect Fs.files == before
}

fn store_folder() -> StoreFolder { StoreFolder("db", io.open("db/pages")) }

// Saves a journal by hand, which has the header and a page for each id.
fn plant_journal(old_page_count: u32, header: Header?, ids: [PageId]) {
  var journal = Journal(old_page_count)
  if header is some(next) { journal.add(headers.encode(next)) }
  for id in ids { journal.add(seals.seal(id, [1])) }
  store_folder().save_journal(journal)
}

fn one_page(commits: Size) -> Header {
  Header { commits, page_count: 2, root: 1, census: Census.of(1, 0, 0) }
}

// One release finishes another's commit, so these bytes can't change.
test "a journal's file, worked by hand" {
  image = seals.seal(258, copy "body".bytes)
  var journal = Journal(3)
  journal.add(image)
  create("db")
  store_folder().save_journal(journal)
  expect io.read("db/journal") == concat([[3, 0, 0, 0], image, [15, 241, 142, 145]])
}

test "a journal that was never saved is ignored, and doesn't stay" {
  create("db")
  io.save("db/journal.new", "half a journal")
  expect stored_count() == 0
  fill_store(1)
  expect io.list_names("db") == ["pages"]

  Fs.free_bytes = page_size
  expect fill_store(3) fails io.Error { reason: :full, .. }
  expect io.list_names("db") == ["pages"] and stored_count() == 1
}

test "a journal that can't be read isn't taken to be missing" {
  create("db")
  plant_journal(1, one_page(1), [1])
  Fs.denied = ["db/journal"]
  expect open("db", :reading) fails io.Error { reason: :denied, .. }
}

test "after a commit that couldn't be finished, the same run reads it from the journal" {
  create("db")
  var store = open("db", :writing)
  var journal = store.new_journal()
  journal.add(seals.seal(1, [1]))
  Fs.free_bytes = 2 * page_size + 100
  expect store.commit(one_page(0), journal) fails Unfinished { .. }
  expect store.header == one_page(1) and store.read(1) == seals.seal(1, [1])
}

test "a kill in a later release's last step of a downgrade doesn't lock this one out" {
  // The page file still counts a page in layout 4, which the journal replaces.
  var body = copy headers.encode(Header { ..one_page(7), census: Census.new() })[..seals.body_size]
  body[48] = 1
  create("db")
  io.save("db/pages", seals.seal(0, body) + seals.seal(1, [4]))
  expect open("db", :reading) fails headers.LaterLayout { number: 4 }

  plant_journal(2, one_page(9), [1])
  expect open("db", :reading) fails Damaged { problem: foreign }

  plant_journal(2, one_page(8), [1])
  expect stored_count() == 1
}

test "a journal that can't be this file's next commit is refused, and nothing changes" {
  create("db")
  fill_store(1)
  match each(0..5) {
    0 => plant_journal(2, none, [1])
    1 => plant_journal(3, one_page(2), [1])
    2 => plant_journal(2, one_page(2), [1, 2])
    3 => plant_journal(2, one_page(3), [1])
    else => plant_journal(2, Header { ..one_page(1), records: 5 }, [1])
  }

  before = copy Fs.files
  expect open("db", :writing) fails Damaged { problem: foreign }
  expect Fs.files == before
}

// Makes a page file of this size, beside the journal of a commit from `before` to `after`. The test
// is run with each of three headers in the file: `stored`, the commit's own and a torn one. Returns
// whether the commit could have left that header.
fn plant_commit(before: Header, after: Header, ids: [PageId], stored: Header, size: Size) -> Bool {
  (image, could_be_left) = each<(List<u8>, Bool)>(
    (headers.encode(stored), stored == before),
    (headers.encode(after), true),
    (headers.encode(after)[..2048] + headers.encode(before)[2048..], true),
  )

  create("db")
  io.save("db/pages", image)
  io.open_to_write("db/pages").resize(size)
  plant_journal(before.page_count, after, ids)
  could_be_left
}

// The commit takes a store from 3 pages to 5, counting the header.
test "a journal is accepted beside just the page files that its commit could have left" {
  before = Header { commits: 1, page_count: 3, root: 1, census: Census.of(2, 0, 0) }
  after = Header { commits: 2, page_count: 5, root: 1, census: Census.of(4, 0, 0) }
  stored = Header { ..before, commits: each(0..=3), page_count: each(2, 3, 4, 5, 6) }
  size = each(3, 5) * page_size + each(-1, 0, 1)
  added = each<List<PageId>>([3, 4], [3], [4])
  could_be_left = plant_commit(before, after, added, stored, size)

  if could_be_left and 3 * page_size <= size <= 5 * page_size and added.size == 2 {
    expect open("db", :writing).header == after
  } else {
    expect open("db", :writing) fails Damaged { problem: foreign }
  }
}

// The commit takes a store from 4 pages to fewer, counting the header.
test "a journal that shrinks the file is accepted only for a clear, and beside its own file" {
  before = Header { commits: 1, page_count: 4, root: 1, census: Census.of(3, 0, 0) }
  after = each(Header { commits: 2 }, one_page(2))
  stored = Header { ..before, commits: each(0..=3), page_count: each(3, 4, 5) }
  size = each(1, 2, 4) * page_size + each(-1, 0, 1)
  could_be_left = plant_commit(before, after, [], stored, size)

  if could_be_left and page_size <= size <= 4 * page_size and after.root is none {
    expect open("db", :writing).header == after
  } else {
    expect open("db", :writing) fails Damaged { problem: foreign }
  }
}

test "a page file of the wrong size is refused" {
  create("db")
  fill_store(2)
  io.open_to_write("db/pages").resize(each(0, 2 * page_size, 3 * page_size + 1))
  expect open("db", :reading) fails Damaged { .. }
}

fn clear_store() { open("db", :clearing).clear() }

test "a clear leaves only a header, for good, and the store can be filled again" {
  create("db")
  fill_store(each(1, 4))
  io.save("db/journal.new", "half a journal")
  if each(false, true) { clear_store() }
  clear_store()
  Disk.restart(each(0..10))
  expect bytes_in_store() == page_size and stored_count() == 0

  fill_store(2)
  expect stored_count() == 2
}

test "a power cut at any point of a clear leaves every page or none" {
  create("db")
  fill_store(4)
  Disk.garbles_torn_writes = true
  cut = each(0..=20)
  Disk.power_loss_after = cut
  was_cleared = clear_store() succeeds
  if cut == 20 { expect was_cleared }

  Disk.restart(each(0..10))
  count = stored_count()
  expect count == 0 or (count == 4 and not was_cleared)
  if was_cleared { expect bytes_in_store() == page_size }

  fill_store(u8(count + 1))
  expect stored_count() == count + 1 and bytes_in_store() == (count + 2) * page_size
}

test "whichever step of a clear the disk fails, the next clear gives back the room" {
  create("db")
  fill_store(4)
  Disk.truncate_always_writes = false
  Disk.failing_changes = [each(0..=20)]
  clear_store() catch _ {}
  Disk.failing_changes = []

  clear_store()
  Disk.restart(each(0..10))
  expect bytes_in_store() == page_size and stored_count() == 0
}

test "whatever stops the clear of a file of the wrong size, the next one empties it for good" {
  create("db")
  if each(false, true) { fill_store(4) }
  io.save("db/pages", io.read("db/pages")[..page_size] + List.filled(each(100, 9 * page_size), 1))
  Disk.garbles_torn_writes = true
  Disk.truncate_always_writes = false
  (is_power_cut, after, seed) = (each(false, true), each(0..=20), each(0..10))
  if is_power_cut { Disk.power_loss_after = after } else { Disk.failing_changes = [after] }
  was_cleared = clear_store() succeeds
  if after == 20 { expect was_cleared }

  Disk.failing_changes = []
  if is_power_cut { Disk.restart(seed) }
  if not was_cleared { clear_store() }
  Disk.restart(seed)
  expect bytes_in_store() == page_size and stored_count() == 0
}

// Leaves room for a clear's journal, and none for the page file to grow, even by a hole.
fn leave_room_for_clear() {
  Fs.free_bytes = clear_journal_size
  Fs.max_file_size = max(io.open("db/pages").size(), clear_journal_size)
}

test "wherever a commit and then a clear stop, the next clear needs room only for its journal" {
  create("db")
  fill_store(2)
  Disk.truncate_always_writes = false
  Disk.failing_changes = [each(0..=20)]
  fill_store(5) catch _ {}

  Disk.failing_changes = []
  before = stored_count()
  leave_room_for_clear()
  Disk.failing_changes = [each(0..=20)]
  clear_store() catch _ {}
  expect stored_count() == 0 or stored_count() == before

  Disk.failing_changes = []
  leave_room_for_clear()
  clear_store()
  Disk.restart(each(0..5))
  expect bytes_in_store() == page_size and stored_count() == 0
}
