// What the tests of several modules share. The store is always the folder "db" of a fake disk.
import io
import ./audit { audit }
import ./headers { Header }
import ./layouts { Layout, Release }
import ./page_file
import ./pager { Pager }
import ./rollback
import ./tree
import ./walk

pub type Records = List<(List<u8>, List<u8>)>

pub fn new_store(release: Release) -> Pager {
  page_file.create("db")
  pager.open("db", release, :writing)
}

// Makes changes in one commit, and closes the store.
pub fn edit_as<E>(release: Release, change: fn(edit Pager) fails E) {
  var store = pager.open("db", release, :writing)
  change(edit store)
  store.commit()
}

// Makes a store of ten full leaves and their parent, which each fit a page of any layout.
pub fn ten_leaves(release: Release) {
  page_file.create("db")
  edit_as(
    release,
    (edit store) => for i in 0..40 { tree.put(edit store, i.zero_pad(2), filler(990)) },
  )
}

// Returns how many pages it converted.
pub fn downgrade_to(target: Release, batch: Size = rollback.batch_pages) -> Size {
  var store = pager.open("db", 3, :writing)
  rollback.downgrade(edit store, target, batch)
}

// Returns how many pages are still to convert.
pub fn hold_for(target: Release) -> ignorable Size {
  rollback.hold(pager.open("db", 3, :writing), target)
}

pub fn records_in(store: Pager) -> Records {
  var records = Records()
  walk.each_record(store, record => records.push((record.key, record.value)))
  records
}

// Opens the store as the release, checks it, and returns its records.
pub fn seen_by(release: Release) -> Records {
  store = pager.open("db", release, :reading)
  audit(store)
  records_in(store)
}

pub fn saved_header() -> Header { pager.open("db", 3, :reading).header }

// Writes to the page file behind the store's back, starting at this page.
pub fn overwrite(id: Int, bytes: [u8]) { io.open_to_write("db/pages").write_at(id * 4096, bytes) }

// The size of a journal that has just a header.
pub const clear_journal_size = 4104

// Adds up the sizes of all the store's files.
pub fn bytes_in_store() -> Int { io.list("db").sum(entry => entry.stat.size) }

// Neighbors share nearly all of these keys, so that branches fill quickly, and so that layout 3
// holds far more of them than the others.
pub fn long_key(number: Int) -> List<u8> { concat(["k".repeat(240), number.zero_pad(6)]) }

pub fn filler(size: Size) -> List<u8> { List.filled(size, u8('v')) }

// The header's counts of the pages in layouts 1, 2 and 3.
pub fn counts_in(header: Header) -> List<Int> {
  Layout.all.map(layout => Int(header.census.count(layout)))
}

// Counts the pages of layouts 1, 2 and 3 from the file's bytes alone.
pub fn count_by_hand(file: [u8]) -> List<Int> {
  [1, 2, 3].map(number => file.chunks(4096).list().count(page => Int(page[0]) == number))
}
