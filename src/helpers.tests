// What the tests of several modules share. The store is always the folder "db" of a fake disk.
import io
import ./layouts { Release }
import ./page_file
import ./pager { Pager }
import ./rollback
import ./walk

pub type Records = List<(List<u8>, List<u8>)>

pub fn new_store(release: Release) -> Pager {
  page_file.create("db")
  pager.open("db", release, :writing)
}

// Makes changes in one commit, and closes the store.
pub fn edit_as<E>(release: Release, change: fn(edit Pager) fails E) {
  var store = pager.open("db", release, :writing)
  change(edit store)
  store.commit()
}

// Returns how many pages are still to convert.
pub fn hold_for(target: Release) -> ignorable Size {
  rollback.hold(pager.open("db", 3, :writing), target)
}

pub fn records_in(store: Pager) -> Records {
  var records = Records()
  walk.each_record(store, record => records.push((record.key, record.value)))
  records
}

// The size of a journal that has just a header.
pub const clear_journal_size = 4104

// Adds up the sizes of all the store's files.
pub fn bytes_in_store() -> Int { io.list("db").sum(entry => entry.stat.size) }

// Neighbors share nearly all of these keys, so that branches fill quickly, and so that layout 3
// holds far more of them than the others.
pub fn long_key(number: Int) -> List<u8> { concat(["k".repeat(240), number.zero_pad(6)]) }

pub fn filler(size: Size) -> List<u8> { List.filled(size, u8('v')) }

// Counts the pages of layouts 1, 2 and 3 from the file's bytes alone.
pub fn count_by_hand(file: [u8]) -> List<Int> {
  [1, 2, 3].map(number => file.chunks(4096).list().count(page => Int(page[0]) == number))
}
