// One commit, as it's saved before the page file is touched:
//
//   4 bytes   how many pages the file had before the commit
//   the rest  each page that the commit writes, header included, whose seal says where it goes
//   4 bytes   a CRC-32C of all that
//
// Nothing here depends on a layout, so any release can finish any other's commit.
import crc
import ./layouts { page_size }
import ./seals { Damaged, PageId }

const word_size = 4

// `bytes` leaves out the checksum, and `offsets` says where each page is in them.
pub type Journal { pub readonly bytes: List<u8>, offsets: Map<PageId, Size> = Map() }
  claim @bytes.size % page_size == word_size
  claim every id: PageId { is_offset_of(@bytes, id, @offsets.get(id)) }

// Returns where the page's latest image starts in a journal's bytes, or -1 if it has none.
spec fn latest(bytes: [u8], id: PageId) -> Int {
  decreases bytes.size
  claim result == -1 or word_size <= result <= bytes.size - page_size

  at = bytes.size - page_size
  if at < word_size { return -1 }
  if seals.sealed_id(bytes[at..]) == id { at } else { latest(bytes[..at], id) }
}

spec fn is_offset_of(bytes: [u8], id: PageId, offset: Size?) -> Bool {
  (offset else -1) == latest(bytes, id)
}

// The run after a kill finds the same pages in a journal as the run that saved it.
pub proof fn reads_back(journal: Journal, saved: List<u8>, id: PageId) {
  require saved == journal.bytes + journal.checksum()
  claim decode(saved).image(id) == journal.image(id)
  claim decode(saved).old_page_count() == journal.old_page_count()
}

pub fn Journal.new(old_page_count: u32) -> Journal {
  claim result.old_page_count() == old_page_count
  claim every id: PageId { result.image(id) is none }

  Journal { bytes: copy old_page_count.le_bytes() }
}

pub fn Journal.old_page_count(self) -> u32 { @bytes.load_le32(0) }

pub fn Journal.add(edit self, image: [u8]) {
  require image.size == page_size
  claim @old_page_count() == (old self).old_page_count()
  claim every id: PageId {
    if id == seals.sealed_id(image) {
      @image(id) == image
    } else {
      @image(id) == (old self).image(id)
    }
  }

  @offsets[seals.sealed_id(image)] = @bytes.size
  @bytes.extend(image)
}

pub fn Journal.page_ids(self) -> List<PageId> {
  claim every id: PageId { result.has(id) == (@image(id) is not none) }

  @offsets.keys().sorted()
}

pub fn Journal.image(self, id: PageId) -> [u8]? {
  at = try @offsets.get(id)
  @bytes[at..at + page_size]
}

pub fn Journal.checksum(self) -> [u8; 4] { crc.crc32c(0, @bytes).le_bytes() }

// A journal is saved whole or not at all, so one that doesn't check out is damaged, and not torn.
pub fn decode(take saved: List<u8>) -> Journal {
  claim if succeeds { old saved == result.bytes + result.checksum() }
  claim every journal: Journal {
    if old saved == journal.bytes + journal.checksum() { succeeds }
  }

  if saved.size % page_size != 2 * word_size {
    fail Damaged { problem: "the journal has a wrong size" }
  }

  checksum = saved.split_off(saved.size - word_size)
  var offsets = Map<PageId, Size>()
  for number in 0..saved.size / page_size {
    invariant every id: PageId {
      is_offset_of(saved[..word_size + number * page_size], id, offsets.get(id))
    }

    at = word_size + number * page_size
    offsets[seals.sealed_id(saved[at..at + page_size])] = at
  }

  journal = Journal { bytes: saved, offsets }
  if journal.checksum() != checksum { fail Damaged { problem: "the journal has a wrong checksum" } }
  journal
}

test "a journal reads back, unless it's damaged" {
  var journal = Journal(3)
  journal.add(seals.seal(5, [5]))
  journal.add(seals.seal(0, [1]))

  var saved = concat([journal.bytes, journal.checksum()])
  read_back = decode(saved)
  expect read_back.old_page_count() == 3 and read_back.page_ids() == [0, 5]
  expect read_back.image(5) == seals.seal(5, [5])[..] and read_back.image(1) is none
  expect decode(saved[..saved.size - each(1, page_size, saved.size)]) fails Damaged { .. }

  saved[each(0, 100, saved.size - 1)] ^= 1
  expect decode(saved) fails Damaged { .. }
}
