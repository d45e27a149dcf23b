// One commit, as it's saved before the page file is touched:
//
//   4 bytes   how many pages the file had before the commit
//   the rest  each page that the commit writes, header included, whose seal says where it goes
//   4 bytes   a CRC-32C of all that
//
// Nothing here depends on a layout, so any release can finish any other's commit.
import crc
import ./layouts { page_size }
import ./seals { Damaged, PageId }

const word_size = 4

// `bytes` leaves out the checksum, and `offsets` says where each page is in them.
pub type Journal { pub readonly bytes: List<u8>, offsets: Map<PageId, Size> = Map() }

pub fn Journal.new(old_page_count: u32) -> Journal {
  Journal { bytes: copy old_page_count.le_bytes() }
}

pub fn Journal.old_page_count(self) -> u32 { @bytes.load_le32(0) }

pub fn Journal.add(edit self, image: [u8]) {
  require image.size == page_size

  @offsets[seals.sealed_id(image)] = @bytes.size
  @bytes.extend(image)
}

pub fn Journal.page_ids(self) -> List<PageId> { @offsets.keys().sorted() }

pub fn Journal.image(self, id: PageId) -> [u8]? {
  at = try @offsets.get(id)
  @bytes[at..at + page_size]
}

pub fn Journal.checksum(self) -> [u8; 4] { crc.crc32c(0, @bytes).le_bytes() }

// A journal is saved whole or not at all, so one that doesn't check out is damaged, and not torn.
pub fn decode(take saved: List<u8>) -> Journal {
  if saved.size % page_size != 2 * word_size {
    fail Damaged { problem: "the journal has a wrong size" }
  }

  checksum = saved.split_off(saved.size - word_size)
  var offsets = Map<PageId, Size>()
  for at in word_size..saved.size by page_size {
    offsets[seals.sealed_id(saved[at..at + page_size])] = at
  }

  journal = Journal { bytes: saved, offsets }
  if journal.checksum() != checksum { fail Damaged { problem: "the journal has a wrong checksum" } }
  journal
}

test "a journal reads back, unless it's damaged" {
  var journal = Journal(3)
  journal.add(seals.seal(5, [5]))
  journal.add(seals.seal(0, [1]))

  var saved = concat([journal.bytes, journal.checksum()])
  read_back = decode(saved)
  expect read_back.old_page_count() == 3 and read_back.page_ids() == [0, 5]
  expect read_back.image(5) == seals.seal(5, [5])[..] and read_back.image(1) is none
  expect decode(saved[..saved.size - each(1, page_size, saved.size)]) fails Damaged { .. }

  saved[each(0, 100, saved.size - 1)] ^= 1
  expect decode(saved) fails Damaged { .. }
}
