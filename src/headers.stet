// Page 0, which every release can read. Numbers are little-endian.
//
//   0     "PAGEROLL"
//   8     how many commits have been made (8 bytes)
//   16    how many records there are (8 bytes)
//   24    how many pages the file has, the root's page, and the first free page (4 bytes each)
//   36    how many pages use layout 1, layout 2 and so on (4 bytes each), up to the hold
//   4084  the release that the store is held for, or 0 (4 bytes)
//
// The counts have room for layouts that don't exist yet, so that today's releases will know to
// refuse a store that uses one. A build from before there were holds takes the hold for one more
// count, and so refuses a store whose hold it wouldn't obey.
import ./census { Census }
import ./layouts { Layout, Release, page_size }
import ./seals { Damaged, PageId, body_size, damaged_page, is_sealed, link_from }

const magic = "PAGEROLL"
const counts_at = 36
const hold_at = body_size - 4

// A store with no records has no root, and so no page that any release would be unable to read.
pub data Header {
  commits: Size = 0,
  records: Size = 0,
  page_count: u32 = 1,
  root: PageId? = none,
  first_free: PageId? = none,
  census: Census = Census.new(),
  hold: Release? = none,
}

// The store has pages in a layout that's newer than any release here.
pub data LaterLayout { number: Int }

pub fn Header.free_pages(self) -> Int { Int(@page_count) - 1 - @census.total() }

// Whether the file is just this header, as a new or a cleared store's is.
pub fn Header.is_only_page(self) -> Bool { @page_count == 1 }

// A header reads back with the same counts and the same hold.
pub proof fn reads_back(header: Header) {
  require adds_up(header)
  claim if encode(header) returns image { decode(image) == header }
}

// Whether a page's body has this header's fields, and counts no page in a later layout.
spec fn spells(body: [u8], header: Header) -> Bool {
  body.size == body_size
    and body.starts_with(magic)
    and body.load_le64(8) == header.commits
    and body.load_le64(16) == header.records
    and body.load_le32(24) == header.page_count
    and body.load_le32(28) == (header.root else 0)
    and body.load_le32(32) == (header.first_free else 0)
    and body.load_le32(36) == header.census.count(:wide)
    and body.load_le32(40) == header.census.count(:narrow)
    and body.load_le32(44) == header.census.count(:packed)
    and every at in 48..hold_at { body[at] == 0 }
    and body.load_le32(hold_at) == (header.hold else 0)
}

pub fn encode(header: Header) -> List<u8> {
  claim is_sealed(0, result) and spells(result[..body_size], header)

  var body = copy magic.bytes
  body.put_le64(u64(header.commits))
  body.put_le64(u64(header.records))
  body.put_le32(header.page_count)
  body.put_le32(header.root else 0)
  body.put_le32(header.first_free else 0)
  for layout in Layout.all { body.put_le32(u32(header.census.count(layout))) }
  body.grow_to(hold_at, 0)
  body.put_le32(u32(header.hold else 0))
  seals.seal(0, body)
}

pub fn decode(image: [u8]) -> Header {
  require image.size == page_size
  claim never panics
  claim terminates

  // The counts are those in the bytes, so a store that counts a later layout is never opened.
  claim if succeeds { is_sealed(0, image) and spells(image[..body_size], result) }
  claim every header: Header {
    if is_sealed(0, image) and spells(image[..body_size], header) and adds_up(header) {
      succeeds and result == header
    }
  }

  if not image.starts_with(magic) { fail Damaged { problem: "it doesn't start with a header" } }
  body = seals.unseal(0, image)
  for number in Layout.all.size + 1..=(hold_at - counts_at) / 4 {
    if count_in(body, number) > 0 { fail LaterLayout { number } }
  }

  header = Header {
    commits: Size.of(body.load_le64(8)) else fail impossible(),
    records: Size.of(body.load_le64(16)) else fail impossible(),
    page_count: body.load_le32(24),
    root: link_from(body.load_le32(28)),
    first_free: link_from(body.load_le32(32)),
    census: Census.of(count_in(body, 1), count_in(body, 2), count_in(body, 3)),
    hold: hold_in(body),
  }

  if not adds_up(header) { fail impossible() }
  header
}

// Returns a header's count of commits and of pages, whichever layouts it counts.
pub fn commits_and_pages_in(image: [u8]) -> (Size, u32) {
  require image.size == page_size

  body = seals.unseal(0, image)
  (Size.of(body.load_le64(8)) else fail impossible(), body.load_le32(24))
}

fn count_in(body: [u8], layout_number: Int) -> Size {
  Int(body.load_le32(counts_at + 4 * (layout_number - 1)))
}

fn hold_in(body: [u8]) -> Release? {
  number = Int(body.load_le32(hold_at))
  if number == 0 { return none }
  some(Release.of(number) else fail damaged_page(0, "has a hold for an unknown release"))
}

// Whether the counts and the links agree. A store whose header fails this can't be opened.
pub fn adds_up(header: Header) -> Bool {
  header.free_pages() >= 0
    and header.root != 0
    and header.first_free != 0
    and (header.first_free is none) == (header.free_pages() == 0)
    and (header.root is none) == (header.census.total() == 0)
}

fn impossible() -> Damaged { damaged_page(0, "has counts that don't add up") }
