// The last eight bytes of every page: its number, and a CRC-32C of all that comes before that CRC.
import crc
import ./layouts { page_size, seal_size }

// A page's position in the file. Page 0 is the header, so a link to page 0 stands for no page.
pub type PageId = u32

// The store's files don't hold what any release would have written.
pub data Damaged { problem: Text }

pub const body_size = page_size - seal_size
const checksum_at = page_size - 4

pub fn damaged_page(id: PageId, problem: Str) -> Damaged {
  Damaged { problem: "page {id} {problem}" }
}

pub fn link_from(number: u32) -> PageId? {
  if number == 0 { none } else { number }
}

// Whether these are a whole page, whose seal has this position and the CRC of all before it.
pub spec fn is_sealed(id: PageId, image: [u8]) -> Bool {
  image.size == page_size
    and image.load_le32(page_size - 8) == id
    and image.load_le32(page_size - 4) == crc.crc32c(0, image[..page_size - 4])
}

// Pads a page's body with zeros, and seals it.
pub fn seal(id: PageId, take body: List<u8>) -> List<u8> {
  require body.size <= body_size
  claim result.size == page_size and result.starts_with(old body) and is_sealed(id, result)
  claim every at in old body.size..body_size { result[at] == 0 }

  body.grow_to(body_size, 0)
  body.put_le32(id)
  body.put_le32(crc.crc32c(0, body))
  body
}

pub fn sealed_id(image: [u8]) -> PageId {
  require image.size == page_size

  image.load_le32(body_size)
}

// Returns the body of a page that was read from position `id`.
pub fn unseal(id: PageId, image: [u8]) -> [u8] {
  require image.size == page_size
  claim succeeds == is_sealed(id, image)
  claim if succeeds { result == image[..body_size] }

  if image.load_le32(checksum_at) != crc.crc32c(0, image[..checksum_at]) {
    fail damaged_page(id, "has a wrong checksum")
  }

  if sealed_id(image) != id {
    fail damaged_page(id, "is a copy of page {sealed_id(image)}")
  }

  image[..body_size]
}

// Every release has to read this, so it can't change. The CRC was worked out by another program.
expect seal(258, copy "body".bytes)[body_size..] == [2, 1, 0, 0, 168, 64, 29, 185]

test "a changed byte is noticed" (at: u16, change: u8) {
  var image = seal(7, copy "body".bytes)
  expect unseal(7, image).starts_with("body")

  image[Int(at) % page_size] ^= max(change, 1)
  expect unseal(7, image) fails Damaged { .. }
}

test "a page in the wrong place is noticed" {
  expect unseal(8, seal(7, [])) fails Damaged { problem: "page 8 is a copy of page 7" }
}
