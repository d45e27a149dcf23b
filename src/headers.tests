fn sample() -> Header {
  Header {
    commits: 5,
    records: 300,
    page_count: 9,
    root: 2,
    first_free: 7,
    census: Census.of(1, 2, 3),
  }
}

fn with_byte(at: Size, byte: u8) -> List<u8> {
  var body = copy encode(sample())[..body_size]
  body[at] = byte
  seals.seal(0, body)
}

test "a header, worked by hand" {
  image = encode(sample())
  expect image[..8] == "PAGEROLL".bytes
  expect image[8..52].load_le32s(number => Int(number)) == [5, 0, 300, 0, 9, 2, 7, 1, 2, 3, 0]
  expect decode(image) == sample() and sample().free_pages() == 2
  expect decode(encode(Header {})) == Header {}
}

test "a count for a layout of the future is noticed" {
  expect decode(with_byte(48, 1)) fails LaterLayout { number: 4 }
  expect decode(with_byte(4083, 1)) fails LaterLayout { number: 1012 }
}

test "a hold is in the last four bytes before the seal, which are zeros if there's none" {
  expect encode(sample())[48..body_size].all(byte => byte == 0)

  release = each(1..=3)
  held = Header { ..sample(), hold: release }
  expect encode(held) == with_byte(4084, u8(release)) and decode(encode(held)) == held
}

test "a hold for an unknown release is refused" {
  (at, byte) = each<(Size, u8)>((4084, 4), (body_size - 1, 1))
  expect decode(with_byte(at, byte)) fails Damaged {
    problem: "page 0 has a hold for an unknown release",
  }
}

test "a header that contradicts itself is refused" {
  (at, byte) = each<(Size, u8)>((0, 'p'), (15, 255), (23, 255), (24, 6), (28, 0), (32, 0), (36, 3))
  expect decode(with_byte(at, byte)) fails Damaged { .. }
}
