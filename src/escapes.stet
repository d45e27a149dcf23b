// Keys and values are any bytes. On a line of text, `\xHH` stands for one byte, and `\\` for `\`.

const plain_in_key = ascii_set_where(c => c > ' ' and c < 127 and c != '\\')
const plain_in_value = ascii_set_where(c => c >= ' ' and c < 127 and c != '\\')

// A key's spaces are escaped too, since a space ends it.
pub fn escape_key(key: [u8]) -> Text { escape(key, plain_in_key) }

pub fn escape_value(value: [u8]) -> Text { escape(value, plain_in_value) }

fn escape(bytes: [u8], plain: AsciiSet) -> Text {
  var text = "", rest = bytes
  loop {
    run = rest.skip(0, plain)
    text.add(rest[..run].utf8() else panic("ASCII is UTF-8"))
    rest = rest[run..]
    byte = rest.first() else return text

    if byte > 127 and rest.decode_char(0) is some((char, size)) and not char.is_unsafe_to_print() {
      text.push_char(char)
      rest = rest[size..]
    } else {
      text.add(if byte == '\\' { `\\` } else { "\\x{Int(byte).hex(2)}" })
      rest = rest[1..]
    }
  }
}

// Returns none if a backslash doesn't start an escape.
pub fn unescape(text: [u8]) -> List<u8>? {
  var bytes = List<u8>(), rest = text
  loop {
    (plain, after) = rest.cut('\\')
    bytes.extend(plain)
    escaped = after else return bytes

    if escaped.starts_with(`\`) {
      bytes.push('\\')
      rest = escaped[1..]
    } else {
      ['x', high, low, ..] = escaped else return none
      bytes.push(u8(16 * (try high.to_digit(16)) + (try low.to_digit(16))))
      rest = escaped[3..]
    }
  }
}

expect escape_key("a b\\café\n") == `a\x20b\\café\x0a` and escape_value([32, 255]) == ` \xff`
expect unescape(`\x4A\\`) == `J\`.bytes
expect unescape(`a\`) is none and unescape(`\x4`) is none and unescape(`\n`) is none

test "any bytes come back from one line" (bytes: List<u8>, text: Text) {
  mixed = concat([bytes, text])
  expect unescape(escape_key(mixed)) == mixed and unescape(escape_value(mixed)) == mixed
  expect not escape_key(mixed).has(' ') and not escape_value(mixed).has('\n')
}
