// The three page layouts, and which releases can read them.

pub const page_size = 4096

// Every page ends with its own number and a checksum, whatever its layout.
pub const seal_size = 8

// This is the same in every layout, because a key's prefix can stay in a branch after its record
// is deleted. With different limits, that leftover could block a downgrade.
pub const max_key_size = 255

// The widths are those of the header's fields, of a cell's key size and of its value size, in
// bytes. A layout that shares a prefix stores the bytes that all of a page's keys start with once.
// A record's size is that of its key and its value together.
pub table Layout | number: u8 | header_size: Size | field_width: Size | key_width: Size
    | value_width: Size | shares_prefix: Bool | max_record_size: Size {
  wide   | 1 | 64 | 4 | 4 | 4 | false | 1000
  narrow | 2 | 32 | 2 | 2 | 2 | false | 2000
  packed | 3 | 7  | 2 | 1 | 2 | true  | 4000
}

pub fn Layout.from_number(number: Int) -> Layout? {
  Layout.all.first_where(layout => layout.number == number)
}

pub fn Layout.holds_record(self, key: [u8], value: [u8]) -> Bool {
  key.size + value.size <= @max_record_size
}

pub type Release = Int where 1 <= it <= 3

pub const newest_release = 3

pub table written_by(release: Release) -> Layout {
  1    => :wide
  2    => :narrow
  else => :packed
}

// A release writes the older of its own layout and that of the release that the store is held for.
pub fn written_under(hold: Release?, release: Release) -> Layout {
  claim result.number == if hold is some(held) and held < release { held } else { release }

  written_by(min(release, hold else release))
}

pub fn can_read(release: Release, layout: Layout) -> Bool { layout.number <= release }

// A release can read its own pages, and no older release can.
claim every writer: Release {
  every reader: Release { can_read(reader, written_by(writer)) == (reader >= writer) }
}

// Converting a page to a newer layout never leaves a record without room.
claim every release: Release {
  every layout: Layout {
    if can_read(release, layout) {
      layout.max_record_size <= written_by(release).max_record_size
    }
  }
}

expect Layout.from_number(2) == :narrow and Layout.from_number(4) is none
