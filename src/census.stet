// Counts the pages that use each layout, and decides from that which releases may open a store.
import ./layouts { Layout, Release, can_read }

pub type Census { counts: [Size; 3] = [0; 3] }

// A page was found in a layout that the census has no page for.
pub data Miscounted { layout: Layout }

pub fn Census.new() -> Census {
  claim every layout: Layout { result.count(layout) == 0 }

  Census {}
}

pub fn Census.of(wide: Size, narrow: Size, packed: Size) -> Census {
  Census { counts: [wide, narrow, packed] }
}

pub fn Census.count(self, layout: Layout) -> Size { @counts[Int(layout)] }

pub fn Census.total(self) -> Int { @counts[0] + @counts[1] + @counts[2] }

pub fn Census.add_page(edit self, layout: Layout) { @counts[Int(layout)] += 1 }

// Records that one page has changed its layout. A page that isn't in the tree has none.
pub fn Census.record_change(edit self, was: Layout?, now: Layout?) {
  claim fails == (was is some(layout) and (old self).count(layout) == 0)
  claim if succeeds { is_one_change(old self, self, was, now) }

  if was is some(layout) {
    if @count(layout) == 0 { fail Miscounted { layout } }
    @counts[Int(layout)] -= 1
  }

  if now is some(layout) { @add_page(layout) }
}

spec fn is_one_change(before: Census, after: Census, was: Layout?, now: Layout?) -> Bool {
  every layout: Layout {
    after.count(layout) == before.count(layout) - Int(was == layout) + Int(now == layout)
  }
}

pub fn Census.unreadable_pages(self, release: Release) -> Int {
  var pages = 0
  if not can_read(release, :wide) { pages += @count(:wide) }
  if not can_read(release, :narrow) { pages += @count(:narrow) }
  if not can_read(release, :packed) { pages += @count(:packed) }
  pages
}

pub fn Census.admits(self, release: Release) -> Bool {
  claim result == every layout: Layout { @count(layout) == 0 or can_read(release, layout) }

  @unreadable_pages(release) == 0
}

test "a release is admitted once the last page that it can't read has gone" {
  var census = Census.new()
  census.record_change(none, :wide)
  census.record_change(:wide, :packed)
  expect not census.admits(1) and not census.admits(2) and census.admits(3)

  census.record_change(:packed, :narrow)
  expect not census.admits(1) and census.admits(2)
  expect census.record_change(:packed, none) fails Miscounted { layout: :packed }

  census.record_change(:narrow, none)
  expect census.admits(1) and census.total() == 0
}
