// Setting a hold, and what edits and downgrades write under one.
import io
import system { FakeDisk }
import ./audit { audit }
import ./headers { Header }
import ./helpers {
  count_by_hand, downgrade_to, edit_as, filler, hold_for, long_key, overwrite, saved_header,
  seen_by, ten_leaves,
}
import ./layouts { Release }
import ./page_file
import ./pager
import ./rollback { Blockers, Misfit, Refused }
import ./seals { Damaged }
import ./tree

with Fs, Disk, FileInfo, FileControl = FakeDisk.new()

fn counts() -> List<Int> { count_by_hand(io.read("db/pages")) }

test "setting or removing a hold is one commit, which changes nothing else" {
  ten_leaves(2)
  (before, tree_bytes) = (saved_header(), copy io.read("db/pages")[4096..])
  for done, hold in List<Release?>() + [some(1), some(1), some(3), some(2), none, none] {
    if hold is some(target) {
      expect hold_for(target) == if target == 1 { 11 } else { 0 }
    } else {
      rollback.unhold(pager.open("db", 2, :writing))
    }

    expect saved_header() == Header { ..before, hold, commits: before.commits + done + 1 }
    expect io.read("db/pages")[4096..] == tree_bytes
  }
}

test "a hold that a record is too large for is refused, and the earlier one stays" {
  ten_leaves(3)
  edit_as(3, (edit store) => tree.put(edit store, "17", filler(999)))
  hold_for(2)
  before = copy Fs.files
  expect hold_for(1) fails Refused { misfits: [Misfit { key: ['1', '7'], size: 1001 }] }
  expect Fs.files == before
}

test "a hold reads the tree only if its release can't open the store" {
  ten_leaves(2)
  overwrite(1, filler(11 * 4096))
  expect hold_for(2) == 0 and hold_for(3) == 0
  expect hold_for(1) fails Damaged { .. }
  expect saved_header().hold == 3
}

test "a release writes the older of its own layout and the hold's, within that one's limit" {
  (release, held) = (each(1..=3), each(1..=3))
  older = min(release, held)
  limit = [1000, 2000, 4000][older - 1]
  page_file.create("db")
  hold_for(held)
  edit_as(release, (edit store) => {
    expect tree.put(edit store, "k", filler(limit)) fails :too_large(_, _)
    tree.put(edit store, "k", filler(limit - 1))
  })

  expect counts() == [1, 2, 3].map(number => Int(number == older))
}

test "an edit converts back only the page that it writes" {
  ten_leaves(3)
  hold_for(1)
  edit_as(3, (edit store) => tree.put(edit store, "17", "short"))
  edit_as(3, (edit store) => { tree.remove(edit store, "30") })
  edit_as(3, (edit store) => { tree.remove(edit store, "missing") })
  expect counts() == [2, 0, 9]
}

// Layout 3 stores these keys' prefix once, so a branch with many children can be mostly empty.
test "a delete that changes only a leaf leaves the newer branches above it alone" {
  page_file.create("db")
  edit_as(3, (edit store) => for i in 0..200 { tree.put(edit store, long_key(i), filler(740)) })
  packed_pages = hold_for(1)

  // Each leaf has five records, and four of them fit layout 1.
  edit_as(3, (edit store) => { tree.remove(edit store, long_key(each(10, 150))) })
  expect counts() == [1, 0, packed_pages - 1]
}

test "any edit can turn one newer leaf into a tree of three levels" {
  page_file.create("db")
  edit_as(3, (edit store) => for i in 0..600 { tree.put(edit store, long_key(i), []) })
  held = each(1, 2)
  expect hold_for(held) == 1

  // These replace a record, append one, and remove one.
  (number, is_put, left) = each((300, true, 600), (600, true, 601), (599, false, 599))
  edit_as(3, (edit store) => if is_put {
    tree.put(edit store, long_key(number), [])
  } else {
    tree.remove(edit store, long_key(number))
  })

  expect seen_by(held) == List.filled_by(left, i => (long_key(i), List<u8>()))
}

test "deleting every record splits and joins newer pages, and leaves the hold" {
  page_file.create("db")
  edit_as(3, (edit store) => for i in 0..600 { tree.put(edit store, long_key(i), filler(700)) })
  hold_for(1)
  stride = each(1, 599, 7)
  edit_as(
    3,
    (edit store) => for i in 0..600 {
      newer = store.header.census.unreadable_pages(1)
      expect tree.remove(edit store, long_key(i * stride % 600))
      expect store.header.census.unreadable_pages(1) <= newer
      if i % 50 == 0 { audit(store) }
    },
  )

  expect seen_by(1).is_empty() and saved_header().hold == 1
}

test "a downgrade converts the same pages under a hold, but to the older layout" {
  ten_leaves(2)
  edit_as(3, (edit store) => tree.put(edit store, "17", "short"))
  (held, target, converted, after) = each<(Release, Release, Size, List<Int>)>(
    (1, 2, 1, [1, 10, 0]),
    (1, 3, 0, [0, 10, 1]),
    (2, 1, 11, [11, 0, 0]),
    (3, 2, 1, [0, 11, 0]),
  )

  hold_for(held)
  expect downgrade_to(target) == converted
  expect counts() == after and saved_header().hold == held
}

test "the pages to split are counted by the layout that a downgrade would write" {
  // This leaf fits layout 2, and not layout 1.
  page_file.create("db")
  edit_as(3, (edit store) => for i in 0..400 { tree.put(edit store, i.zero_pad(3), "v") })
  held = each(1..=3)
  hold_for(held)
  expect rollback.blockers(pager.open("db", 3, :reading), 2)
    == Blockers { pages: 1, overfull: if held == 1 { 1 } else { 0 } }
  expect downgrade_to(2) == 1
  expect counts() == if held == 1 { [3, 0, 0] } else { [0, 1, 0] }
}
