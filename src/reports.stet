// The words that the command prints.
import ./escapes { escape_key, escape_value }
import ./headers { Header }
import ./layouts { Layout, Release, can_read, max_key_size, newest_release, written_by }
import ./nodes { Cell }
import ./pager { Unreadable }
import ./rollback { Blockers, Misfit }
import ./script { BadLine }
import ./tree { BadRecord }

// Counts have no commas, so that a script can read them.
fn pages(count: Int) -> Text {
  if count == 1 { "1 page" } else { "{count} pages" }
}

pub fn record_line(record: Cell) -> Text {
  "{escape_key(record.key)} {escape_value(record.value)}\n"
}

pub fn status(header: Header) -> Text {
  census = header.census
  var text = "records: {header.records}\n"
  for layout in Layout.all {
    text.add("layout {layout.number}: {pages(census.count(layout))}\n")
  }

  text.add("free: {pages(header.free_pages())}\n")

  for release in 1..=newest_release {
    text.add(
      if census.admits(release) {
        "release {release}: can open it\n"
      } else {
        "release {release}: blocked by {pages(census.unreadable_pages(release))}\n"
      }
    )
  }

  if header.hold is some(release) { text.add("hold: release {release}\n") }
  text
}

pub fn cleared(records: Size) -> Text {
  if records == 1 { "cleared 1 record\n" } else { "cleared {records} records\n" }
}

pub fn blockers(found: Blockers, target: Release) -> Text {
  if found.pages == 0 { return "nothing blocks a rollback to release {target}\n" }
  "{pages(found.pages)} to convert for release {target}, and {found.overfull} of them to split\n"
    + misfits(found.misfits, target)
}

pub fn misfits(records: [Misfit], target: Release) -> Text {
  var text = ""
  for record in records {
    text.add(
      "too large: {escape_key(record.key)} has {over_limit(record.size, written_by(target))}\n"
    )
  }

  text
}

pub fn downgrade_refused(misfit_count: Size) -> Text {
  "the downgrade wasn't started, because {misfit_count.with_noun("record", "records")} can't fit"
}

pub fn downgraded(converted: Size, target: Release) -> Text {
  "converted {pages(converted)}, and release {target} can open the store\n"
}

pub fn hold_refused(misfit_count: Size) -> Text {
  "the hold wasn't set, because {misfit_count.with_noun("record", "records")} can't fit"
}

pub fn held(to_convert: Size, target: Release) -> Text {
  if to_convert == 0 {
    return "held for release {target}, which can open the store\n"
  }

  "held for release {target}, with {pages(to_convert)} still to convert\n"
}

pub fn unreadable(refusal: Unreadable) -> Text {
  parts = Layout.all
    .filter(layout => not can_read(refusal.release, layout) and refusal.census.count(layout) > 0)
    .map(layout => "{pages(refusal.census.count(layout))} in layout {layout.number}")
  "release {refusal.release} can't open this store, which has {parts.join(" and ")}"
}

pub fn bad_record(problem: BadRecord, release: Release) -> Text {
  match problem {
    :key_size(size) => "a key needs 1 to {max_key_size} bytes, and this one has {size}"
    :too_large(size, layout) if layout == written_by(release) =>
      "the record has {over_limit(size, layout)}"
    // Only a hold has a release put records in a layout that isn't its own.
    :too_large(size, held) => "the record has {size} bytes, and the hold for release {held.number} "
      + "takes at most {held.max_record_size}"
  }
}

pub fn bad_line(line: BadLine, release: Release) -> Text {
  reason: Text = match line.problem {
    :not_an_edit => "expected put KEY VALUE, delete KEY or commit"
    :bad_escape => `a backslash has to start \\ or \xHH`
    :cut_short => "the script ends in the middle of this line"
    :bad_record(problem) => bad_record(problem, release)
  }

  "line {line.number}: {reason}"
}

fn over_limit(size: Size, layout: Layout) -> Text {
  "{size} bytes, and layout {layout.number} takes at most {layout.max_record_size}"
}
