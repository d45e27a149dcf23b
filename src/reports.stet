// The words that the command prints: first its answers, and then its complaints. Only the help, and
// complaints about the command line or from the system, get theirs elsewhere.
import ./escapes { escape_key, escape_value }
import ./headers { Header, LaterLayout }
import ./layouts { Layout, Release, can_read, max_key_size, newest_release, written_by }
import ./nodes { Cell }
import ./page_file { Unfinished }
import ./pager { Unreadable }
import ./rollback { Blockers, Misfit }
import ./script { BadLine }
import ./seals { Damaged }
import ./tree { BadRecord }
import ./turns { max_wait_for_readers }

// Counts have no commas, so that a script can read them.
fn pages(count: Int) -> Text {
  if count == 1 { "1 page" } else { "{count} pages" }
}

pub fn record_line(record: Cell) -> Text {
  "{escape_key(record.key)} {escape_value(record.value)}\n"
}

pub fn status(header: Header) -> Text {
  census = header.census
  var text = "records: {header.records}\n"
  for layout in Layout.all {
    text.add("layout {layout.number}: {pages(census.count(layout))}\n")
  }

  text.add("free: {pages(header.free_pages())}\n")

  for release in 1..=newest_release {
    text.add(
      if census.admits(release) {
        "release {release}: can open it\n"
      } else {
        "release {release}: blocked by {pages(census.unreadable_pages(release))}\n"
      }
    )
  }

  if header.hold is some(release) { text.add("hold: release {release}\n") }
  text
}

pub fn committed(commits: Int) -> Text { "committed {commits}\n" }

pub fn cleared(records: Size) -> Text {
  if records == 1 { "cleared 1 record\n" } else { "cleared {records} records\n" }
}

pub fn blockers(found: Blockers, target: Release) -> Text {
  if found.pages == 0 { return "nothing blocks a rollback to release {target}\n" }
  "{pages(found.pages)} to convert for release {target}, and {found.overfull} of them to split\n"
    + misfits(found.misfits, target)
}

pub fn misfits(records: [Misfit], target: Release) -> Text {
  var text = ""
  for record in records {
    text.add(
      "too large: {escape_key(record.key)} has {over_limit(record.size, written_by(target))}\n"
    )
  }

  text
}

pub fn downgraded(converted: Size, target: Release) -> Text {
  "converted {pages(converted)}, and release {target} can open the store\n"
}

pub fn held(to_convert: Size, target: Release) -> Text {
  if to_convert == 0 {
    return "held for release {target}, which can open the store\n"
  }

  "held for release {target}, with {pages(to_convert)} still to convert\n"
}

pub const no_hold = "no hold\n"
pub const checked = "every page is sound, and the counts are exact\n"

pub const no_such_key = "there's no such key"
pub const misplaced_help = "put -- first to use -h or --help as a key or a value"

// What a record that's too large for the target can stop.
pub table Request | when_refused: Str {
  downgrade       | "the downgrade wasn't started"
  hold            | "the hold wasn't set"
}

pub fn refused(request: Request, misfit_count: Size) -> Text {
  "{request.when_refused}, because {misfit_count.with_noun("record", "records")} can't fit"
}

pub fn unreadable(refusal: Unreadable) -> Text {
  parts = Layout.all
    .filter(layout => not can_read(refusal.release, layout) and refusal.census.count(layout) > 0)
    .map(layout => "{pages(refusal.census.count(layout))} in layout {layout.number}")
  "release {refusal.release} can't open this store, which has {parts.join(" and ")}"
}

pub fn later_layout(later: LaterLayout) -> Text {
  "this store has pages in layout {later.number}, which is from a later release"
}

pub fn bad_record(problem: BadRecord, release: Release) -> Text {
  match problem {
    :key_size(size) => "a key needs 1 to {max_key_size} bytes, and this one has {size}"
    :too_large(size, layout) if layout == written_by(release) =>
      "the record has {over_limit(size, layout)}"
    // Only a hold has a release put records in a layout that isn't its own.
    :too_large(size, held) => "the record has {size} bytes, and the hold for release {held.number} "
      + "takes at most {held.max_record_size}"
  }
}

pub fn bad_line(line: BadLine, release: Release) -> Text {
  reason: Text = match line.problem {
    :not_an_edit => "expected put KEY VALUE, delete KEY or commit"
    :bad_escape => `a backslash has to start \\ or \xHH`
    :cut_short => "the script ends in the middle of this line"
    :bad_record(problem) => bad_record(problem, release)
  }

  "line {line.number}: {reason}"
}

fn over_limit(size: Size, layout: Layout) -> Text {
  "{size} bytes, and layout {layout.number} takes at most {layout.max_record_size}"
}

pub fn damaged(damage: Damaged) -> Text { "the store is damaged: {damage.problem}" }

pub const out_of_pages = "the store has no page numbers left"
pub const replaced = "the store was removed or replaced while this command ran"

pub fn busy() -> Text {
  "the store is busy, and readers have kept this command waiting for {max_wait_for_readers}"
}

pub fn unfinished(commit: Unfinished) -> Text {
  "{commit.cause.unquoted()}. The commit is safe in the journal, and the next write will finish it"
}
