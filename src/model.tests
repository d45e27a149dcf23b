// Runs generated histories of edits, downgrades, holds and clears, by any release, beside a plain
// Map.
import io
import system { FakeDisk }
import ./audit { audit }
import ./helpers {
  bytes_in_store, count_by_hand, counts_in, downgrade_to, edit_as, long_key, records_in,
}
import ./layouts { Release }
import ./page_file
import ./pager { Unreadable }
import ./rollback { Misfit, Refused }
import ./tree

with Fs, Disk, FileInfo, FileControl = FakeDisk.new()

// The size of a record, at and around each layout's limit.
table Weight | bytes: Size {
  bare       | 0
  light      | 300
  full_1     | 1000
  over_1     | 1001
  full_2     | 2000
  over_2     | 2001
  full_3     | 4000
}

// A run of neighboring keys, so that a few steps can make a tree of several levels.
data Run { first: u8, count: RunSize, is_long: Bool }
type RunSize = Int where 1 <= it <= 60

type Step =
  | put(Release, Run, Weight)
  | remove(Release, Run)
  | downgrade(target: Release)
  | hold(Release, target: Release)
  | unhold(Release)
  | clear(Release)

type Steps = List<Step> where it.size <= 14
type Model = Map<List<u8>, List<u8>>

const record_limits = [1000, 2000, 4000]

fn Run.keys(self) -> List<List<u8>> {
  List.filled_by(@count, i => if @is_long {
    long_key(Int(@first) + i)
  } else {
    concat(["{Int(@first) + i}"])
  })
}

// Returns the oldest release that can read every page, going by the file's bytes.
fn oldest_safe_release() -> Release {
  (count_by_hand(io.read("db/pages")).find_last_where(count => count > 0) else 0) + 1
}

// Counts the pages that the release can't read, going by the file's bytes.
fn newer_pages(release: Release) -> Int { count_by_hand(io.read("db/pages"))[release..].sum() }

fn open_from(wanted: Release, access: page_file.Access = :writing) -> pager.Pager {
  pager.open("db", max(wanted, oldest_safe_release()), access)
}

fn take_step(edit model: Model, edit hold: Release?, step: Step, stamp: u8) {
  match step {
    :put(wanted, run, weight) => {
      release = max(wanted, oldest_safe_release())
      edit_as(
        release,
        (edit store) => for key in run.keys() {
          value = List.filled(max(weight.bytes - key.size, 0), stamp)
          if weight.bytes > record_limits[release - 1]
              or (hold is some(held) and weight.bytes > record_limits[held - 1]) {
            expect tree.put(edit store, key, value) fails :too_large(_, _)
          } else {
            tree.put(edit store, key, value)
            model[key] = value
          }
        },
      )
    }
    :remove(wanted, run) => edit_as(
      max(wanted, oldest_safe_release()),
      (edit store) => for key in run.keys() {
        expect tree.remove(edit store, key) == (model.swap_remove(key) is not none)
      },
    )
    :downgrade(target) => check_downgrade(model, target)
    :hold(wanted, target) => if check_hold(model, wanted, target) { hold = target }
    :unhold(wanted) => {
      rollback.unhold(open_from(wanted))
      hold = none
    }
    :clear(wanted) => {
      expect open_from(wanted, :clearing).clear() == model.size
      expect bytes_in_store() == 4096
      model.clear()
    }
  }
}

fn misfits(model: Model, target: Release) -> List<Misfit> {
  model.keys()
    .sorted()
    .map(key => Misfit { key, size: key.size + model[key].size })
    .filter(record => record.size > record_limits[target - 1])
}

// Returns whether the hold was set.
fn check_hold(model: Model, wanted: Release, target: Release) -> Bool {
  too_large = misfits(model, target)
  before = io.read("db/pages")
  to_convert = rollback.hold(open_from(wanted), target) catch Refused(refusal) {
    expect not too_large.is_empty() and refusal.misfits == too_large
    expect io.read("db/pages") == before
    return false
  }

  expect too_large.is_empty() and to_convert == newer_pages(target)
  expect io.read("db/pages")[4096..] == before[4096..]
  true
}

fn check_downgrade(model: Model, target: Release) {
  too_large = misfits(model, target)
  before = io.read("db/pages")
  _ = downgrade_to(target, batch: 20) catch Refused(refusal) {
    expect not too_large.is_empty() and refusal.misfits == too_large
    expect io.read("db/pages") == before
    return
  }

  expect too_large.is_empty() and oldest_safe_release() <= target
}

fn check_store(model: Model, hold: Release?) {
  oldest = oldest_safe_release()
  for release in 1..oldest {
    expect pager.open("db", release, :reading) fails Unreadable { .. }
  }

  var store = pager.open("db", oldest, :reading)
  audit(store)
  expect store.header.hold == hold
  if hold is some(held) { expect misfits(model, held).is_empty() }
  expect counts_in(store.header) == count_by_hand(io.read("db/pages"))
  expect records_in(store) == model.keys().sorted().map(key => (key, model[key]))
  for key, value in model { expect tree.get(edit store, key) == value }
}

fn check_history(steps: [Step]) {
  page_file.create("db")
  var model = Model(), hold: Release? = none
  for at, step in steps {
    before = count_by_hand(io.read("db/pages"))
    take_step(edit model, edit hold, step, u8(at))
    check_store(model, hold)
    if hold is some(held) { expect newer_pages(held) <= before[held..].sum() }
  }
}

test "a store agrees with a plain Map, and with a count of its file's pages" (steps: Steps) {
  check_history(steps)
}

// Generated histories seldom hold a store that has many newer pages.
test "so does a store of newer pages that has been held" (target: Release, steps: Steps) {
  check_history(
    [
      :put(2, Run { first: 0, count: 60, is_long: false }, :light),
      :put(3, Run { first: 0, count: 60, is_long: true }, :full_1),
      :put(3, Run { first: 60, count: 60, is_long: true }, :bare),
      :hold(3, target),
    ] + steps
  )
}

// Generated histories seldom get a large downgrade through, since one large record blocks it.
test "a history that goes through every layout and back" {
  low = Run { first: 0, count: 60, is_long: true }
  high = Run { first: 60, count: 60, is_long: true }
  short = Run { first: 0, count: 60, is_long: false }
  check_history([
    :put(1, low, :full_1),
    :put(2, short, :full_2),
    :put(3, high, :full_3),
    :downgrade(2),
    :put(3, high, :light),
    :downgrade(1),
    :downgrade(2),
    :remove(2, short),
    :downgrade(1),
    :remove(3, low),
    :downgrade(1),
    :remove(3, high),
  ])
}
