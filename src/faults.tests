// Runs generated histories in which any command may meet a failing disk or a power cut, so that one
// starts from whatever the last few left.
import io
import system { FakeDisk }
import ./audit { audit }
import ./helpers {
  Records, bytes_in_store, clear_journal_size, count_by_hand, counts_in, downgrade_to, edit_as,
  hold_for, long_key, records_in, saved_header,
}
import ./layouts { Release }
import ./page_file { Unfinished }
import ./pager
import ./rollback
import ./tree

with Fs, Disk, FileInfo, FileControl = FakeDisk.new()

type Few = Int where 0 <= it <= 20

// An edit is to the keys from `first` up to `first + count`.
type Command =
  | put(Release, first: Few, count: Few)
  | remove(Release, first: Few, count: Few)
  | downgrade(target: Release)
  | hold(target: Release)
  | unhold
  | clear(Release)

// Each one strikes after that many changes to the disk. A dead disk fails all the later ones too.
type Fault = no_fault | one_error(Few) | dead_disk(Few) | power_cut(Few)

// What happens before the next command.
type Pause = no_pause | cache_dropped | restart(seed: u8)

data Step { command: Command, fault: Fault, pause: Pause }
type Steps = List<Step> where it.size <= 10

fn keys(first: Few, count: Few) -> List<List<u8>> {
  List.filled_by(count, i => long_key(first + i))
}

// Returns the oldest release from this one on that can open the store.
fn admitted_from(release: Release) -> Release {
  census = saved_header().census
  if census.admits(release) { release } else if census.admits(2) { 2 } else { 3 }
}

fn Command.run(self, value: [u8]) {
  match self {
    :put(release, first, count) => edit_as(
      admitted_from(release),
      (edit store) => for key in keys(first, count) { tree.put(edit store, key, value) },
    )
    :remove(release, first, count) => edit_as(
      admitted_from(release),
      (edit store) => for key in keys(first, count) { tree.remove(edit store, key) },
    )
    :downgrade(target) => { _ = downgrade_to(target, batch: 2) }
    :hold(target) => { hold_for(target) }
    :unhold => rollback.unhold(pager.open("db", 3, :writing))
    :clear(release) => {
      _ = pager.open("db", admitted_from(release), :clearing).clear()
    }
  }
}

data Contents { records: Records = [], hold: Release? = none }

fn Command.outcome(self, before: Contents, value: [u8]) -> Contents {
  var model = Map.of_pairs(before.records), hold = before.hold
  match self {
    :put(_, first, count) => for key in keys(first, count) { model[key] = copy value }
    :remove(_, first, count) => for key in keys(first, count) { _ = model.swap_remove(key) }
    :downgrade(_) => {}
    :hold(target) => hold = target
    :unhold => hold = none
    :clear(_) => model.clear()
  }

  Contents { records: model.keys().sorted().map(key => (key, model[key])), hold }
}

// Returns whether the command reported success.
fn Step.take(self, value: [u8]) -> Bool {
  match @fault {
    :no_fault => {}
    :one_error(after) => Disk.failing_changes = [after]
    :dead_disk(after) => Disk.failing_changes = [after] + List.filled(9, 0)
    :power_cut(after) => Disk.power_loss_after = after
  }

  // Whatever it finds, a clear gets room for nothing but its own journal.
  if @command is :clear(_) { Fs.free_bytes = clear_journal_size }

  is_done = {
    @command.run(value)
    true
  } catch failure {
    match failure {
      io.Error(_) | Unfinished(_) => expect @fault is not :no_fault
      else => panic("no fault damages the store")
    }

    false
  }

  Fs.free_bytes = 1 << 30
  Disk.failing_changes = []
  if @pause is :restart(seed) {
    Disk.restart(Int(seed))
  } else if @fault is :power_cut(_) {
    Disk.restart(0)
  } else if @pause is :cache_dropped {
    Disk.drop_cache()
  }

  is_done
}

// Checks the counts, and returns the records and the hold.
fn checked_contents() -> Contents {
  store = pager.open("db", 3, :reading)
  audit(store)
  if not io.exists("db/journal") {
    expect counts_in(store.header) == count_by_hand(io.read("db/pages"))
  }

  Contents { records: records_in(store), hold: store.header.hold }
}

test "through any run of faults, the counts are exact and no reported commit is lost" (
  steps: Steps,
) {
  page_file.create("db")
  Disk.garbles_torn_writes = true
  Disk.truncate_always_writes = false

  // These are the contents as of the last success, and as each failure since may have left them.
  var contents = Contents {}, possible: List<Contents> = [contents]
  for at, step in steps {
    value = List.filled(400, u8(at))
    outcome = step.command.outcome(contents, value)
    before = saved_header().census
    is_done = step.take(value)
    if is_done { possible.clear() }
    if is_done and step.command is :clear(_) { expect bytes_in_store() == 4096 }
    possible.push(outcome)
    contents = checked_contents()
    expect possible.has(contents)
    if contents.hold is some(held) {
      expect saved_header().census.unreadable_pages(held) <= before.unreadable_pages(held)
    }
  }
}
