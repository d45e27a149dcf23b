// These tests run the real main on a simulated machine.
import io
import sim
import server/scenarios {
  CommandResult, HostProcess, check_concurrent, main_host, run_command, start_command, wait,
  write_file,
}
import ./scenarios/machine {
  failure, files_in, output, page_bytes, state, store_names, while_waiting, with_mixed_store,
  with_store,
}

test "records are put, read and deleted" with scenarios {
  with_store(() => {
    expect output("db put b 'two words'") == "" and output("db put 'a key' -1") == ""
    expect output("db get b") == "two words\n"
    expect output("db scan") == "a\\x20key -1\nb two words\n"
    expect output("db delete b") == "" and output("db delete b") == ""
    expect run_command("db get b") == failure(1, "there's no such key")
    expect output("db check") == "every page is sound, and the counts are exact\n"
  })
}

test "bad input, damage and missing files each have their exit code" with scenarios {
  with_store(() => {
    expect run_command("-r 4 db status").exit_code == 2
    expect run_command("db put '' 1")
      == failure(2, "a key needs 1 to 255 bytes, and this one has 0")
    expect run_command("-r 1 db put a {"v".repeat(1000)}")
      == failure(2, "the record has 1001 bytes, and layout 1 takes at most 1000")
    expect run_command("other put a 1") == failure(5, "other/pages: no such file or folder")
    expect run_command("db create").exit_code == 5

    _ = output("db put a 1")
    var damaged = page_bytes()
    damaged[4096 + 11] ^= 1
    write_file("db/pages", damaged)
    expect run_command("db get a")
      == failure(4, "the store is damaged: page 1 has a wrong checksum")
  })
}

const needs_dashes = "put -- first to use -h or --help as a key or a value"

test "-h in place of a key or a value is refused, unless -- comes first" with scenarios {
  with_store(() => {
    expect output("db put -- -h --help") == ""
    for command in ["put k -h", "delete -h", "get -h", "put --help v", "put -r -h"] {
      expect run_command("db {command}") == failure(2, needs_dashes)
    }

    expect output("db get -- -h") == "--help\n" and output("db scan") == "-h --help\n"
  })
}

test "help is printed anywhere else" with scenarios {
  with_store(() => {
    for arguments in [
      "-h",
      "put --help",
      "-h db put k v",
      "db -h put k -h",
      "db scan -h",
      "db help put",
      "db -r 1 help get -h",
      "get help delete",
    ] {
      expect output(arguments).starts_with("usage: pagestore")
    }

    expect output("db scan") == ""
  })
}

const odd_words: List<Text> = [
  "k", "help", "put", "-", "-h", "--help", "-hh", "-hr", "--help=x", "-r", "--kill-at", "--version",
  "--completions",
]

test "however its words are spelled, a command that exits 0 has done its work" with scenarios {
  scenarios.run(main, autostart: false, () => {
    (store, key) = (each("db", "help"), each(odd_words))
    _ = output("{store} create")
    for value in odd_words {
      _ = output("{store} put -- {key} earlier")
      was_put = is_accepted("{store} put {key} {value}", "")
      expect output("{store} scan") == "{key} {if was_put { value } else { "earlier" }}\n"
    }

    _ = output("{store} put -- {key} kept")
    _ = is_accepted("{store} get {key}", "kept\n")
    was_deleted = is_accepted("{store} delete {key}", "")
    expect output("{store} scan") == if was_deleted { "" } else { "{key} kept\n" }
  })
}

// Runs a command that has to give this answer, or else be refused as bad input.
fn is_accepted(arguments: Str, answer: Str) -> Bool {
  result = run_command(arguments)
  if result == CommandResult { stdout: answer } { return true }
  expect result.exit_code == 2 and result.stdout == ""
  false
}

test "a script reports each commit, and a bad one changes nothing" with scenarios {
  with_store(() => {
    expect output("db run", "put a 1\nput b 2\ncommit\ndelete a\n") == "committed 1\ncommitted 2\n"
    expect run_command("db run", input: "put c 3\ncommit\npt d 4\n")
      == failure(2, "line 3: expected put KEY VALUE, delete KEY or commit")
    expect output("db scan") == "b 2\n"
  })
}

test "two commands at once act as if one ran after the other" with scenarios {
  set_time_limit(120s)
  first = each("db put a 1", "db downgrade 1", "db scan")
  second = each("-r 2 db put a 2", "db downgrade 1", "-r 1 db check")
  with_mixed_store(() => check_concurrent(first, second, reads: state))
}

test "a hold and another command at once act as if one ran after the other" with scenarios {
  set_time_limit(120s)
  other = each("db put a 1", "db put a {"v".repeat(1000)}", "db downgrade 2", "db unhold")
  with_mixed_store(() => check_concurrent("db hold 1", other, reads: state))
}

test "a clear and another command at once act as if one ran after the other" with scenarios {
  set_time_limit(120s)
  other = each("db put a 1", "db scan", "db downgrade 1", "db hold 1", "db clear")
  with_mixed_store(() => check_concurrent("db clear", other, reads: state))
}

fn remove_path(path: Path) {
  main_host().run_function(() => io.remove_tree(path) catch e { panic("{e}") })
}

fn move_path(from: Path, to: Path) {
  main_host().run_function(() => io.rename(from, to) catch e { panic("{e}") })
}

test "a waiting put leaves alone the store that's created in place of its own" with scenarios {
  with_store(() => {
    _ = output("db put ann hello")
    late = while_waiting("db put ann1 secret", () => {
      if each(true, false) { remove_path("db") } else { remove_path("db/pages") }
      _ = output("db create")
      _ = output("db put bo hi")
    })

    exit_code = late.wait_for_exit(1s)
    expect output("db scan") == "bo hi\n" and exit_code == 5
  })
}

test "a waiting put leaves alone a backup that's moved into place" with scenarios {
  with_store(() => {
    _ = output("db put ann hello")
    write_file("backup/pages", page_bytes())
    expect run_command("--kill-at 3 backup put ann new").exit_code == 137
    late = while_waiting("db put late 1", () => {
      move_path("db", "old")
      move_path("backup", "db")
    })

    exit_code = late.wait_for_exit(1s)
    expect output("db scan") == "ann new\n" and output("old scan") == "ann hello\n"
    expect exit_code == 5
    expect late.stderr() == "pagestore: the store was removed or replaced while this command ran\n"
  })
}

type Replacement = new_folder | new_files | moved_in

// Puts another store at "db". Its one record is still in its journal, so it needs both its files.
fn Replacement.make(self) {
  match self {
    :new_folder => remove_path("db")
    :new_files => for name in store_names { remove_path("db/{name}") }
    :moved_in => move_path("db", "old")
  }

  place = if self is :moved_in { "backup" } else { "db" }
  _ = output("{place} create")
  expect run_command("--kill-at 3 {place} put bo hi").exit_code == 137
  if self is :moved_in { move_path("backup", "db") }
}

test "whenever its store is replaced, a command neither reads nor changes the new one"
    with scenarios {
  set_time_limit(120s)
  with_store(() => {
    _ = output("twin create")
    expect run_command("--kill-at 3 twin put bo hi").exit_code == 137
    expect run_command("--kill-at 3 db put ann hello").exit_code == 137

    (command, answer) = each<(Text, Text)>(
      ("put ann secret", ""),
      ("clear", "cleared 1 record\n"),
      ("scan", "ann hello\n"),
    )

    replacement = each(Replacement.all)
    operation = each(2..=80)
    (result, replaced) = sim.pause_at_file_operation(
      operation,
      5s,
      () => run_command("db {command}"),
      _ => replacement.make(),
    )

    if operation == 80 { expect replaced is none }
    if replaced is not none { expect files_in("db") == files_in("twin") }
    expect result == CommandResult { stdout: answer }
      or (replaced is not none and result.exit_code == 5 and result.stdout == "")
  })
}

const busy = "pagestore: the store is busy, and readers have kept this command waiting for 30s\n"

test "a reader that starts while a writer waits goes after it" with scenarios {
  with_store(() => {
    _ = output("db put ann hello")
    var readers = List<HostProcess>()
    clear = while_waiting("db clear", () => {
      readers.push(start_command("db get ann"))
      wait(1s)
    })

    expect clear.wait_for_exit(1s) == 0 and readers[0].wait_for_exit(1s) == 1
  })
}

test "a writer gives up on a reader after 30 seconds, and lets other readers in" with scenarios {
  with_store(() => {
    expect run_command("--kill-at 3 db put ann hello").exit_code == 137
    before = files_in("db")
    writer = while_waiting("db {each("delete ann", "clear", "downgrade 1", "hold 1")}", () => {
      reader = start_command("db get ann")
      expect reader.wait_for_exit(28.5s) is none
      expect reader.wait_for_exit(1s) == 0 and reader.stdout() == "hello\n"
    })

    expect writer.exit_code() == 5 and writer.stdout() == "" and writer.stderr() == busy
    expect files_in("db") == before
  })
}

// A command starts, and then an earlier build goes on reading or writing for a while.
data Phase { is_put: Bool, is_held_to_write: Bool, length: PhaseLength }
type Phases = List<Phase> where it.size <= 5

// No sum of these is near 30 seconds.
table PhaseLength | seconds: Int {
  short           | 1
  medium          | 17
  long            | 33
}

// Keeps the page file locked through all the phases, and returns their commands.
fn play(phases: [Phase]) -> List<HostProcess> {
  pages = io.open_to_write("db/pages")
  var commands = List<HostProcess>()
  for at, phase in phases {
    // The lock may be lost as its kind changes, so nobody may try for it just then.
    for command in commands { command.signal(:stop) }
    pages.lock(shared: not phase.is_held_to_write)
    for command in commands { command.signal(:cont) }

    commands.push(start_command(if phase.is_put { "db put key{at} v" } else { "db scan" }))
    wait(1s * phase.length.seconds)
  }

  commands
}

test "in any line of commands, no reader passes a writer, and only readers make one give up" (
  phases: Phases,
) with scenarios {
  set_time_limit(120s)
  with_store(() => {
    commands = main_host().run_function(() => play(phases) catch e { panic("{e}") })
    var written = ""
    for at, command in commands {
      exit_code = command.wait_for_exit(5s)
      reading =
        phases[at..].sum(phase => if phase.is_held_to_write { 0 } else { phase.length.seconds })
      if not phases[at].is_put {
        expect exit_code == 0 and command.stdout().starts_with(written)
      } else if reading > 30 {
        expect exit_code == 5 and command.stderr().ends_with(busy)
      } else {
        expect exit_code == 0
        written.add("key{at} v\n")
      }
    }

    expect output("db scan") == written
  })
}

test "a reader doesn't wait for other readers, or for a writer that came after it" with scenarios {
  with_store(() => {
    first = while_waiting("db put ann 1", () => {
      reader = start_command("db scan")
      wait(20s)
      second = start_command("db put bo 2")
      expect reader.wait_for_exit(10s) == 0 and second.exit_code() is none
    })

    expect first.exit_code() == 5 and output("db scan") == "bo 2\n"
  })
}

test "a writer that's killed as it waits holds nobody up" with scenarios {
  with_store(() => main_host().run_function(() => {
    _reader = io.lock("db/pages", shared: true) catch e { panic("{e}") }
    writer = start_command("db put ann 1")
    wait(1s)
    writer.signal(:kill)
    expect start_command("db scan").wait_for_exit(1s) == 0
  }))
}
