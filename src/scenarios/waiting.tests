// The order of commands that wait for the store, and when a writer gives up.
import io
import server/scenarios { HostProcess, main_host, start_command, wait }
import ./machine { files_in, output, while_waiting, with_store }
import ./steps { commit_steps, kill_in }

const busy = "pagestore: the store is busy, and readers have kept this command waiting for 30s\n"

test "a reader that starts while a writer waits goes after it" with scenarios {
  with_store(() => {
    _ = output("db put ann hello")
    var readers = List<HostProcess>()
    clear = while_waiting("db clear", () => {
      readers.push(start_command("db get ann"))
      wait(1s)
    })

    expect clear.wait_for_exit(1s) == 0 and readers[0].wait_for_exit(1s) == 1
  })
}

test "a writer gives up on a reader after 30 seconds, and lets other readers in" with scenarios {
  with_store(() => {
    kill_in(:write_page, commit_steps(pages: 1), "db put ann hello")
    before = files_in("db")
    writer = while_waiting("db {each("delete ann", "clear", "downgrade 1", "hold 1")}", () => {
      reader = start_command("db get ann")
      expect reader.wait_for_exit(28.5s) is none
      expect reader.wait_for_exit(1s) == 0 and reader.stdout() == "hello\n"
    })

    expect writer.exit_code() == 5 and writer.stdout() == "" and writer.stderr() == busy
    expect files_in("db") == before
  })
}

test "a reader doesn't wait for other readers, or for a writer that came after it" with scenarios {
  with_store(() => {
    first = while_waiting("db put ann 1", () => {
      reader = start_command("db scan")
      wait(20s)
      second = start_command("db put bo 2")
      expect reader.wait_for_exit(10s) == 0 and second.exit_code() is none
    })

    expect first.exit_code() == 5 and output("db scan") == "bo 2\n"
  })
}

test "a writer that's killed as it waits holds nobody up" with scenarios {
  with_store(() => main_host().run_function(() => {
    _reader = io.lock("db/pages", shared: true) catch e { panic("{e}") }
    writer = start_command("db put ann 1")
    wait(1s)
    writer.signal(:kill)
    expect start_command("db scan").wait_for_exit(1s) == 0
  }))
}

// A command starts, and then an earlier build goes on reading or writing for a while.
data Phase { is_put: Bool, is_held_to_write: Bool, length: PhaseLength }
type Phases = List<Phase> where it.size <= 5

// No sum of these is near 30 seconds.
table PhaseLength | seconds: Int {
  short           | 1
  medium          | 17
  long            | 33
}

// Keeps the page file locked through all the phases, and returns their commands.
fn play(phases: [Phase]) -> List<HostProcess> {
  pages = io.open_to_write("db/pages")
  var commands = List<HostProcess>()
  for at, phase in phases {
    // The lock may be lost as its kind changes, so nobody may try for it just then.
    for command in commands { command.signal(:stop) }
    pages.lock(shared: not phase.is_held_to_write)
    for command in commands { command.signal(:cont) }

    commands.push(start_command(if phase.is_put { "db put key{at} v" } else { "db scan" }))
    wait(1s * phase.length.seconds)
  }

  commands
}

test "in any line of commands, no reader passes a writer, and only readers make one give up" (
  phases: Phases,
) with scenarios {
  set_time_limit(120s)
  with_store(() => {
    commands = main_host().run_function(() => play(phases) catch e { panic("{e}") })
    var written = ""
    for at, command in commands {
      exit_code = command.wait_for_exit(5s)
      reading =
        phases[at..].sum(phase => if phase.is_held_to_write { 0 } else { phase.length.seconds })
      if not phases[at].is_put {
        expect exit_code == 0 and command.stdout().starts_with(written)
      } else if reading > 30 {
        expect exit_code == 5 and command.stderr().ends_with(busy)
      } else {
        expect exit_code == 0
        written.add("key{at} v\n")
      }
    }

    expect output("db scan") == written
  })
}
