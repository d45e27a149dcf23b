// A store that's removed or replaced while a command has it open.
import io
import sim
import server/scenarios { CommandResult, main_host, run_command, write_file }
import ./machine { files_in, output, page_bytes, store_names, while_waiting, with_store }
import ./steps { commit_steps, kill_in }

fn remove_path(path: Path) {
  main_host().run_function(() => io.remove_tree(path) catch e { panic("{e}") })
}

fn move_path(from: Path, to: Path) {
  main_host().run_function(() => io.rename(from, to) catch e { panic("{e}") })
}

test "a waiting put leaves alone the store that's created in place of its own" with scenarios {
  with_store(() => {
    _ = output("db put ann hello")
    late = while_waiting("db put ann1 secret", () => {
      if each(true, false) { remove_path("db") } else { remove_path("db/pages") }
      _ = output("db create")
      _ = output("db put bo hi")
    })

    exit_code = late.wait_for_exit(1s)
    expect output("db scan") == "bo hi\n" and exit_code == 5
  })
}

test "a waiting put leaves alone a backup that's moved into place" with scenarios {
  with_store(() => {
    _ = output("db put ann hello")
    write_file("backup/pages", page_bytes())
    kill_in(:write_page, commit_steps(pages: 1), "backup put ann new")
    late = while_waiting("db put late 1", () => {
      move_path("db", "old")
      move_path("backup", "db")
    })

    exit_code = late.wait_for_exit(1s)
    expect output("db scan") == "ann new\n" and output("old scan") == "ann hello\n"
    expect exit_code == 5
    expect late.stderr() == "pagestore: the store was removed or replaced while this command ran\n"
  })
}

type Replacement = new_folder | new_files | moved_in

// Puts another store at "db". Its one record is still in its journal, so it needs both its files.
fn Replacement.make(self) {
  match self {
    :new_folder => remove_path("db")
    :new_files => for name in store_names { remove_path("db/{name}") }
    :moved_in => move_path("db", "old")
  }

  place = if self is :moved_in { "backup" } else { "db" }
  _ = output("{place} create")
  kill_in(:write_page, commit_steps(pages: 1), "{place} put bo hi")
  if self is :moved_in { move_path("backup", "db") }
}

test "whenever its store is replaced, a command neither reads nor changes the new one"
    with scenarios {
  set_time_limit(120s)
  with_store(() => {
    _ = output("twin create")
    kill_in(:write_page, commit_steps(pages: 1), "twin put bo hi")
    kill_in(:write_page, commit_steps(pages: 1), "db put ann hello")

    (command, answer) = each<(Text, Text)>(
      ("put ann secret", ""),
      ("clear", "cleared 1 record\n"),
      ("scan", "ann hello\n"),
    )

    replacement = each(Replacement.all)
    operation = each(2..=80)
    (result, replaced) = sim.pause_at_file_operation(
      operation,
      5s,
      () => run_command("db {command}"),
      _ => replacement.make(),
    )

    if operation == 80 { expect replaced is none }
    if replaced is not none { expect files_in("db") == files_in("twin") }
    expect result == CommandResult { stdout: answer }
      or (replaced is not none and result.exit_code == 5 and result.stdout == "")
  })
}
