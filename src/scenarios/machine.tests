// What the tests that run the real main on a simulated machine share. Its store is the folder "db".
// The tests of words and exit codes are in src/main.tests, and each other subject has a file here.
import io
import server/scenarios {
  CommandResult, HostProcess, main_host, read_file_bytes, run_command, start_command, wait,
}
import ../helpers { count_by_hand }
import ../main

// Runs a test's commands on a machine that has an empty store in "db".
pub fn with_store(scene: fn()) {
  scenarios.run(main.main, autostart: false, () => {
    expect run_command("db create") == CommandResult {}
    scene()
  })
}

// Runs a command that has to succeed, and returns what it printed.
pub fn output(arguments: Str, input: [u8] = []) -> Text {
  result = run_command(arguments, input: input)
  expect result == CommandResult { stdout: result.stdout }
  result.stdout
}

pub fn failure(exit_code: Int, message: Str) -> CommandResult {
  CommandResult { exit_code, stderr: "pagestore: {message}\n" }
}

// Returns a script that puts `count` records, whose values have `size` bytes. Their keys are the
// prefix and a number of four digits, from 0000.
pub fn puts(count: Size, size: Size, prefix: Str = "key") -> Text {
  List.filled_by(count, i => "put {prefix}{i.zero_pad(4)} {"v".repeat(size)}\n").join("")
}

// Returns a script that deletes the first `count` records that `puts` makes.
pub fn deletes(count: Size) -> Text {
  List.filled_by(count, i => "delete key{i.zero_pad(4)}\n").join("")
}

// The store has pages in layouts 1 and 2, and a downgrade has to split one.
pub fn with_mixed_store(scene: fn()) {
  with_store(() => {
    _ = output("-r 1 db run", puts(8, 990))
    _ = output("-r 2 db run", "put key0003a {"v".repeat(990)}\n" + puts(300, 1, prefix: "more"))
    scene()
  })
}

pub fn page_bytes() -> List<u8> {
  read_file_bytes("db/pages") else panic("the store was created")
}

pub const store_names: List<Text> = ["journal", "journal.new", "pages"]

pub fn files_in(folder: Str) -> List<List<u8>?> {
  store_names.map(name => read_file_bytes("{folder}/{name}"))
}

// The commands whose answers tell one state of the store from another.
pub const state: List<Text> = ["db scan", "db status", "db check", "-r 1 db status"]

// Checks that the counts are exact, that they decide who may open the store, and that they're those
// of the file's own bytes once the journal has been applied.
pub fn check_counts() {
  _ = output("db check")
  status = output("db status")
  is_open_to_1 = run_command("-r 1 db check").exit_code == 0

  // Any release that's let in can finish the commit.
  _ = output("-r {if is_open_to_1 { 1 } else { 3 }} db run")
  expect output("db status") == status and read_file_bytes("db/journal") is none

  counts = count_by_hand(page_bytes())
  for at, count in counts { expect status.contains("layout {at + 1}: {count} page") }
  expect is_open_to_1 == (counts[1] + counts[2] == 0)
}

// Runs a command that has to wait for a reader, and does something else in the meantime.
pub fn while_waiting(arguments: Str, meanwhile: fn()) -> HostProcess {
  main_host().run_function(() => {
    _reader = io.lock("db/pages", shared: true) catch e { panic("{e}") }
    command = start_command(arguments)
    wait(1s)
    expect command.exit_code() is none
    meanwhile()
    command
  })
}
