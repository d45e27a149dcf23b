// The command's words and exit codes. These tests run the real main on a simulated machine, as do
// those of the other subjects, in scenarios/.
import server/scenarios { CommandResult, run_command, write_file }
import ./scenarios/machine { failure, output, page_bytes, with_store }

test "records are put, read and deleted" with scenarios {
  with_store(() => {
    expect output("db put b 'two words'") == "" and output("db put 'a key' -1") == ""
    expect output("db get b") == "two words\n"
    expect output("db scan") == "a\\x20key -1\nb two words\n"
    expect output("db delete b") == "" and output("db delete b") == ""
    expect run_command("db get b") == failure(1, "there's no such key")
    expect output("db check") == "every page is sound, and the counts are exact\n"
  })
}

test "a script reports each commit, and a bad one changes nothing" with scenarios {
  with_store(() => {
    expect output("db run", "put a 1\nput b 2\ncommit\ndelete a\n") == "committed 1\ncommitted 2\n"
    expect run_command("db run", input: "put c 3\ncommit\npt d 4\n")
      == failure(2, "line 3: expected put KEY VALUE, delete KEY or commit")
    expect output("db scan") == "b 2\n"
  })
}

test "bad input, damage and missing files each have their exit code" with scenarios {
  with_store(() => {
    expect run_command("-r 4 db status").exit_code == 2
    expect run_command("db put '' 1")
      == failure(2, "a key needs 1 to 255 bytes, and this one has 0")
    expect run_command("-r 1 db put a {"v".repeat(1000)}")
      == failure(2, "the record has 1001 bytes, and layout 1 takes at most 1000")
    expect run_command("other put a 1") == failure(5, "other/pages: no such file or folder")
    expect run_command("db create").exit_code == 5

    _ = output("db put a 1")
    var damaged = page_bytes()
    damaged[4096 + 11] ^= 1
    write_file("db/pages", damaged)
    expect run_command("db get a")
      == failure(4, "the store is damaged: page 1 has a wrong checksum")
  })
}

const needs_dashes = "put -- first to use -h or --help as a key or a value"

test "-h in place of a key or a value is refused, unless -- comes first" with scenarios {
  with_store(() => {
    expect output("db put -- -h --help") == ""
    for command in [
      "put k -h", "delete -h", "get -h", "put --help v", "put -r -h", "-r1 put help -h",
    ] {
      expect run_command("db {command}") == failure(2, needs_dashes)
    }

    expect output("db get -- -h") == "--help\n" and output("db scan") == "-h --help\n"
  })
}

test "help is printed anywhere else" with scenarios {
  with_store(() => {
    for arguments in [
      "-h",
      "put --help",
      "-h db put k v",
      "db -h put k -h",
      "db scan -h",
      "db help put",
      "db -r 1 help get -h",
      "--kill-at 1 db --release 1 help get -h",
      "get help delete",
    ] {
      expect output(arguments).starts_with("usage: pagestore")
    }

    expect output("db scan") == ""
  })
}

const odd_words: List<Text> = [
  "k", "help", "put", "-", "-h", "--help", "-hh", "-hr", "--help=x", "-r", "--kill-at", "--version",
  "--completions",
]

// Runs a command that has to give this answer, or else be refused as bad input.
fn is_accepted(arguments: Str, answer: Str) -> Bool {
  result = run_command(arguments)
  if result == CommandResult { stdout: answer } { return true }
  expect result.exit_code == 2 and result.stdout == ""
  false
}

test "however its words are spelled, a command that exits 0 has done its work" with scenarios {
  scenarios.run(main, autostart: false, () => {
    (store, key) = (each("db", "help"), each(odd_words))
    _ = output("{store} create")
    for value in odd_words {
      _ = output("{store} put -- {key} earlier")
      was_put = is_accepted("{store} put {key} {value}", "")
      expect output("{store} scan") == "{key} {if was_put { value } else { "earlier" }}\n"
    }

    _ = output("{store} put -- {key} kept")
    _ = is_accepted("{store} get {key}", "kept\n")
    was_deleted = is_accepted("{store} delete {key}", "")
    expect output("{store} scan") == if was_deleted { "" } else { "{key} kept\n" }
  })
}
