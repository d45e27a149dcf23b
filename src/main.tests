// These tests run the real main on a simulated machine.
import server/scenarios { CommandResult, read_file_bytes, run_command, write_file }

// Runs a test's commands on a machine that has an empty store in "db".
fn with_store(scene: fn()) {
  scenarios.run(main, autostart: false, () => {
    expect run_command("db create") == CommandResult {}
    scene()
  })
}

// Runs a command that has to succeed, and returns what it printed.
fn output(arguments: Str, input: [u8] = []) -> Text {
  result = run_command(arguments, input: input)
  expect result == CommandResult { stdout: result.stdout }
  result.stdout
}

fn failure(exit_code: Int, message: Str) -> CommandResult {
  CommandResult { exit_code, stderr: "pagestore: {message}\n" }
}

fn page_bytes() -> List<u8> {
  read_file_bytes("db/pages") else panic("the store was created")
}

// Returns a script that puts `count` records, whose values have `size` bytes.
fn puts(count: Size, size: Size) -> Text {
  List.filled_by(count, i => "put key{i.zero_pad(4)} {"v".repeat(size)}\n").join("")
}

test "records are put, read and deleted" with scenarios {
  with_store(() => {
    expect output("db put b 'two words'") == "" and output("db put 'a key' -1") == ""
    expect output("db get b") == "two words\n"
    expect output("db scan") == "a\\x20key -1\nb two words\n"
    expect output("db delete b") == "" and output("db delete b") == ""
    expect run_command("db get b") == failure(1, "there's no such key")
    expect output("db check") == "every page is sound, and the counts are exact\n"
  })
}

test "once a newer release has written, an older one refuses every command" with scenarios {
  with_store(() => {
    _ = output("-r 1 db put a 1")
    expect output("-r 3 db get a") == "1\n" and output("-r 1 db get a") == "1\n"

    _ = output("-r 2 db put b 2")
    expect output("db status") == """
      records: 2
      layout 1: 0 pages
      layout 2: 1 page
      layout 3: 0 pages
      free: 0 pages
      release 1: blocked by 1 page
      release 2: can open it
      release 3: can open it

      """

    before = page_bytes()
    for command in [
      "put c 3", "get a", "delete a", "scan", "status", "check", "run", "blockers 1", "downgrade 1",
    ] {
      expect run_command("-r 1 db {command}")
        == failure(3, "release 1 can't open this store, which has 1 page in layout 2")
    }

    expect page_bytes() == before
  })
}

test "a store from a later release is refused" with scenarios {
  with_store(() => {
    var body = copy page_bytes()[..seals.body_size]
    body[48] = 1
    write_file("db/pages", seals.seal(0, body))
    expect run_command("db put a 1")
      == failure(3, "this store has pages in layout 4, which is from a later release")
  })
}

test "bad input, damage and missing files each have their exit code" with scenarios {
  with_store(() => {
    expect run_command("-r 4 db status").exit_code == 2
    expect run_command("db put '' 1")
      == failure(2, "a key needs 1 to 255 bytes, and this one has 0")
    expect run_command("-r 1 db put a {"v".repeat(1000)}")
      == failure(2, "the record has 1001 bytes, and layout 1 takes at most 1000")
    expect run_command("other put a 1") == failure(5, "other/pages: no such file or folder")
    expect run_command("db create").exit_code == 5

    _ = output("db put a 1")
    var damaged = page_bytes()
    damaged[4096 + 11] ^= 1
    write_file("db/pages", damaged)
    expect run_command("db get a")
      == failure(4, "the store is damaged: page 1 has a wrong checksum")
  })
}

test "a script reports each commit, and a bad one changes nothing" with scenarios {
  with_store(() => {
    expect output("db run", "put a 1\nput b 2\ncommit\ndelete a\n") == "committed 1\ncommitted 2\n"
    expect run_command("db run", input: "put c 3\ncommit\npt d 4\n")
      == failure(2, "line 3: expected put KEY VALUE, delete KEY or commit")
    expect output("db scan") == "b 2\n"
  })
}

test "a rollback, from what blocks it to the old release opening the store" with scenarios {
  with_store(() => {
    _ = output("db run", "put big\\x20photo {"v".repeat(1500)}\n{puts(400, 1)}")
    too_large = "too large: big\\x20photo has 1509 bytes, and layout 1 takes at most 1000\n"
    expect run_command("db blockers 1") == CommandResult {
      exit_code: 1,
      stdout: "3 pages to convert for release 1, and 1 of them to split\n{too_large}",
    }

    before = page_bytes()
    expect run_command("db downgrade 1") == CommandResult {
      ..failure(1, "the downgrade wasn't started, because 1 record can't fit"),
      stdout: too_large,
    }

    expect page_bytes() == before

    _ = output("db delete 'big photo'")
    records = output("db scan")
    expect output("db downgrade 1") == "converted 3 pages, and release 1 can open the store\n"
    expect output("db blockers 1") == "nothing blocks a rollback to release 1\n"
    expect output("-r 1 db scan") == records
    expect output("-r 1 db downgrade 3") == "converted 0 pages, and release 3 can open the store\n"
  })
}
