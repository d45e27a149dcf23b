// Which releases may open a store, what blocks the others, and downgrades.
import server/scenarios { CommandResult, run_command, write_file }
import ../seals
import ./machine { failure, output, page_bytes, puts, with_store }
import ./steps { commit_steps, kill_in }

test "once a newer release has written, an older one refuses every command" with scenarios {
  with_store(() => {
    _ = output("-r 1 db put a 1")
    expect output("-r 3 db get a") == "1\n" and output("-r 1 db get a") == "1\n"

    _ = output("-r 2 db put b 2")
    expect output("db status") == """
      records: 2
      layout 1: 0 pages
      layout 2: 1 page
      layout 3: 0 pages
      free: 0 pages
      release 1: blocked by 1 page
      release 2: can open it
      release 3: can open it

      """

    before = page_bytes()
    for command in [
      "put c 3", "get a", "delete a", "scan", "status", "check", "run", "blockers 1", "downgrade 1",
      "hold 1", "unhold", "clear",
    ] {
      expect run_command("-r 1 db {command}")
        == failure(3, "release 1 can't open this store, which has 1 page in layout 2")
    }

    expect page_bytes() == before
  })
}

test "a store from a later release is refused" with scenarios {
  with_store(() => {
    var body = copy page_bytes()[..seals.body_size]
    body[48] = 1
    write_file("db/pages", seals.seal(0, body))
    expect run_command("db put a 1")
      == failure(3, "this store has pages in layout 4, which is from a later release")
  })
}

test "a rollback, from what blocks it to the old release opening the store" with scenarios {
  with_store(() => {
    _ = output("db run", "put big\\x20photo {"v".repeat(1500)}\n{puts(400, 1)}")
    too_large = "too large: big\\x20photo has 1509 bytes, and layout 1 takes at most 1000\n"
    expect run_command("db blockers 1") == CommandResult {
      exit_code: 1,
      stdout: "3 pages to convert for release 1, and 1 of them to split\n{too_large}",
    }

    before = page_bytes()
    expect run_command("db downgrade 1") == CommandResult {
      ..failure(1, "the downgrade wasn't started, because 1 record can't fit"),
      stdout: too_large,
    }

    expect page_bytes() == before

    _ = output("db delete 'big photo'")
    records = output("db scan")
    expect output("db downgrade 1") == "converted 3 pages, and release 1 can open the store\n"
    expect output("db blockers 1") == "nothing blocks a rollback to release 1\n"
    expect output("-r 1 db scan") == records
    expect output("-r 1 db downgrade 3") == "converted 0 pages, and release 3 can open the store\n"
  })
}

test "a store in all three layouts says what blocks each release" with scenarios {
  with_store(() => {
    _ = output("-r 1 db run", puts(12, 990))
    _ = output("-r 2 db put key0000 {"v".repeat(994)}")
    _ = output("-r 3 db put key0011 {"v".repeat(1000)}")
    expect output("db status") == """
      records: 12
      layout 1: 2 pages
      layout 2: 1 page
      layout 3: 1 page
      free: 0 pages
      release 1: blocked by 2 pages
      release 2: blocked by 1 page
      release 3: can open it

      """

    expect run_command("db downgrade 1") == CommandResult {
      ..failure(1, "the downgrade wasn't started, because 2 records can't fit"),
      stdout: "too large: key0000 has 1001 bytes, and layout 1 takes at most 1000\n"
        + "too large: key0011 has 1007 bytes, and layout 1 takes at most 1000\n",
    }

    expect output("db downgrade 2") == "converted 1 page, and release 2 can open the store\n"
  })
}

test "a feed too large for release 1 goes back to release 2, through a kill" with scenarios {
  with_store(() => {
    (video, photo, filler) = ("v".repeat(1995), "p".repeat(1995), "z".repeat(40))
    script = "# a feed\n\nput video {video}\nput a\\x20b two  words\r\nput c\ncommit\n"
      + "put z {filler}\nput photo {photo}\ndelete missing\n"
    expect output("db run", script) == "committed 1\ncommitted 2\n"
    expect run_command("db blockers 2") == CommandResult {
      exit_code: 1,
      stdout: "1 page to convert for release 2, and 1 of them to split\n",
    }

    expect run_command("db downgrade 1") == CommandResult {
      ..failure(1, "the downgrade wasn't started, because 2 records can't fit"),
      stdout: "too large: photo has 2000 bytes, and layout 1 takes at most 1000\n"
        + "too large: video has 2000 bytes, and layout 1 takes at most 1000\n",
    }

    kill_in(:write_header, commit_steps(pages: 3), "db downgrade 2")
    expect output("--release 2 db scan")
      == "a\\x20b two  words\nc \nphoto {photo}\nvideo {video}\nz {filler}\n"
    expect output("--release 2 db downgrade 2")
      == "converted 0 pages, and release 2 can open the store\n"
    expect output("--release 2 db check") == "every page is sound, and the counts are exact\n"
  })
}
