// Setting, obeying and removing a hold.
import server/scenarios { CommandResult, run_command }
import ./machine { failure, output, puts, with_store }

test "a hold is set, kept through a refusal, obeyed and removed" with scenarios {
  with_store(() => {
    expect output("db run", "put ann hello\nput photo {"0".repeat(1500)}\n") == "committed 1\n"
    expect output("db hold 2") == "held for release 2, with 1 page still to convert\n"
    expect run_command("db hold 1") == CommandResult {
      ..failure(1, "the hold wasn't set, because 1 record can't fit"),
      stdout: "too large: photo has 1505 bytes, and layout 1 takes at most 1000\n",
    }

    too_large = "the record has 2001 bytes, and the hold for release 2 takes at most 2000"
    expect run_command("db run", input: "delete ann\ncommit\nput big {"x".repeat(1998)}\n")
      == failure(2, "line 3: {too_large}")
    expect output("db run", "put big {"x".repeat(1997)}\n") == "committed 1\n"
    status = """
      records: 3
      layout 1: 0 pages
      layout 2: 1 page
      layout 3: 0 pages
      free: 0 pages
      release 1: blocked by 1 page
      release 2: can open it
      release 3: can open it

      """

    expect output("--release 2 db status") == "{status}hold: release 2\n"
    expect output("--release 2 db unhold") == "no hold\n" and output("db unhold") == "no hold\n"
    expect output("db status") == status
  })
}

test "a trial of release 3 under a hold, and the return to release 1" with scenarios {
  with_store(() => {
    _ = output("db run", puts(8, 990))
    expect output("db hold 1") == "held for release 1, with 3 pages still to convert\n"
    expect run_command("-r 1 db status").exit_code == 3
    expect output("db downgrade 2") == "converted 3 pages, and release 2 can open the store\n"
    expect output("-r 1 db hold 1") == "held for release 1, which can open the store\n"

    _ = output("db run", puts(20, 990))
    _ = output("-r 1 db put ann hello")
    _ = output("db put bo hi")
    expect output("-r 1 db get bo") == "hi\n"

    _ = output("-r 1 db unhold")
    _ = output("db put bo bye")
    expect run_command("-r 1 db get bo").exit_code == 3
  })
}

test "a large record's refusal names the hold only if that lowered the limit" with scenarios {
  with_store(() => {
    (release, held, limit) = each<(Int, Int, Text)>(
      (3, 1, "the hold for release 1 takes at most 1000"),
      (2, 1, "the hold for release 1 takes at most 1000"),
      (1, 1, "layout 1 takes at most 1000"),
      (2, 3, "layout 2 takes at most 2000"),
      (3, 3, "layout 3 takes at most 4000"),
    )

    _ = output("-r {release} db hold {held}")
    expect run_command("-r {release} db put a {"v".repeat(4000)}")
      == failure(2, "the record has 4001 bytes, and {limit}")
  })
}

test "a hold has to be for one of the releases" with scenarios {
  with_store(() => {
    expect run_command("db hold {each("", "0", "4")}").exit_code == 2
  })
}
