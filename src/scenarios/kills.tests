// What a kill, a power cut or a failing disk leaves. clears.tests has more of these for a clear.
import server/scenarios { check_all_or_nothing, read_file_bytes, run_command, write_file }
import ./machine { check_counts, output, page_bytes, puts, state, with_mixed_store, with_store }

test "a release that's refused leaves an unfinished commit alone" with scenarios {
  with_store(() => {
    _ = output("-r 1 db put a 1")
    before = page_bytes()

    // The journal has been saved, and the page file still has nothing but layout 1.
    expect run_command("--kill-at 2 db put b 2").exit_code == 137
    write_file("db/pages", before)
    expect run_command("-r 1 db put c 3").exit_code == 3
    expect page_bytes() == before and output("db scan") == "a 1\nb 2\n"
  })
}

test "a command that only reads leaves an unfinished commit alone" with scenarios {
  with_store(() => {
    expect run_command("--kill-at 2 db put a 1").exit_code == 137
    before = (page_bytes(), read_file_bytes("db/journal"))
    _ = output("db {each("get a", "scan", "status", "blockers 3", "check")}")
    expect before.1 is not none and (page_bytes(), read_file_bytes("db/journal")) == before
  })
}

// The edit writes the header, two leaves and their parent.
test "a kill at each step of an edit leaves exact counts" with scenarios {
  with_store(() => {
    _ = output("-r 1 db run", puts(8, 990))
    step = each(1..=8)
    expect run_command("--kill-at {step} db put key0000a {"v".repeat(990)}").exit_code
      == if step < 8 { 137 } else { 0 }

    check_counts()
    expect run_command("db get key0000a").exit_code == if step == 1 { 1 } else { 0 }
  })
}

// The downgrade makes two leaves and a branch out of one leaf.
test "a kill at each step of a downgrade, and another in its recovery, loses no record"
    with scenarios {
  with_store(() => {
    _ = output("db run", puts(500, 1))
    records = output("db scan")
    step = each(1..=8)
    expect run_command("--kill-at {step} db downgrade 1").exit_code
      == if step < 8 { 137 } else { 0 }
    expect run_command("--kill-at 3 db downgrade 1").exit_code == if step < 8 { 137 } else { 0 }

    check_counts()
    expect output("-r 1 db scan") == records
  })
}

// The commit writes the header alone.
test "a kill at each step of a hold or an unhold leaves the old hold or the new" with scenarios {
  with_store(() => {
    _ = output("db run", puts(8, 990))
    (records, status) = (output("db scan"), output("db status"))
    _ = output("db hold 2")
    (command, new_line) = each<(Text, Text)>(("hold 1", "hold: release 1\n"), ("unhold", ""))
    step = each(1..=5)
    expect run_command("--kill-at {step} db {command}").exit_code == if step < 5 { 137 } else { 0 }

    check_counts()
    expect output("db scan") == records
    expect output("db status") == status + if step == 1 { "hold: release 2\n" } else { new_line }
  })
}

test "a kill at each step of a newer release's edit doesn't lock the held one out" with scenarios {
  with_store(() => {
    _ = output("-r 1 db run", puts(8, 990))
    expect run_command("--kill-at 2 db hold 1").exit_code == 137

    // The first three steps finish the hold's commit.
    step = each(1..=11)
    expect run_command("--kill-at {step} db put key0000a {"v".repeat(990)}").exit_code
      == if step < 11 { 137 } else { 0 }

    expect output("-r 1 db status").ends_with("hold: release 1\n")
    check_counts()
    expect run_command("-r 1 db get key0000a").exit_code == if step <= 4 { 1 } else { 0 }
  })
}

table Writer | arguments: Str          | input: Str {
  convert    | "db run"                | "put key0000a 1\nput zebra 2\n"
  shrink     | "db run"                | "delete key0000\ndelete key0001\ndelete key0002\n"
  downgrade  | "db downgrade 1"        | ""
  old_put    | "-r 2 db put key0005 1" | ""
  clear      | "db clear"              | ""
}

test "whatever fails, the state is the old one or the new one" with scenarios {
  set_time_limit(120s)
  writer = each(Writer.all)
  with_mixed_store(() => check_all_or_nothing(writer.arguments, input: writer.input, reads: state))
}

test "whatever fails in a held store, the state is the old one or the new one" with scenarios {
  set_time_limit(120s)
  command = each("db hold 2", "db unhold", "db put more0100 2", "db clear")
  with_mixed_store(() => {
    _ = output("db hold 1")
    check_all_or_nothing(command, reads: state)
  })
}
