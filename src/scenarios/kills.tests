// What a kill, a power cut or a failing disk leaves. clears.tests has more of these for a clear.
import server/scenarios { check_all_or_nothing, read_file_bytes, run_command, write_file }
import ./machine { check_counts, output, page_bytes, puts, state, with_mixed_store, with_store }
import ./steps { commit_steps, finish_steps, kill_in, kill_in_each, kill_once_committed }

test "a release that's refused leaves an unfinished commit alone" with scenarios {
  with_store(() => {
    _ = output("-r 1 db put a 1")
    before = page_bytes()

    // The journal has been saved, and the page file still has nothing but layout 1.
    kill_in(:write_header, commit_steps(pages: 1), "db put b 2")
    write_file("db/pages", before)
    expect run_command("-r 1 db put c 3").exit_code == 3
    expect page_bytes() == before and output("db scan") == "a 1\nb 2\n"
  })
}

test "a command that only reads leaves an unfinished commit alone" with scenarios {
  with_store(() => {
    kill_in(:write_header, commit_steps(pages: 1), "db put a 1")
    before = (page_bytes(), read_file_bytes("db/journal"))
    _ = output("db {each("get a", "scan", "status", "blockers 3", "check")}")
    expect before.1 is not none and (page_bytes(), read_file_bytes("db/journal")) == before
  })
}

// The edit writes two leaves and their parent.
test "a kill at each step of an edit leaves exact counts" with scenarios {
  with_store(() => {
    _ = output("-r 1 db run", puts(8, 990))
    put = kill_in_each(commit_steps(pages: 3), "db put key0000a {"v".repeat(990)}")
    check_counts()
    expect run_command("db get key0000a").exit_code == if put.has_committed { 0 } else { 1 }
  })
}

// The downgrade makes two leaves and a branch out of one leaf.
test "a kill at each step of a downgrade, and another in its recovery, loses no record"
    with scenarios {
  with_store(() => {
    _ = output("db run", puts(500, 1))
    records = output("db scan")
    first = kill_in_each(commit_steps(pages: 3), "db downgrade 1")
    if not first.has_committed {
      kill_once_committed(commit_steps(pages: 3), "db downgrade 1")
    } else {
      kill_in_each(if first.was_killed { finish_steps(pages: 3) } else { [] }, "db downgrade 1")
    }

    check_counts()
    expect output("-r 1 db scan") == records
  })
}

test "a kill at each step of a hold or an unhold leaves the old hold or the new" with scenarios {
  with_store(() => {
    _ = output("db run", puts(8, 990))
    (records, status) = (output("db scan"), output("db status"))
    _ = output("db hold 2")
    (command, new_line) = each<(Text, Text)>(("hold 1", "hold: release 1\n"), ("unhold", ""))
    change = kill_in_each(commit_steps(pages: 0), "db {command}")

    check_counts()
    expect output("db scan") == records
    expect output("db status")
      == status + if change.has_committed { new_line } else { "hold: release 2\n" }
  })
}

test "a kill at each step of a newer release's edit doesn't lock the held one out" with scenarios {
  with_store(() => {
    _ = output("-r 1 db run", puts(8, 990))
    kill_in(:write_header, commit_steps(pages: 0), "db hold 1")

    // The edit first finishes the hold's commit.
    steps = finish_steps(pages: 0) + commit_steps(pages: 3)
    put = kill_in_each(steps, "db put key0000a {"v".repeat(990)}")

    expect output("-r 1 db status").ends_with("hold: release 1\n")
    check_counts()
    expect run_command("-r 1 db get key0000a").exit_code == if put.has_committed { 0 } else { 1 }
  })
}

table Writer | arguments: Str          | input: Str {
  convert    | "db run"                | "put key0000a 1\nput zebra 2\n"
  shrink     | "db run"                | "delete key0000\ndelete key0001\ndelete key0002\n"
  downgrade  | "db downgrade 1"        | ""
  old_put    | "-r 2 db put key0005 1" | ""
  clear      | "db clear"              | ""
}

test "whatever fails, the state is the old one or the new one" with scenarios {
  set_time_limit(120s)
  writer = each(Writer.all)
  with_mixed_store(() => check_all_or_nothing(writer.arguments, input: writer.input, reads: state))
}

test "whatever fails in a held store, the state is the old one or the new one" with scenarios {
  set_time_limit(120s)
  command = each("db hold 2", "db unhold", "db put more0100 2", "db clear")
  with_mixed_store(() => {
    _ = output("db hold 1")
    check_all_or_nothing(command, reads: state)
  })
}
