// What a clear leaves, on a sound store and on a damaged or stuck one, and when it's killed.
import server/scenarios {
  check_all_or_nothing, main_host, read_file_bytes, run_command, write_file,
}
import ../helpers { clear_journal_size }
import ./machine {
  check_counts, deletes, failure, files_in, output, page_bytes, puts, state, with_store,
}
import ./steps {
  Step, clear_steps, commit_steps, finish_clear_steps, kill_in, kill_in_each, kill_once_committed,
}

const new_status = """
  records: 0
  layout 1: 0 pages
  layout 2: 0 pages
  layout 3: 0 pages
  free: 0 pages
  release 1: can open it
  release 2: can open it
  release 3: can open it

  """

fn takes_no_room() -> Bool {
  page_bytes().size == 4096
    and read_file_bytes("db/journal") is none
    and read_file_bytes("db/journal.new") is none
}

test "a cleared store is like a new one, to every release" with scenarios {
  with_store(() => {
    value = "x".repeat(2500)
    script = "put ann {value}\nput bo {value}\nput cy {value}\ncommit\ndelete cy\n"
    expect output("db run", script) == "committed 1\ncommitted 2\n"
    expect run_command("--release 1 db clear")
      == failure(3, "release 1 can't open this store, which has 3 pages in layout 3")

    expect output("db clear") == "cleared 2 records\n" and takes_no_room()
    expect output("--release 1 db status") == new_status
    expect output("--release 1 db clear") == "cleared 0 records\n"
    expect output("--release 1 db put ann hello") == "" and output("db scan") == "ann hello\n"
    expect output("--release 2 db clear") == "cleared 1 record\n" and takes_no_room()
  })
}

test "deleting every record leaves free pages, which a clear gives back" with scenarios {
  with_store(() => {
    _ = output("db run", puts(8, 990))
    _ = output("db run", deletes(8))
    expect output("db status") == new_status.replace("free: 0", "free: 3")
    expect output("-r 1 db clear") == "cleared 0 records\n" and takes_no_room()
    expect output("db status") == new_status
  })
}

test "a clear reads no tree page, and prints its count with no commas" with scenarios {
  with_store(() => {
    _ = output("db run", puts(1200, 1))
    sound = page_bytes()
    write_file("db/pages", sound[..4096] + List.filled(sound.size - 4096, u8(0)))
    expect run_command("db check").exit_code == 4
    expect output("db clear") == "cleared 1200 records\n" and takes_no_room()
  })
}

test "a clear takes no operand, and isn't a line of a script" with scenarios {
  with_store(() => {
    _ = output("db put ann hello")
    expect run_command("db clear ann").exit_code == 2
    expect run_command("db run", input: "clear\n")
      == failure(2, "line 1: expected put KEY VALUE, delete KEY or commit")
    expect output("db scan") == "ann hello\n"
  })
}

test "a clear leaves the hold, so a trial can still be rolled back" with scenarios {
  with_store(() => {
    _ = output("db run", puts(8, 990))
    _ = output("db hold 1")
    expect output("db clear") == "cleared 8 records\n" and takes_no_room()
    expect output("-r 1 db status") == "{new_status}hold: release 1\n"

    _ = output("db put ann hello")
    expect output("-r 1 db get ann") == "hello\n"
  })
}

test "a kill at each step of a clear, and in its recovery, leaves every record or none"
    with scenarios {
  with_store(() => {
    _ = output("db run", puts(8, 990))
    records = output("db scan")
    clear = kill_in_each(clear_steps, "db clear")
    expect output("db scan") == if clear.has_committed { "" } else { records }
    _ = output("db check")

    is_unfinished = clear.has_committed and clear.was_killed
    kill_in_each(if is_unfinished { finish_clear_steps } else { [] }, "db run")

    check_counts()
    if clear.has_committed {
      expect output("-r 1 db status") == new_status and takes_no_room()
    } else {
      expect output("db scan") == records
    }
  })
}

test "after a killed clear, any release's next write gives back the room" with scenarios {
  with_store(() => {
    _ = output("db run", puts(8, 990))
    kill_once_committed(clear_steps, "db clear")
    _ = output("-r 1 db put ann hello")
    expect output("db scan") == "ann hello\n" and page_bytes().size == 2 * 4096
    check_counts()
  })
}

// The edit writes two leaves and their parent, and makes the file longer.
test "a clear counts and removes the records of a commit that a kill left" with scenarios {
  with_store(() => {
    _ = output("db run", puts(8, 990))
    kill_once_committed(commit_steps(pages: 3), "db put key0000a {"v".repeat(990)}")
    expect output("db clear") == "cleared 9 records\n" and takes_no_room()
  })
}

test "a clear keeps the hold of a commit that a kill left" with scenarios {
  with_store(() => {
    _ = output("db run", puts(each(0, 8), 990))
    _ = output("db hold 2")
    (command, hold) = each<(Text, Text)>(("hold 1", "hold: release 1\n"), ("unhold", ""))
    kill_in(:write_header, commit_steps(pages: 0), "db {command}")
    _ = output("db clear")
    expect takes_no_room() and output("db status") == new_status + hold
  })
}

fn resize_pages(size: Size) {
  var bytes = page_bytes()
  bytes.truncate(size)
  bytes.grow_to(size, 's')
  write_file("db/pages", bytes)
}

test "a store whose page file was cut short can be cleared, but not read" with scenarios {
  with_store(() => {
    _ = output("db hold 2")
    _ = output("db run", puts(2, 1))
    resize_pages(4096)
    expect run_command("db status")
      == failure(4, "the store is damaged: the page file should have exactly 2 pages")
    expect run_command("--release 1 db clear")
      == failure(3, "release 1 can't open this store, which has 1 page in layout 2")
    expect output("db clear") == "cleared 2 records\n" and takes_no_room()
    expect output("--release 1 db status") == "{new_status}hold: release 2\n"
  })
}

test "whatever size the page file has, and wherever a clear is killed, a clear empties it"
    with scenarios {
  with_store(() => {
    records = each(0, 8)
    _ = output("db run", puts(records, 990))
    _ = output("db hold 1")
    right_size = page_bytes().size
    size = each(1, 2, 4, 9) * 4096 + each(0, 1, 4095)
    resize_pages(size)

    before = files_in("db")
    if size != right_size {
      for command in ["get a", "scan", "check", "put a 1", "run", "downgrade 1", "unhold"] {
        expect run_command("db {command}").exit_code == 4
      }
    }

    if records > 0 { expect run_command("-r 2 db clear").exit_code == 3 }
    steps = if records == 0 { commit_steps(pages: 0) } else { clear_steps }
    clear = kill_in_each(steps, "db clear")
    if not clear.has_committed {
      expect files_in("db") == before and output("db clear") == "cleared {records} records\n"
    } else if clear.was_killed {
      expect output("db scan") == "" and output("db clear") == "cleared 0 records\n"
    } else {
      expect clear.stdout == "cleared {records} records\n"
    }

    expect takes_no_room() and output("-r 1 db status") == "{new_status}hold: release 1\n"
  })
}

test "a clear refuses a damaged header or journal, and changes nothing" with scenarios {
  with_store(() => {
    _ = output("db put ann hello")
    match each(0..3) {
      0 => resize_pages(4095)
      1 => write_file("db/pages", [u8(0)] + page_bytes())
      else => write_file("db/journal", "half a journal")
    }

    before = files_in("db")
    expect run_command("db clear").exit_code == 4 and files_in("db") == before
  })
}

// Leaves a store of 8 records with 80 more in its journal, which the page file has no room for.
fn load_without_room() {
  _ = output("db run", puts(8, 990))
  _ = output("db hold 2")
  main_host().edit_disk((edit disk) => disk.free_bytes = 30 * 4096)
  load = run_command("db run", input: puts(80, 990, prefix: "more"))
  expect load.exit_code == 5 and load.stderr.contains("safe in the journal")
  main_host().edit_disk((edit disk) => disk.free_bytes = clear_journal_size)
}

test "a clear doesn't need room for a commit that's stuck in the journal" with scenarios {
  with_store(() => {
    load_without_room()
    expect output("db clear") == "cleared 88 records\n" and takes_no_room()
    expect output("db status") == "{new_status}hold: release 2\n"
  })
}

test "a kill at each step of that clear leaves every record, stuck or not, or none" with scenarios {
  with_store(() => {
    load_without_room()
    records = output("db scan")

    // It starts by writing the stuck commit's header.
    clear = kill_in_each([Step.write_header] + clear_steps, "db clear")
    expect output("db scan") == if clear.has_committed { "" } else { records }
    _ = output("db check")

    expect output("db clear") == "cleared {if clear.has_committed { 0 } else { 88 }} records\n"
    expect takes_no_room() and output("db status") == "{new_status}hold: release 2\n"
  })
}

test "whatever fails in the clear of a stuck commit, the state is the old one or the new one"
    with scenarios {
  set_time_limit(120s)
  with_store(() => {
    load_without_room()
    check_all_or_nothing("db clear", reads: state)
  })
}
