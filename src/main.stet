// pagestore [--release N] STORE COMMAND
//
// Reads the command line, runs one command as the chosen release, and turns failures into exit
// codes.
import cli
import io
import system
import ./audit { audit }
import ./headers { LaterLayout }
import ./layouts { Release, newest_release }
import ./page_file { Unfinished }
import ./pager { OutOfPages, Pager, Unreadable }
import ./reports
import ./rollback { Refused }
import ./script { BadLine }
import ./seals { Damaged }
import ./tree { BadRecord }
import ./walk

// Keeps records in a tree of pages, and says when an older release can safely open them.
data Options {
  store: cli.File,                    // the store's folder
  release: Release = newest_release,  // act as release 1, 2 or 3
  command: Command,
}

type Command =
  | create  // make an empty store
  | put(key: cli.AnyText, value: cli.AnyText)  // add or replace a record
  | get(key: cli.AnyText)  // print a record's value
  | delete(key: cli.AnyText)  // remove a record, if it's there
  | run  // make the edits on standard input: put KEY VALUE, delete KEY, commit
  | scan  // print every record, in the order of their keys
  | status  // print the count for each layout, and which releases can open the store
  | blockers(target: Release)  // say what blocks a rollback to that release
  | downgrade(target: Release)  // convert the pages that that release can't read
  | check  // read every page, and compare it with the counts

Options is cli.Cli {
  store as "STORE", release as "-r --release N", command as "COMMAND"
}

table Exit   | code: u8 {
  done       | 0
  answer_no  | 1
  bad_input  | 2
  unreadable | 3
  damaged    | 4
  disk_error | 5
}

fn run(folder: Path, options: Options) -> Exit {
  release = options.release
  match options.command {
    :create => page_file.create(folder)
    :put(key, value) =>
      change(folder, release, (edit store) => tree.put(edit store, raw(key), raw(value)))
    :delete(key) => change(folder, release, (edit store) => { tree.remove(edit store, raw(key)) })
    :run => run_script(folder, release)
    :get(key) => {
      var store = pager.open(folder, release, :reading)
      value = tree.get(edit store, raw(key)) else return complain(:answer_no, "there's no such key")
      io.write_stdout(concat([value, "\n"]))
    }
    :scan => {
      store = pager.open(folder, release, :reading)
      io.with_stdout(add => walk.each_record(store, record => add(reports.record_line(record))))
    }
    :status => io.write_stdout(reports.status(pager.open(folder, release, :reading).header))
    :blockers(target) => {
      found = rollback.blockers(pager.open(folder, release, :reading), target)
      io.write_stdout(reports.blockers(found, target))
      if found.pages > 0 { return :answer_no }
    }
    :downgrade(target) => return downgrade(folder, release, target)
    :check => {
      audit(pager.open(folder, release, :reading))
      io.write_stdout("every page is sound, and the counts are exact\n")
    }
  }

  :done
}

fn change<E>(folder: Path, release: Release, make_edits: fn(edit Pager) fails E) {
  var store = pager.open(folder, release, :writing)
  make_edits(edit store)
  store.commit()
}

fn run_script(folder: Path, release: Release) {
  // This comes before the lock, since the script may be piped from a scan of the same store.
  text = io.read_stdin()

  var store = pager.open(folder, release, :writing), commits = 0
  script.each_edit(text, store.write_layout, step => match step {
    :put(key, value) => tree.put(edit store, key, value)
    :delete(key) => { tree.remove(edit store, key) }
    :commit => {
      store.commit()
      commits += 1
      io.write_stdout("committed {commits}\n")
    }
  })
}

fn downgrade(folder: Path, release: Release, target: Release) -> Exit {
  var store = pager.open(folder, release, :writing)
  converted = rollback.downgrade(edit store, target) catch Refused(refusal) {
    io.write_stdout(reports.misfits(refusal.misfits, target))
    return complain(:answer_no, reports.refused(refusal.misfits.size))
  }

  io.write_stdout(reports.downgraded(converted, target))
  :done
}

fn raw(argument: cli.AnyText) -> List<u8> { system.raw_name_bytes(argument.text()) }

fn complain(exit: Exit, message: Str) -> Exit {
  io.print_error("pagestore: {message}")
  exit
}

fn main() -> u8 {
  options = cli.read<Options>("pagestore") catch e { return cli.report(e) }
  exit = run(options.store.path(), options) catch failure {
    match failure {
      BadRecord(problem) => complain(:bad_input, reports.bad_record(problem))
      BadLine(line) => complain(:bad_input, reports.bad_line(line))
      Unreadable(refusal) => complain(:unreadable, reports.unreadable(refusal))
      LaterLayout(later) => complain(
        :unreadable,
        "this store has pages in layout {later.number}, which is from a later release",
      )
      Damaged(damage) => complain(:damaged, "the store is damaged: {damage.problem}")
      OutOfPages(_) => complain(:disk_error, "the store has no page numbers left")
      Unfinished(commit) => complain(
        :disk_error,
        "{commit.cause.unquoted()}. The commit is safe in the journal, and the next write will finish it",
      )
      io.Error(error) => complain(:disk_error, error.unquoted())
    }
  }

  exit.code
}
