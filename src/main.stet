// pagestore [--release N] [--kill-at STEP] STORE COMMAND
//
// Runs one command as the chosen release, and turns each failure into an exit code. The commands
// and options are in command_line.stet, and the words that are printed are in reports.stet. The
// claims at the top are about the whole program: they say which functions may reach a store.
import cli
import io
import system
import ./audit { audit }
import ./command_line { Command, Options }
import ./folders { Replaced }
import ./fuse { Fuse }
import ./headers { LaterLayout }
import ./layouts { Release }
import ./page_file { Access, PageFile, Unfinished }
import ./pager { OutOfPages, Pager, Unreadable }
import ./reports
import ./rollback { Refused }
import ./script { BadLine }
import ./seals { Damaged }
import ./tree { BadRecord }
import ./turns { Busy }
import ./walk

// Every command gets its store from pager.open, which is where a release is refused, as the
// session's release. It changes files only by a commit or by finishing one.
claim never uses page_file.open except [pager.open]
claim never uses pager.open except [Session.open]

claim never uses files except [
  page_file.create,
  pager.open,
  PageFile.read,
  PageFile.commit,
  PageFile.clear,
]

// An edit that failed halfway is never committed.
claim before Pager.commit(_) { tree.put never failed and tree.remove never failed }

// Every commit obeys the hold that was saved before it, except those that set or remove one.
claim never uses PageFile.save_and_apply except [PageFile.commit, PageFile.clear]
claim never uses PageFile.commit except [Pager.commit, Pager.commit_hold]
claim never uses Pager.commit_hold except [rollback.hold, rollback.unhold]

// Nothing but Pager.clear makes the commit that empties the file.
claim never uses PageFile.clear except [Pager.clear]

table Exit   | code: u8 {
  done       | 0
  answer_no  | 1
  bad_input  | 2
  unreadable | 3
  damaged    | 4
  disk_error | 5
}

// Which store to open, and as whom.
data Session { folder: Path, release: Release, fuse: Fuse }

fn Session.open(self, access: Access) -> Pager {
  claim if succeeds { result.release == @release }

  pager.open(@folder, @release, access, @fuse)
}

fn run(session: Session, command: Command) -> Exit {
  claim if command is not :hold(_) and command is not :unhold { Pager.commit_hold never called }
  claim if command is not :clear { Pager.clear never called }
  claim before Session.open(_, access) { (access is :clearing) == (command is :clear) }
  claim before io.write_stdout(_) {
    if command is :clear { Pager.clear returned _ }
  }

  match command {
    :create => page_file.create(session.folder)
    :put(key, value) => change(session, (edit store) => tree.put(edit store, raw(key), raw(value)))
    :delete(key) => change(session, (edit store) => { tree.remove(edit store, raw(key)) })
    :clear => io.write_stdout(reports.cleared(session.open(:clearing).clear()))
    :run => run_script(session)
    :get(key) => {
      var store = session.open(:reading)
      value = tree.get(edit store, raw(key)) else return complain(:answer_no, reports.no_such_key)
      io.write_stdout(concat([value, "\n"]))
    }
    :scan => {
      store = session.open(:reading)
      io.with_stdout(add => walk.each_record(store, record => add(reports.record_line(record))))
    }
    :status => io.write_stdout(reports.status(session.open(:reading).header))
    :blockers(target) => {
      found = rollback.blockers(session.open(:reading), target)
      io.write_stdout(reports.blockers(found, target))
      if found.pages > 0 { return :answer_no }
    }
    :downgrade(target) => {
      var store = session.open(:writing)
      converted = rollback.downgrade(edit store, target) catch Refused(refusal) {
        return refuse(:downgrade, refusal, target)
      }

      io.write_stdout(reports.downgraded(converted, target))
    }
    :hold(target) => {
      to_convert = rollback.hold(session.open(:writing), target) catch Refused(refusal) {
        return refuse(:hold, refusal, target)
      }

      io.write_stdout(reports.held(to_convert, target))
    }
    :unhold => {
      rollback.unhold(session.open(:writing))
      io.write_stdout(reports.no_hold)
    }
    :check => {
      audit(session.open(:reading))
      io.write_stdout(reports.checked)
    }
  }

  :done
}

fn change<E>(session: Session, make_edits: fn(edit Pager) fails E) {
  claim if succeeds { Pager.commit returned _ }

  var store = session.open(:writing)
  make_edits(edit store)
  store.commit()
}

fn run_script(session: Session) {
  // No commit is reported before it has been made.
  claim before io.write_stdout(_) {
    Pager.commit never failed and io.write_stdout.calls.size < Pager.commit.calls.size
  }

  // This comes before the lock, since the script may be piped from a scan of the same store.
  text = io.read_stdin()

  var store = session.open(:writing), commits = 0
  script.each_edit(text, store.write_layout, step => match step {
    :put(key, value) => tree.put(edit store, key, value)
    :delete(key) => { tree.remove(edit store, key) }
    :commit => {
      store.commit()
      commits += 1
      io.write_stdout(reports.committed(commits))
    }
  })
}

fn refuse(request: reports.Request, refusal: Refused, target: Release) -> Exit {
  io.write_stdout(reports.misfits(refusal.misfits, target))
  complain(:answer_no, reports.refused(request, refusal.misfits.size))
}

fn raw(argument: cli.AnyText) -> List<u8> { system.raw_name_bytes(argument.text()) }

fn complain(exit: Exit, message: Str) -> Exit {
  io.print_error("pagestore: {message}")
  exit
}

fn main() -> u8 {
  options = cli.read<Options>("pagestore", prints_help: false) catch e {
    words = Env.args().map(word => "{word}")
    if not command_line.has_misplaced_help(words, e.command) { return cli.report(e) }
    return complain(:bad_input, reports.misplaced_help).code
  }

  session = Session {
    folder: options.store.path(),
    release: options.settings.release,
    fuse: Fuse(options.settings.kill_at),
  }

  exit = run(session, options.command) catch failure {
    match failure {
      BadRecord(problem) => complain(:bad_input, reports.bad_record(problem, session.release))
      BadLine(line) => complain(:bad_input, reports.bad_line(line, session.release))
      Unreadable(refusal) => complain(:unreadable, reports.unreadable(refusal))
      LaterLayout(later) => complain(:unreadable, reports.later_layout(later))
      Damaged(damage) => complain(:damaged, reports.damaged(damage))
      OutOfPages(_) => complain(:disk_error, reports.out_of_pages)
      Busy(_) => complain(:disk_error, reports.busy())
      Replaced(_) => complain(:disk_error, reports.replaced)
      Unfinished(commit) => complain(:disk_error, reports.unfinished(commit))
      io.Error(error) => complain(:disk_error, error.unquoted())
    }
  }

  exit.code
}
