// The steps that --kill-at counts. A test lists those of its command, and says by name where the
// kill comes. A kill in a step that writes leaves half a page, and in any other comes just before
// it.
import server/scenarios { run_command }

pub type Step = save_journal | write_header | write_page | cut_file | sync | remove_journal

// The steps that finish a commit of this many tree pages, once its journal is saved.
pub fn finish_steps(pages: Size) -> List<Step> {
  [Step.write_header] + List.filled(pages, Step.write_page) + [Step.sync, :remove_journal]
}

pub fn commit_steps(pages: Size) -> List<Step> { [Step.save_journal] + finish_steps(pages) }

// These are for a store that has tree pages. On any other, a clear is a commit of no pages.
pub const finish_clear_steps: List<Step> = [:write_header, :cut_file, :sync, :remove_journal]
pub const clear_steps: List<Step> = [Step.save_journal] + finish_clear_steps

// `has_committed` is whether the command got as far as saving a journal of its own.
pub data Outcome { was_killed: Bool, has_committed: Bool, stdout: Text }

// Kills a command in the step at this index. If that's past its last one, it has to succeed.
fn kill_at(at: Size, steps: [Step], arguments: Str) -> ignorable Outcome {
  result = run_command("--kill-at {at + 1} {arguments}")
  was_killed = at < steps.size
  expect result.exit_code == if was_killed { 137 } else { 0 }
  if was_killed { expect result.stdout == "" }
  expect result.stderr == ""
  Outcome { was_killed, has_committed: steps[..at].has(:save_journal), stdout: result.stdout }
}

// Kills a command in its first step of this kind.
pub fn kill_in(step: Step, steps: [Step], arguments: Str) {
  kill_at(steps.find(step) else panic("the command takes that step"), steps, arguments)
}

// Runs the test once with a kill in each step, and once more with a kill that comes too late.
pub fn kill_in_each(steps: [Step], arguments: Str) -> ignorable Outcome {
  kill_at(each(0..=steps.size), steps, arguments)
}

// Runs the test once with a kill in each step that leaves a commit unfinished.
pub fn kill_once_committed(steps: [Step], arguments: Str) {
  first = steps.find(:write_header) else panic("every commit writes the header")
  kill_at(each(first..steps.size), steps, arguments)
}
