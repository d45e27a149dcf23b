// Kills the program at a chosen step on the disk, to rehearse what a crash leaves behind.
import tasks

// What a shell reports after SIGKILL.
const killed = 137

pub type StepNumber = Int where it >= 1

pub type Fuse { kill_at: StepNumber?, steps: Size = 0 }

pub fn Fuse.new(kill_at: StepNumber?) -> Fuse { Fuse { kill_at } }

// Counts a step that's about to be taken. If it's the chosen one, this does `last_act` and ends the
// program, with no cleanup.
pub fn Fuse.step_with<E>(edit self, last_act: fn() fails E) {
  @steps += 1
  if @kill_at != @steps { return }

  last_act()
  tasks.quit(killed)
}

pub fn Fuse.step(edit self) {
  @step_with(() => {})
}
