// Whose turn it is to use a store.
//
// Readers share a lock on the whole page file, and a writer has it alone. Every build takes that
// lock, and it's all that keeps them apart. But it doesn't serve waiters in order. So a writer that
// has to wait also marks its place in line, with a separate kind of lock on one byte, whose offset
// is the time. A reader waits for the marks from before it came, and later ones can't hold it up.
import io
import system { Disk }
import tasks

pub const max_wait_for_readers = 30s
const retry_pause = 4ms

// A writer has given up waiting for readers.
pub data Busy {}

pub fn wait_to_read(file: io.File) {
  claim before io.File.lock(_, _, is_shared) { is_shared }
  claim before io.File.lock(_, _, _) { last has_marks_until(_, _) returned false }
  claim if succeeds { io.File.lock returned _ }

  arrival = Clock.monotonic_micros()
  while has_marks_until(file, arrival) { pause(file) }
  file.lock(shared: true)
}

pub fn wait_to_write(file: io.File) {
  claim if succeeds { last try_lock(_, is_shared) returned true and not is_shared }
  claim before io.File.unlock(_) { try_lock(shared: false) never returned true }

  if try_lock(file, shared: false) { return }

  arrival = Clock.monotonic_micros()
  set_mark(file, arrival, :shared)
  var deadline = Clock.monotonic() + max_wait_for_readers
  while not try_lock(file, shared: false) {
    deadline += wait_for_writer(file)
    if Clock.monotonic() >= deadline { fail Busy {} }
    pause(file)
  }

  set_mark(file, arrival, :unlock)
}

// Waits for the writer that has the lock, if there is one, and returns how long that took.
fn wait_for_writer(file: io.File) -> Duration {
  start = Clock.monotonic()
  has_writer = not try_lock(file, shared: true)
  if has_writer { file.lock(shared: true) }
  file.unlock()
  if has_writer { Clock.monotonic() - start } else { 0s }
}

fn try_lock(file: io.File, shared: Bool) -> Bool {
  claim if succeeds and result { io.File.lock(shared: shared) returned _ }

  file.lock(0s, shared) catch io.Error { reason: :busy, .. } { return false }
  true
}

fn set_mark(file: io.File, time: Size, mode: system.Lock) {
  if Disk.lock(file.handle, time, 1, mode) is :failed(reason) { fail file.error(reason) }
}

fn has_marks_until(file: io.File, time: Size) -> Bool {
  match Disk.is_locked(file.handle, 0, time + 1) {
    :locked => true
    :unlocked => false
    :failed(reason) => fail file.error(reason)
  }
}

fn pause(file: io.File) {
  if tasks.sleep(retry_pause) is not :woke { fail file.error(:canceled) }
}
