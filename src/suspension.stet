// Puts off Ctrl-Z, so that the notes can end before the program stops.
import io
import sockets
import tasks
import unix { ProcessControl }
import ./keyboard { Keyboard, after_hearing }
import ./procfs

type Phase = running | asked | stopping
type Job { phase: Phase = :running }

fn Job.is_in(self, phase: Phase) -> Bool { @phase == phase }
fn Job.enter(edit self, phase: Phase) { @phase = phase }

locked port ThisJob = Job { is_in, enter }
default ThisJob = Job {}
const changed = tasks.Notify.new()

// Runs `work`, during which SIGTSTP only asks the program to stop. SIGCONT takes that back.
pub fn deferring<E>(work: fn() fails E) {
  // Ctrl-Z wouldn't stop the first process of a container, or one that was told to ignore it.
  if unix.Process.pid() == 1 or procfs.is_ignoring(:tstp) { return work() }

  sockets.receive_signals([:tstp, :cont], queue => tasks.cancel_when(work, () => {
    while queue.next() is some(signal) {
      ThisJob.enter(if signal is :tstp { :asked } else { :running })
      changed.wake_all()
    }
  }))
}

// A canceled task is never asked, so that Ctrl-Z can't hold up an exit.
pub fn is_asked() -> Bool { ThisJob.is_in(:asked) and not tasks.is_canceled() }

pub fn is_asked_within(time: Duration) -> Bool { changed.wait_until(time, is_asked) }

// Returns once the program has been continued.
pub fn stop_if_asked(keys: Keyboard) {
  proved require every voice: Int { after_hearing(keys.score, voice) == :silent }

  pid = unix.Process.pid()
  if pid == 1 or not is_asked() { return }
  ThisJob.enter(:stopping)
  tasks.uncanceled(forever, () => {
    if ProcessControl.signal(pid, :stop) is :failed(_) {
      return io.print_error("treeplay: it isn't allowed to stop itself, so it plays on")
    }

    // This thread may run on for a moment, if Linux gives the signal to another.
    _ = changed.wait_until(() => not ThisJob.is_in(:stopping))
  })
}
