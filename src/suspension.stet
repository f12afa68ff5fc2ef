// Puts off Ctrl-Z, so that the notes can end before the program stops.
//
// Each of these words has one meaning, here and in stage.stet and live.stet:
// - A *pause* is in the music: every note ends, on a step. A recording keeps its pauses, and a
//   replay plays them without stopping.
// - A *stop* is Linux's: the program doesn't run from SIGSTOP until SIGCONT.
// - To *suspend* is to answer Ctrl-Z, by a pause and then a stop.
//
// This module hears the signals and does the stop. The stage asks it about Ctrl-Z whenever it
// waits, and does the pause, in `Stage.suspend`.
import io
import sockets { SignalQueue }
import tasks
import unix { ProcessControl }
import ./job_control
import ./keyboard { Keyboard, after_hearing }
import ./procfs

// A suspension goes through these in order, and each names the function that enters it.
//
// From any of them, `listen` goes back to `running` at SIGCONT. So does `answer_ctrl_z` if the
// program may not stop, and `deferring` when its work is over.
type Phase =
  | running   // There's no Ctrl-Z to answer.
  | signaled  // `listen` has heard SIGTSTP. Until the stop, another changes nothing.
  | asked     // `answer_ctrl_z` has found that the program may stop, so the stage is to pause.
  | silent    // `stop_if_asked` has been called by the stage, which has ended every note.
  | stopped   // `answer_ctrl_z` has found that it still may stop, and sends SIGSTOP.

type Job { phase: Phase = :running }

fn Job.is_in(self, phase: Phase) -> Bool { @phase == phase }
fn Job.enter(edit self, phase: Phase) { @phase = phase }

locked port ThisJob = Job { is_in, enter }
default ThisJob = Job {}
const changed = tasks.Notify.new()

// Runs `work`, during which SIGTSTP only asks the program to suspend. SIGCONT takes that back.
pub fn deferring<E>(work: fn() fails E) {
  // Ctrl-Z wouldn't stop the first process of a container, or one that was told to ignore it.
  pid = unix.Process.pid()
  if pid == 1 or procfs.is_ignoring(:tstp) { return work() }

  sockets.receive_signals([:tstp, :cont], queue => tasks.cancel_when(work, () => {
    _ = tasks.all(() => listen(queue, forever), () => answer_ctrl_z(queue, pid))
    enter(:running)  // A fatal signal may have canceled those before they read its SIGCONT.
  }))
}

fn enter(phase: Phase) {
  ThisJob.enter(phase)
  changed.wake_all()
}

// Acts on each signal, until none has come for `wait`.
fn listen(queue: SignalQueue, wait: Duration) {
  while queue.next(wait) is some(signal) {
    if signal is :cont {
      enter(:running)
    } else if ThisJob.is_in(:running) or ThisJob.is_in(:stopped) {
      enter(:signaled)
    }
  }
}

// Moves on from `signaled` and from `silent`, which both wait to hear whether the program may stop.
fn answer_ctrl_z(queue: SignalQueue, pid: Int) {
  require pid > 1

  while changed.wait_until(() => ThisJob.is_in(:signaled) or ThisJob.is_in(:silent)) {
    // This is asked both before and after the endings, since the shell may exit during them.
    if not job_control.may_stop() {
      enter(:running)
      continue
    }

    listen(queue, 0s)  // A SIGCONT that came while the endings were printed would be lost.
    if ThisJob.is_in(:signaled) { enter(:asked) }
    if not ThisJob.is_in(:silent) { continue }
    enter(:stopped)
    if ProcessControl.signal(pid, :stop) is :failed(_) {
      io.print_error("treeplay: it isn't allowed to stop itself, so it plays on")
      enter(:running)
    }
  }
}

// Whether the stage is to pause. A canceled task never is, so that Ctrl-Z can't hold up an exit.
pub fn is_asked() -> Bool { ThisJob.is_in(:asked) and not tasks.is_canceled() }

pub fn is_asked_within(time: Duration) -> Bool { changed.wait_until(time, is_asked) }

// The stage calls this once its notes have ended. If the program stops, this returns at SIGCONT.
pub fn stop_if_asked(keys: Keyboard) {
  proved require every voice: Int { after_hearing(keys.score, voice) == :silent }

  // Otherwise a Ctrl-Z just before the last notes end would be lost.
  _ = changed.wait_until(() => not ThisJob.is_in(:signaled))
  if not is_asked() { return }
  enter(:silent)
  _ = tasks.uncanceled(
    forever,
    () => changed.wait_until(() => not (ThisJob.is_in(:silent) or ThisJob.is_in(:stopped))),
  )
}
