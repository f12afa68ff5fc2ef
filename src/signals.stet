// Turns each signal that would end the program into a request to finish, so that the notes can end.
import io
import sockets
import tasks
import unix { SignalKind }

// A fatal signal has cut a wait short. A call of `io` fails with `:canceled` instead.
pub data Interrupted {}

const not_fatal: List<SignalKind> = [:chld, :cont, :tstp, :winch]
const ignorable: List<SignalKind> = [:int, :quit, :hup, :term, :xcpu]

// Runs `work`, and cancels it at the first fatal signal. The program then ends by that signal, as
// shells expect, when main returns or 5 s later.
//
// `sockets.until_signal` won't do, since it lets a second Ctrl-C kill the program at once.
pub fn until_fatal(work: fn() -> u8) -> u8 {
  sockets.receive_signals(fatal_signals(), queue => {
    tasks.cancel_when(work, () => {
      if queue.next() is some(signal) { Signals.exit_with_signal(signal) }
    })
  })
}

// Runs `work`, and doesn't count it as a failure if a fatal signal cuts it short.
pub fn allowing_interruption<E>(work: fn() fails E | Interrupted | io.Error) {
  work() catch failure {
    match failure {
      Interrupted(_) | io.Error(io.Error { reason: :canceled, .. }) => {}
      else => fail failure
    }
  }
}

fn fatal_signals() -> List<SignalKind> {
  ignored = ignored_at_start()
  SignalKind.all.filter(
    kind => kind.can_be_received and not (not_fatal.has(kind) or ignored.has(kind))
  )
}

// A queue would catch even a signal that we were told to ignore, as Ctrl-C is after a script's `&`.
// `Signals.catch` leaves those out.
//
// It won't take SIGTSTP, so that's left to `procfs.is_ignoring`. Nor can that one serve here, since
// it depends on /proc, which an export and a fast replay don't otherwise need.
fn ignored_at_start() -> List<SignalKind> {
  :held(level, caught) = Signals.catch(ignorable, false, 0) else return []
  _ = Signals.release(level, false)
  ignorable.filter(kind => not caught.has(kind))
}
