// Takes samples on a thread of their own. A read in /proc waits for a process that's stuck in exec,
// and a signal still has to end the notes.
//
// `cores.without_blocking` won't do, since it makes a sample cost nine times the processor time.
import cores
import error
import io
import tasks
import ./procfs { Sampler }
import ./readings { Tree }
import ./signals

type Outcome = taken(Tree?) | unreadable(io.Error) | malformed(error.Error)

// Holds a sample on its way from one thread to the other.
type Slot { outcome: Outcome? = none }

fn Slot.fill(edit self, take outcome: Outcome) { @outcome = outcome }
fn Slot.empty(edit self) -> Outcome? { @outcome.take() }

locked port Latest = Slot { fill, empty }
default Latest = Slot {}
const filled = tasks.Notify.new()

locked port Threads = cores.Crew<Sampler>
default Threads = cores.Crew<Sampler>.new()

// Runs `body`, which may take samples. This doesn't return while one is still stuck.
pub fn with_thread<E: Copy>(body: concurrent fn() fails E) {
  cores.with_threads(Threads, body, sampler => report(sampler))
}

// Returns the shell and its descendants, or none once the shell has exited.
pub fn sample(sampler: Sampler) -> Tree? {
  // The performers' own processes may have used up all the threads that they're allowed.
  if not Threads.start(sampler) { return sampler.sample() }
  :ok(outcome) = filled.wait_for_item(() => Latest.empty()) else fail signals.Interrupted {}
  match outcome {
    :taken(processes) => processes
    :unreadable(e) => fail e
    :malformed(e) => fail e
  }
}

fn report(sampler: Sampler) {
  outcome = Outcome.taken(sampler.sample()) catch failure {
    match failure {
      io.Error(e) => :unreadable(e)
      error.Error(e) => :malformed(e)
    }
  }

  Latest.fill(outcome)
  filled.wake_all()
}
