// Processes and readings for tests.
import ./music { Settings }
import ./readings { Process, Reading, ReadingStep }

pub const c_major = Settings { tempo: 120, key: :c, scale: :major, voices: 4 }

// An idle, small process, whose parent is at that position in the reading.
pub fn process(pid: Size, name: Str, parent: Size = 0) -> Process {
  Process { pid, started: 1, parent, name, cpu_ms: 0, memory_kib: 1000 }
}

// A reading of a shell with these descendants.
pub fn reading(step: ReadingStep, descendants: [Process]) -> Reading {
  var processes: List<Process> = [process(1, "sh")]
  processes.extend(descendants)
  Reading { step, processes }
}

pub type Few = Size where it < 6

// A process for a test to generate. There are few pids, names and pipes, so that they meet again
// from one reading to the next.
pub data Sighting {
  pid: Few,
  parent: Few,
  name: Few,
  cpu_ms: Size,
  waited_ms: Size,
  zombie: Few,
  memory_kib: Size,
  is_stopped: Bool,
  input: Few,
  output: Few,
}

// Makes a shell's descendants, with at most that many different pids and names.
pub fn descendants_of(sightings: [Sighting], pids: Int = 6, names: Int = 6) -> List<Process> {
  var descendants = List<Process>()
  for seen in sightings {
    pid = seen.pid % pids + 2
    if descendants.any(other => other.pid == pid) { continue }
    name = ["sh", "yes", "cc", "ls", "make", "tee"][seen.name % names]
    descendants.push(Process {
      ..process(pid, name, parent: seen.parent % (descendants.size + 1)),
      cpu_ms: seen.cpu_ms,
      waited_ms: seen.waited_ms,
      zombies: [process(seen.zombie + 2, "").identity()],
      memory_kib: seen.memory_kib,
      is_stopped: seen.is_stopped,
      reads: [seen.input],
      writes: [seen.output],
    })
  }

  descendants
}

// What Linux has in /proc/PID/stat, for a process with 5 ticks of processor time and 200 pages.
pub fn stat(pid: Int, name: Str, parent: Int, state: Str = "S", started: Int = 1) -> Text {
  "{pid} ({name}) {state} {parent} 1 1 0 -1 4194304 102 0 0 0 3 2 70 80 20 0 1 0 {started} 3133440 200 0\n"
}

// Sets the ticks that a process has used, and those of the children that it has waited for.
pub fn with_times(stat_line: Str, own: Int, waited: Int) -> Text {
  stat_line.replace(" 3 2 70 80 ", " {own - own / 3} {own / 3} {waited - waited / 3} {waited / 3} ")
}

// The lines of /proc/PID/status that matter to job control.
pub fn status(
  parent: Int,
  group: Int,
  session: Int,
  state: Str = "S (sleeping)",
  threads: Int = 1,
) -> Text {
  "Name:\tsh\nState:\t{state}\nPPid:\t{parent}\n"
    + "NSpgid:\t{group}\t0\nNSsid:\t{session}\t0\nThreads:\t{threads}\n"
}
