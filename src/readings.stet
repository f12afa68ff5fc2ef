// What was seen of a process family at one moment. The music depends on nothing else.
import json { Json }
import ./music { Step }

// Linux reuses a pid, but not within the clock tick at which its process `started`.
pub data Identity { pid: Size, started: Size }

pub data Process {
  pid: Size,
  started: Size,
  parent: Size,  // the parent's position in the reading, or 0 for the shell itself
  name: Text,
  cpu_ms: Size,         // all the processor time that it has used
  waited_ms: Size = 0,  // that of the children it has waited for, with their own `waited_ms`
  memory_kib: Size,
  is_stopped: Bool = false,
  reads: List<Size> = [],  // the inode numbers of the pipes that it has open
  writes: List<Size> = [],
  zombies: List<Identity> = [],  // children that have exited, whose time is yet to be waited for
}

pub fn Process.identity(self) -> Identity { Identity { pid: @pid, started: @started } }

// The shell comes first, then its children from the oldest, then theirs, and so on. So cousins are
// in their parents' order, whatever their own ages.
pub type Tree = List<Process>
  where it.size > 0 and every at in 1..it.size { it[at].parent < at },
    "must have the shell first, and each parent before its children"

// Returns none for the shell.
pub fn parent_of(processes: Tree, at: Size) -> Identity? {
  require at < processes.size

  if at == 0 { none } else { processes[processes[at].parent].identity() }
}

// There's always a step after a reading's, at which its notes can end.
pub type ReadingStep = Step where it < music.last_step

// If it `follows_pause`, Ctrl-Z ended every note at the step after the reading before.
pub data Reading { step: ReadingStep, follows_pause: Bool = false, processes: Tree }
pub Reading is Json { is_saved = true }
