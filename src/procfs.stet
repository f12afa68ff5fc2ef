// Reads a shell's family from /proc. Any process may vanish between two reads.
import error
import io
import unix { Machine }
import ./readings { Identity, Process, Tree }

pub data NoSuchProcess { pid: Int }

// The program leaves itself out, by `own_pid`, since it's often started from the shell that it
// samples.
pub type Sampler { shell: Identity, own_pid: Int, page_kib: u32 }

pub fn Sampler.new(shell_pid: Int) -> Sampler {
  :ok(memory) = Machine.memory() else fail error.other("can't find the size of a memory page")
  page_kib = u32.of(memory.page / 1024) else panic("a page is far smaller than 4 TiB")
  shell = living_processes(page_kib).first_where(each => each.process.pid == shell_pid)
    else fail NoSuchProcess { pid: shell_pid }
  Sampler { shell: shell.process.identity(), own_pid: unix.Process.pid(), page_kib }
}

// Returns the shell and its descendants, or none once the shell has exited.
pub fn Sampler.sample(self) -> Tree? {
  var found = living_processes(@page_kib)
  at = try found.find_where(each => each.process.identity() == @shell)
  shell = found.swap_remove(at)
  found.retain(each => each.process.pid != @own_pid)
  family_of(shell.process, found)
}

// A process before its place in the family is known.
data Found { parent_pid: Size, process: Process }

fn family_of(shell: Process, take others: List<Found>) -> Tree {
  others.sort_by(each => (each.process.started, each.process.pid))
  var children = others.group_by(each => each.parent_pid)
  var family: List<Process> = [shell], parent: Size = 0
  while parent < family.size {
    for child in children.swap_remove(family[parent].pid) else [] {
      family.push(Process { ..child.process, parent })
    }

    parent += 1
  }

  family
}

fn living_processes(page_kib: u32) -> List<Found> {
  var found = List<Found>()
  for name in io.list_names("/proc") {
    pid = name.parse_digits(10) else continue
    stat = unless_hidden(pid, () => io.read("/proc/{pid}/stat")) else continue
    if parse_stat(stat, page_kib) is some(living) { found.push(living) }
  }

  found
}

// Returns none if what's being read has vanished, or belongs to a user who keeps it private.
fn unless_hidden<T: Owned>(pid: Int, look: fn() -> T fails io.Error) -> T? {
  look() catch e {
    // Linux fails with ESRCH, which arrives as :other, if the process exits during the read.
    if e.reason is :missing | :denied or (e.reason is :other and not io.exists("/proc/{pid}")) {
      return none
    }

    fail e
  }
}

const ms_per_tick = 10  // Linux's USER_HZ is 100, however the kernel is configured.

// Parses /proc/PID/stat, and returns none for a process that has exited.
fn parse_stat(stat: [u8], page_kib: u32) -> Found? {
  // The name is in parentheses, and may itself have parentheses, spaces and newlines.
  (head, some(tail)) = stat.cut_last(')') else fail bad_stat()
  (pid, some(name)) = head.cut('(') else fail bad_stat()
  fields = tail.words().list()
  state = fields.first() else fail bad_stat()

  // A process whose main thread has ended looks like a zombie while its other threads run on.
  if state == "X" or (state == "Z" and field(fields, 20) <= 1) { return none }

  Found {
    parent_pid: field(fields, 4),
    process: Process {
      pid: size(pid.trim().parse_digits(10)),
      started: field(fields, 22),
      parent: 0,
      name: name.utf8_lossy(),
      cpu_ms: size((field(fields, 14) + field(fields, 15)) * ms_per_tick),
      memory_kib: size(field(fields, 24).checked_mul(page_kib)),
      is_stopped: state == "T",
    },
  }
}

// Fields are numbered as in proc(5), where the first after the name is 3.
fn field(fields: [[u8]], number: u8) -> Size {
  digits = fields.get(Int(number) - 3) else fail bad_stat()
  size(digits.parse_digits(10))
}

fn size(number: Int?) -> Size { Size.of(number else fail bad_stat()) else fail bad_stat() }
fn bad_stat() -> error.Error { error.other("a process's stat file isn't in Linux's format") }
