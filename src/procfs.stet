// Reads a shell's family from /proc. Any process may vanish between two reads.
import error
import exec { Exec }
import io
import unix { Machine, SignalKind }
import ./proc_files { labeled_number, unless_hidden }
import ./readings { Identity, Process, Tree }

pub data NoSuchProcess { pid: Int }

// The program leaves itself out, by `own_pid`, since it's often started from the shell that it
// samples. `pipe_mount` is the id of the kernel's file system for pipes.
pub type Sampler { shell: Identity, own_pid: Int, page_kib: u32, pipe_mount: Int? }

pub fn Sampler.new(shell_pid: Int) -> Sampler {
  :ok(memory) = Machine.memory() else fail error.other("can't find the size of a memory page")
  page_kib = u32.of(memory.page / 1024) else panic("a page is far smaller than 4 TiB")
  shell = all_processes(page_kib)
      .first_where(each => each.process.pid == shell_pid and not each.is_zombie)
    else fail NoSuchProcess { pid: shell_pid }
  own_pid = unix.Process.pid()
  Sampler {
    shell: shell.process.identity(),
    own_pid,
    page_kib,
    pipe_mount: find_pipe_mount(own_pid),
  }
}

pub fn Sampler.sees_pipes(self) -> Bool { @pipe_mount is not none }

// Returns the shell and its descendants, or none once the shell has exited.
pub fn Sampler.sample(self) -> Tree? {
  var found = all_processes(@page_kib)
  at = try found.find_where(each => each.process.identity() == @shell and not each.is_zombie)
  shell = found.swap_remove(at)
  found.retain(each => each.process.pid != @own_pid)
  found.sort_by(each => (each.process.started, each.process.pid))
  @family_of(shell, found)
}

// Once a process's main thread has ended, only its other threads show its memory, state and files.
fn Sampler.in_full(self, found: Found) -> Process {
  folder: Path = "/proc/{found.process.pid}"
  if found.has_thread_ended {
    for id in unless_hidden(folder, () => io.list_names("{folder}/task")) else [] {
      task: Path = "{folder}/task/{id}"
      thread = read_stat(task, @page_kib) else continue
      if thread.has_thread_ended { continue }
      (memory_kib, is_stopped) = (thread.process.memory_kib, thread.process.is_stopped)
      return @with_pipes(task, Process { ..found.process, memory_kib, is_stopped })
    }
  }

  @with_pipes(folder, found.process)
}

fn Sampler.with_pipes(self, folder: Path, take process: Process) -> Process {
  pipes = descriptors(folder).filter(each => each.mount == @pipe_mount)
  Process { ..process, reads: inodes(pipes, :read), writes: inodes(pipes, :write) }
}

fn inodes(open: [Descriptor], access: Access) -> List<Size> {
  var numbers = open.filter(each => each.access == access).map(each => each.inode).sorted()
  numbers.dedup()
  numbers
}

// A process as one of its threads shows it, before its place in the family is known.
data Found {
  parent_pid: Size,
  process: Process,
  has_thread_ended: Bool = false,
  is_zombie: Bool = false,
}

fn Sampler.family_of(self, shell: Found, others: [Found]) -> Tree {
  var children = others.group_by(each => each.parent_pid)
  var family: List<Process> = [@in_full(shell)], parent: Size = 0
  while parent < family.size {
    for child in children.swap_remove(family[parent].pid) else [] {
      has_time = child.process.cpu_ms + child.process.waited_ms > 0
      if has_time and may_be_counted_twice(child) { continue }
      if not child.is_zombie {
        family.push(Process { ..@in_full(child), parent })
      } else if has_time {
        family[parent].zombies.push(child.process.identity())
      }
    }

    parent += 1
  }

  family
}

// /proc is read in order of name. If a child came before its parent and has gone since, its time
// may already be in the parent's `waited_ms`.
fn may_be_counted_twice(child: Found) -> Bool {
  "{child.process.pid}" < "{child.parent_pid}" and not io.exists("/proc/{child.process.pid}")
}

fn all_processes(page_kib: u32) -> List<Found> {
  var found = List<Found>()
  for pid in proc_files.pids() {
    if read_stat("/proc/{pid}", page_kib) is some(process) { found.push(process) }
  }

  found
}

fn read_stat(folder: Path, page_kib: u32) -> Found? {
  parse_stat(try unless_hidden(folder, () => io.read("{folder}/stat")), page_kib)
}

const ms_per_tick = 10  // Linux's USER_HZ is 100, however the kernel is configured.

// The parts of /proc/PID/stat. `rest` has the fields after the name.
data Stat { pid: [u8], name: [u8], rest: List<[u8]> }

// The name is in parentheses, and may itself have parentheses, spaces and newlines.
fn split_stat(line: [u8]) -> Stat {
  (head, some(tail)) = line.cut_last(')') else fail bad_stat()
  (pid, some(name)) = head.cut('(') else fail bad_stat()
  Stat { pid: pid.trim(), name, rest: tail.words().list() }
}

// Fields are numbered as in proc(5), where the first after the name is 3.
fn Stat.field(self, number: u8) -> Size {
  digits = @rest.get(Int(number) - 3) else fail bad_stat()
  size(digits.parse_digits(10))
}

fn size(number: Int?) -> Size { Size.of(number else fail bad_stat()) else fail bad_stat() }
fn bad_stat() -> error.Error { error.other("a process's stat file isn't in Linux's format") }

// Returns none for a process that's being removed.
fn parse_stat(line: [u8], page_kib: u32) -> Found? {
  parts = split_stat(line)
  state = parts.rest.first() else fail bad_stat()
  if state == "X" { return none }

  Found {
    parent_pid: parts.field(4),
    process: Process {
      pid: size(parts.pid.parse_digits(10)),
      started: parts.field(22),
      parent: 0,
      name: parts.name.utf8_lossy(),
      cpu_ms: size((parts.field(14) + parts.field(15)) * ms_per_tick),
      waited_ms: size((parts.field(16) + parts.field(17)) * ms_per_tick),
      memory_kib: size(parts.field(24).checked_mul(page_kib)),
      is_stopped: state == "T",
    },
    has_thread_ended: state == "Z",

    // A process whose main thread has ended looks like a zombie while its other threads run on.
    is_zombie: state == "Z" and parts.field(20) <= 1,
  }
}

// Whether this program ignores a signal, as it may have been told to when it started. It's for
// SIGTSTP, which `signals.ignored_at_start` can't ask about.
pub fn is_ignoring(signal: SignalKind) -> Bool {
  require signal.number <= 31

  line = unless_hidden("/proc/self", () => io.read("/proc/self/stat")) else return false

  // Field 33 is "sigignore". It has a bit for each of signals 1 to 31, from the lowest.
  ignored = split_stat(line).field(33)
  ((ignored >> (signal.number - 1)) & 1) == 1
}

type Access = read | write | other
data Descriptor { mount: Int, inode: Size, access: Access }

// The links in /proc/PID/fd lead out of /proc, where this program may not look. So it reads fdinfo,
// and knows a pipe by the file system that it's on.
fn descriptors(folder: Path) -> List<Descriptor> {
  var open = List<Descriptor>()
  for name in unless_hidden(folder, () => io.list_names("{folder}/fdinfo")) else [] {
    info = unless_hidden(folder, () => io.read("{folder}/fdinfo/{name}")) else continue
    if parse_fdinfo(info) is some(descriptor) { open.push(descriptor) }
  }

  open
}

// Returns none before Linux 5.14, whose fdinfo has no inode number.
fn parse_fdinfo(info: [u8]) -> Descriptor? {
  access: Access = match (try labeled_number(info, "flags:", 8)) % 4 {
    0 => :read
    1 => :write
    else => :other
  }

  inode = try Size.of(try labeled_number(info, "ino:"))
  Descriptor { mount: try labeled_number(info, "mnt_id:"), inode, access }
}

// No table of mounts lists the file system for pipes, so this makes a pipe and sees where it is.
fn find_pipe_mount(own_pid: Int) -> Int? {
  folder: Path = "/proc/{own_pid}"
  before = descriptors(folder)
  :ok(_reader, _writer) = Exec.pipe() else fail error.other("can't make a pipe")
  descriptors(folder).first_where(each => each.access is :write and not before.has(each))?.mount
}
