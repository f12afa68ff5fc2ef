// Finds out whether Ctrl-Z would stop an ordinary program in this one's place.
//
// Linux drops SIGTSTP for an orphaned process group, since no shell could continue it. A group is
// orphaned unless a living member has a parent in another group of the same session.
import cores
import io
import ./proc_files { labeled_number, labeled_word }

// What a process's status file says about its place in a job.
data Status { parent: Int, group: Int, session: Int, has_exited: Bool }

// A shell can exit at any time, so the answer doesn't keep. If /proc doesn't show, it's false.
pub fn may_stop() -> Bool {
  cores.without_blocking(() => is_group_attended()) catch failure {
    if failure is io.Error(e) {
      io.print_error("treeplay: it can't tell whether it may stop, so it plays on: {e}")
    }

    false
  }
}

fn is_group_attended() -> Bool {
  own = parse_status(io.read("/proc/self/status")) else return false

  // The shell is nearly always an ancestor, and a search of every process can take several steps.
  var ancestor = own
  while ancestor.group == own.group {
    if is_attended(ancestor) { return true }
    ancestor = read_status(ancestor.parent) else break
  }

  for pid in proc_files.pids() {
    process = read_status(pid) else continue
    if process.group == own.group and is_attended(process) { return true }
  }

  false
}

fn is_attended(process: Status) -> Bool {
  if process.has_exited or is_machines_init(process.parent) { return false }
  parent = read_status(process.parent) else return false
  parent.group != process.group and parent.session == process.session
}

// Linux counts a container's first process as a parent, but not the machine's. Only outside a
// container can the kernel's threads be seen.
fn is_machines_init(pid: Int) -> Bool {
  pid == 1 and status_file(2) is some(file) and file.starts_with("Name:\tkthreadd\n")
}

// The stat file won't do, since a read of it waits for a process that's stuck in exec.
fn status_file(pid: Int) -> List<u8>? {
  proc_files.unless_hidden("/proc/{pid}", () => io.read("/proc/{pid}/status"))
}

fn read_status(pid: Int) -> Status? { parse_status(try status_file(pid)) }

// An id has a value for each namespace that it's in. The first is the one that this /proc uses.
fn parse_status(file: [u8]) -> Status? {
  state = try labeled_word(file, "State:")
  threads = try labeled_number(file, "Threads:")
  Status {
    parent: try labeled_number(file, "PPid:"),
    group: try labeled_number(file, "NSpgid:"),
    session: try labeled_number(file, "NSsid:"),
    has_exited: (state == "Z" or state == "X") and threads <= 1,
  }
}
