// Finds out whether Ctrl-Z would stop an ordinary program in this one's place.
//
// Linux drops SIGTSTP for an orphaned process group, since no shell could continue it. A group is
// orphaned unless a living member has a parent in another group of the same session.
import cores
import io
import ./procfs

data Member { parent: Int, group: Int, session: Int, has_exited: Bool }

// A shell can exit at any time, so the answer doesn't keep. If /proc doesn't show, it's false.
pub fn may_stop() -> Bool {
  cores.without_blocking(() => is_group_attended()) catch failure {
    if failure is io.Error(e) {
      io.print_error("treeplay: it can't tell whether it may stop, so it plays on: {e}")
    }

    false
  }
}

fn is_group_attended() -> Bool {
  own = parse_member(io.read("/proc/self/status")) else return false

  // The shell is nearly always an ancestor, and a search of every process can take several steps.
  var ancestor = own
  while ancestor.group == own.group {
    if is_attended(ancestor) { return true }
    ancestor = read_member(ancestor.parent) else break
  }

  for name in io.list_names("/proc") {
    pid = name.parse_digits(10) else continue
    member = read_member(pid) else continue
    if member.group == own.group and is_attended(member) { return true }
  }

  false
}

fn is_attended(member: Member) -> Bool {
  if member.has_exited or is_machines_init(member.parent) { return false }
  parent = read_member(member.parent) else return false
  parent.group != member.group and parent.session == member.session
}

// Linux counts a container's first process as a parent, but not the machine's. Only outside a
// container can the kernel's threads be seen.
fn is_machines_init(pid: Int) -> Bool {
  pid == 1 and read_status(2) is some(status) and status.starts_with("Name:\tkthreadd\n")
}

// The stat file won't do, since a read of it waits for a process that's stuck in exec.
fn read_status(pid: Int) -> List<u8>? {
  procfs.unless_hidden("/proc/{pid}", () => io.read("/proc/{pid}/status"))
}

fn read_member(pid: Int) -> Member? { parse_member(try read_status(pid)) }

fn parse_member(status: [u8]) -> Member? {
  state = try value(status, "State:")
  threads = try number(status, "Threads:")
  Member {
    parent: try number(status, "PPid:"),
    group: try number(status, "NSpgid:"),
    session: try number(status, "NSsid:"),
    has_exited: (state == "Z" or state == "X") and threads <= 1,
  }
}

fn number(status: [u8], label: Str) -> Int? { (try value(status, label)).parse_digits(10) }

// An id has a value for each namespace that it's in. The first is the one that this /proc uses.
fn value(status: [u8], label: Str) -> [u8]? {
  (try status.split('\n').first_where(line => line.starts_with(label))).words().get(1)
}
