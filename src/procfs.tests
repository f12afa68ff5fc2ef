import system { FakeDisk }
import ./family { Family }
import ./lookout
import ./music { Settings }
import ./readings { Reading }
import ./samples { c_major, stat, with_times }
import ./versions

with Fs, Disk, FileInfo, FileControl = FakeDisk.new()

const sampler = Sampler {
  shell: Identity { pid: 10, started: 1 },
  own_pid: 99,
  page_kib: 4,
  pipe_mount: 20,
}

fn spawn(pid: Int, name: Str, parent: Int, state: Str = "S", started: Int = 1) {
  io.make_folders("/proc/{pid}")
  io.save("/proc/{pid}/stat", stat(pid, name, parent, state, started))
}

// Each process's name, and its parent's position.
fn sampled() -> Text {
  tree = sampler.sample() else return "gone"
  tree.map(process => "{process.name}:{process.parent}").join(" ")
}

test "a stat line is read whatever the name holds" {
  name = each("cat", "a) R 1 (b", "two\nlines", "")
  expect parse_stat(stat(12, name, 10, "T", started: 777), 16) == Found {
    parent_pid: 10,
    process: Process {
      pid: 12,
      started: 777,
      parent: 0,
      name,
      cpu_ms: 50,
      waited_ms: 1500,
      memory_kib: 3200,
      is_stopped: true,
    },
  }

  expect parse_stat("12 (cat) S 10", 4) fails error.Error { .. }
}

test "a signal is ignored if its bit is set in field 33" {
  expect not is_ignoring(:tstp)
  io.make_folders("/proc/self")
  for (mask, expected) in [(1 << 19, true), ((1 << 31) - 1 - (1 << 19), false)] {
    io.save("/proc/self/stat", stat(99, "a) (b", 10).trim() + " 0 0 0 0 0 0 0 {mask} 0\n")
    expect is_ignoring(:tstp) == expected
  }
}

test "a zombie has exited, unless it has other threads" {
  spawn(10, "sh", 1)
  spawn(12, "cat", 10, "Z")
  expect sampled() == "sh:0"
  io.save("/proc/12/stat", stat(12, "cat", 10, "Z").replace(" 20 0 1 ", " 20 0 2 "))
  expect sampled() == "sh:0 cat:0"
}

test "the family is listed by generation and age, without strangers or the sampler" {
  spawn(1, "init", 0)
  spawn(10, "sh", 1)
  spawn(11, "stranger", 1)
  spawn(20, "make", 10, started: 5)
  spawn(3, "vim", 10, started: 7)
  spawn(2, "cc", 20, started: 6)
  spawn(99, "treeplay", 10)
  expect sampled() == "sh:0 make:0 vim:0 cc:1"
}

test "given its own pid, the sampler is the shell" {
  spawn(10, "treeplay", 1)
  spawn(20, "sleep", 10)
  expect Sampler { ..sampler, own_pid: 10 }.sample()?.map(each => each.pid) == [10, 20]
}

test "a process that vanishes or is hidden is left out, but another failure is reported" {
  spawn(10, "sh", 1)
  io.make_folders("/proc/20")
  spawn(21, "private", 10)
  Fs.denied = ["/proc/21/stat"]
  expect sampled() == "sh:0"
  Fs.read.answer_next(:failed(:too_many))
  expect sampled() fails io.Error { reason: :too_many, .. }
}

test "the shell is gone once it's a zombie, or its pid has been reused" {
  spawn(10, "sh", 1, "Z")
  expect sampled() == "gone"
  spawn(10, "sh", 1, started: 2)
  expect sampled() == "gone"
}

// Outside `lookout.with_thread`, every thread is refused.
test "a sample is taken even if there's no thread for it, until the shell exits" {
  spawn(10, "sh", 1)
  for pid in 20..50 { spawn(pid, "sleep", 10) }
  expect lookout.sample(sampler)?.size == 31 and lookout.sample(sampler) == sampler.sample()
  io.remove_tree("/proc/10")
  expect lookout.sample(sampler) is none
}

fn open_descriptor(number: Int, flags: Str, mount: Int, inode: Int) {
  io.make_folders("/proc/10/fdinfo")
  io.save("/proc/10/fdinfo/{number}", "pos:\t0\nflags:\t{flags}\nmnt_id:\t{mount}\nino:\t{inode}\n")
}

test "pipes are told from files, and their ends from each other" {
  spawn(10, "sh", 1)
  open_descriptor(0, "00", 20, 500)
  open_descriptor(1, "01", 20, 501)
  open_descriptor(2, "01", 20, 501)
  open_descriptor(3, "0100001", 32, 502)
  open_descriptor(63, "02004000", 20, 503)
  expect sampler.sample()?.map(process => (process.reads, process.writes)) == [([500, 503], [501])]
}

// What all of a process's threads have in common.
data Program { pages: u32, is_stopped: Bool, pipes: List<(u16, Bool)> }

// Writes what Linux shows for one of three threads. One that has ended has no memory or files.
fn show_thread(folder: Path, id: Int, name: Str, parent: Int, running: Program?) {
  state = if running is some(program) {
    if program.is_stopped { "T" } else { "S" }
  } else {
    "Z"
  }

  line = stat(id, name, parent, state).replace(" 20 0 1 ", " 20 0 3 ")
  io.remove_tree("{folder}/fdinfo")
  io.make_folders("{folder}/fdinfo")
  io.save("{folder}/stat", line.replace(" 200 ", " {running?.pages else 0} "))
  for number, (inode, to_write) in running?.pipes else [] {
    flags = if to_write { "01" } else { "00" }
    io.save("{folder}/fdinfo/{number}", "flags:\t{flags}\nmnt_id:\t20\nino:\t{inode}\n")
  }
}

test "a process is sampled the same, whichever of its threads are left" (program: Program) {
  (pid, parent) = each((10, 1), (30, 10))
  spawn(10, "sh", 1)
  show_thread("/proc/{pid}", pid, "db", parent, program)
  whole = sampler.sample()

  survivor = each(7, 42)
  show_thread("/proc/{pid}", pid, "db", parent, none)
  for id in [pid, 7, 42] {
    show_thread(
      "/proc/{pid}/task/{id}",
      id,
      "worker",
      parent,
      if id == survivor { program } else { none },
    )
  }

  expect whole?.last()?.pid == pid and sampler.sample() == whole
}

// A process in a model that knows of every tick whether it has been heard. `own` and `waited` are
// what Linux shows. `fresh` came since the last reading, and `missed` before it was first seen.
data Worker {
  pid: Int,
  parent: Int,
  is_zombie: Bool = false,
  was_seen: Bool = false,
  own: Size = 0,
  waited: Size = 0,
  fresh: Size = 0,
  missed: Size = 0,
  heard_ms: Size = 0,
}

type Ticks = Int where 1 <= it <= 5

// With `vanish`, a process exits if it hasn't yet, and its parent waits for it.
type Deed = fork | work(Ticks) | exit | vanish

fn act(edit workers: List<Worker>, at: Size, deed: Deed, free_pid: Int) {
  worker = copy workers[at]

  // What's heard of an orphan is one of README.md's limits, and has a test of its own.
  may_exit = at > 0 and workers.all(other => other.parent != worker.pid)
  match deed {
    :fork => if not worker.is_zombie { workers.push(Worker { pid: free_pid, parent: worker.pid }) }
    :work(ticks) => if not worker.is_zombie {
      workers[at].own += ticks
      workers[at].fresh += ticks
    }
    :exit => if may_exit { workers[at].is_zombie = true }
    :vanish => if may_exit {
      workers.remove(at)
      io.remove_tree("/proc/{worker.pid}")
      edit parent = workers.first_where(other => other.pid == worker.parent) else panic("an orphan")
      parent.waited += worker.own + worker.waited
      parent.fresh += worker.missed + worker.fresh
    }
  }
}

fn Worker.show(edit self) {
  line = stat(@pid, "sh", @parent, if @is_zombie { "Z" } else { "R" })
  io.make_folders("/proc/{@pid}")
  io.save("/proc/{@pid}/stat", with_times(line, @own, @waited))
  if @is_zombie { return }
  if @was_seen { @heard_ms += 10 * @fresh } else { @missed = @fresh }
  @fresh = 0
  @was_seen = true
}

test "each tick is heard once, by its process or by the one that waited for it" (
  moments: [[(u8, Deed); 6]; 10],
) {
  set_time_limit(120s)
  settings = Settings { ..c_major, tempo: 20 }  // Steps are long, so that few fill a core.
  var workers: List<Worker> = [Worker { pid: 10, parent: 1 }], free_pid = 995
  var family = Family.new(versions.latest), expected = Family.new(versions.latest)
  for step, deeds in moments {
    for (choice, deed) in deeds {
      act(edit workers, Int(choice) % workers.size, deed, free_pid)
      free_pid += 1
    }

    for edit worker in workers { worker.show() }
    processes = sampler.sample() else panic("the shell has gone")
    family.update(settings, Reading { step, processes })

    // It should sound as if each process had itself used all that's heard through it.
    as_heard = processes.map(seen => Process {
      ..samples.process(seen.pid, seen.name, seen.parent),
      cpu_ms: workers.first_where(worker => worker.pid == seen.pid)?.heard_ms
        else panic("a stranger"),
    })

    expected.update(settings, Reading { step, processes: as_heard })
    expect family.members.map(member => member.load) == expected.members.map(member => member.load)
  }
}
