// Follows each process from one reading to the next, to keep its phrase and measure its load.
import ./music { Settings }
import ./phrases { Phrase }
import ./readings { Identity, Process, Reading }
import ./versions { Version }

// Recent processor use, in thousandths of a core. More than a core counts as one.
pub const full_load = 1000
pub type Load = Int where 0 <= it <= full_load

pub type Member {
  identity: Identity,
  name: Text,
  twin: Size,
  cpu_ms: Size,
  pub readonly phrase: Phrase,
  pub readonly load: Load,
}

// `members` has one for each process of the latest reading, in the same order.
pub type Family { pub readonly members: List<Member>, read_at_ms: Size, version: Version }

pub fn Family.new(version: Version) -> Family { Family { members: [], read_at_ms: 0, version } }

// Whether `phrase` is the one that the process had before, unless it's new or has been renamed.
spec fn is_repeated(earlier: [Member], process: Process, phrase: Phrase) -> Bool {
  earlier.all(member => member.identity != process.identity())
    or earlier.any(
      member => member.identity == process.identity()
        and (member.name != process.name or member.phrase == phrase)
    )
}

pub fn Family.update(edit self, settings: Settings, reading: Reading) {
  claim @members.size == reading.processes.size

  // Every child's phrase is the one that its parent has now, with three notes moved.
  claim if @version == versions.latest {
    every at in 1..@members.size {
      parent = @members[reading.processes[at].parent]
      phrases.notes_moved(parent.phrase.melody, @members[at].phrase.melody) == 3
    }
  }

  // A newcomer's phrase is its parent's, with three notes moved.
  claim every at in 1..@members.size {
    process = reading.processes[at]
    (old @members).any(
      member => member.identity == process.identity() and member.name == process.name
    )
      or phrases.notes_moved(@members[process.parent].phrase.melody, @members[at].phrase.melody)
        == 3
  }

  // A process that was there before, with the same name, repeats the phrase that it had.
  claim every at, process in reading.processes {
    is_repeated(old @members, process, @members[at].phrase)
  }

  now_ms = settings.ms_at(reading.step)
  known = Map.of(@members, member => (member.identity, member))
  var members = List<Member>(), next_twins = Map<(Size, Text), Size>()
  if versions.keeps_twins_apart(@version) {
    for process in reading.processes[1..] {
      member = known.get(process.identity()) else continue
      if member.name != process.name { continue }
      edit next_twin = next_twins.get_or_insert((process.parent, process.name), 0)
      next_twin = max(next_twin, twin_after(member.twin))
    }
  }

  for at, process in reading.processes {
    invariant members.size == at
    invariant every done in 0..at {
      is_repeated(@members, reading.processes[done], members[done].phrase)
    }

    invariant every done in 1..at {
      child = reading.processes[done]
      @members.any(member => member.identity == child.identity() and member.name == child.name)
        or phrases.notes_moved(members[child.parent].phrase.melody, members[done].phrase.melody)
          == 3
    }

    earlier = known.get(process.identity())
    edit next_twin = next_twins.get_or_insert((process.parent, process.name), 0)

    // A new name usually means that the process has become another program, by exec.
    (twin, phrase) = if earlier is some(member) and member.name == process.name {
      (member.twin, member.phrase)
    } else if at == 0 {
      (0, phrases.theme)
    } else {
      (next_twin, members[process.parent].phrase.varied(process.name, next_twin))
    }

    if at > 0 { next_twin = max(next_twin, twin_after(twin)) }
    load = if earlier is some(member) {
      member.load_after(process, now_ms - @read_at_ms)
    } else {
      0
    }

    members.push(Member {
      identity: process.identity(),
      name: process.name,
      twin,
      cpu_ms: process.cpu_ms,
      phrase,
      load,
    })
  }

  self = Family { members, read_at_ms: now_ms, version: @version }
}

fn twin_after(twin: Size) -> Size { Size.of(twin + 1) else panic("no shell has 2^56 children") }

// Linux counts processor time in lumps of 10 ms, so the load is averaged over about a beat.
fn Member.load_after(self, now: Process, elapsed_ms: Int) -> Load {
  if elapsed_ms <= 0 { panic("each reading is at a later step than the last") }
  used_ms = (now.cpu_ms - @cpu_ms).clamp(0, elapsed_ms)
  latest = i128(used_ms) * full_load / elapsed_ms
  (3 * @load + Int(latest)) / 4
}
