// Follows each process from one reading to the next, to give it a phrase and measure its load.
import ./ledger { Ledger }
import ./music { Settings }
import ./phrases { Phrase }
import ./readings { Identity, Reading, Tree, parent_of }
import ./versions { Version }

// Recent processor use, in thousandths of a core. More than a core counts as one.
pub const full_load = 1000
pub type Load = Int where 0 <= it <= full_load

pub type Member {
  identity: Identity,
  parent: Identity?,
  name: Text,
  twin: Size,
  pub readonly phrase: Phrase,
  pub readonly load: Load,
}

// `members` has one for each process of the latest reading, in the same order.
pub type Family {
  pub readonly members: List<Member>,
  ledger: Ledger,
  read_at_ms: Size,
  version: Version,
}

pub fn Family.new(version: Version) -> Family {
  Family { members: [], ledger: Ledger.new(), read_at_ms: 0, version }
}

// Whether a process is still the same twin, or has to be told apart from other siblings now. A new
// name usually means that it has become another program, by exec.
fn Member.keeps_place(self, name: Str, parent: Identity?, version: Version) -> Bool {
  @name == name and (@parent == parent or not versions.follows_parents(version))
}

// Whether `now` is the twin that it was before, unless it's new or has been renamed or adopted.
// Until version 3 it has the same phrase too.
spec fn Family.repeats(self, now: Member) -> Bool {
  @members.all(member => member.identity != now.identity)
    or @members.any(
      member => member.identity == now.identity
        and (member.name != now.name
          or (@version >= 3 and member.parent != now.parent)
          or (member.twin == now.twin and (@version >= 3 or member.phrase == now.phrase)))
    )
}

spec fn Member.is_of(self, processes: Tree, at: Int) -> Bool {
  0 <= at < processes.size
    and @identity == processes[at].identity()
    and @name == processes[at].name
    and @parent == if at == 0 { none } else { processes[processes[at].parent].identity() }
}

spec fn Member.varies(self, parent: Member) -> Bool {
  phrases.notes_moved(parent.phrase.melody, @phrase.melody) == 3
}

pub fn Family.update(edit self, settings: Settings, reading: Reading) {
  claim @members.size == reading.processes.size and @version == old @version

  // Every child's phrase is the one that its parent has now, with three notes moved. Until version
  // 3, only a newcomer's was.
  claim every at in 1..@members.size {
    process = reading.processes[at]
    @members[at].varies(@members[process.parent])
      or (@version < 3
        and (old @members).any(
          member => member.identity == process.identity() and member.name == process.name
        ))
  }

  // Together these say that a phrase repeats, as long as the name, the parent and its phrase do.
  claim every at, member in @members {
    member.is_of(reading.processes, at) and (old self).repeats(member)
  }

  claim if @version >= 3 {
    @members[0].phrase == phrases.theme and every at in 1..@members.size {
      (child, parent) = (@members[at], @members[reading.processes[at].parent])
      child.phrase == parent.phrase.varied(child.name, child.twin)
    }
  }

  processes = reading.processes
  now_ms = settings.ms_at(reading.step)
  unheard_ms = @ledger.update(processes, @version)
  known = Map.of(@members, member => (member.identity, member))
  var members = List<Member>(), next_twins = Map<(Size, Text), Size>()
  members.reserve(processes.size)
  if versions.keeps_twins_apart(@version) {
    for at in 1..processes.size {
      process = processes[at]
      member = known.get(process.identity()) else continue
      if not member.keeps_place(process.name, parent_of(processes, at), @version) { continue }
      edit next_twin = next_twins.get_or_insert((process.parent, process.name), 0)
      next_twin = max(next_twin, twin_after(member.twin))
    }
  }

  for at, process in processes {
    invariant members.size == at
    invariant every done, member in members { member.is_of(processes, done) and @repeats(member) }

    invariant every done in 1..at {
      child = processes[done]
      members[done].varies(members[child.parent])
        or (@version < 3
          and @members.any(
            member => member.identity == child.identity() and member.name == child.name
          ))
    }

    invariant if @version >= 3 and at > 0 {
      members[0].phrase == phrases.theme and every done in 1..at {
        child = members[done]
        child.phrase == members[processes[done].parent].phrase.varied(child.name, child.twin)
      }
    }

    parent = parent_of(processes, at)
    edit next_twin = next_twins.get_or_insert((process.parent, process.name), 0)
    var twin = if at == 0 { 0 } else { next_twin }, kept_phrase: Phrase? = none, load: Load = 0
    if known.get(process.identity()) is some(member) {
      load = member.load_after(unheard_ms[at], now_ms - @read_at_ms)
      if member.keeps_place(process.name, parent, @version) {
        twin = member.twin
        if not versions.follows_parents(@version) { kept_phrase = member.phrase }
      }
    }

    phrase = kept_phrase
      else if at == 0 {
        phrases.theme
      } else {
        members[process.parent].phrase.varied(process.name, twin)
      }

    if at > 0 { next_twin = max(next_twin, twin_after(twin)) }
    members.push(Member {
      identity: process.identity(),
      parent,
      name: process.name,
      twin,
      phrase,
      load,
    })
  }

  @members = members
  @read_at_ms = now_ms
}

fn twin_after(twin: Size) -> Size { Size.of(twin + 1) else panic("no shell has 2^56 children") }

// Linux counts processor time in lumps of 10 ms, so the load is averaged over about a beat.
fn Member.load_after(self, used_ms: Size, elapsed_ms: Int) -> Load {
  if elapsed_ms <= 0 { panic("each reading is at a later step than the last") }
  latest = i128(min(used_ms, elapsed_ms)) * full_load / elapsed_ms
  (3 * @load + Int(latest)) / 4
}
