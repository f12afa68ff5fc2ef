// Follows each process from one reading to the next, to give it a phrase and measure its load.
import ./ledger { Ledger }
import ./music { Settings }
import ./phrases { Phrase }
import ./readings { Identity, Process, Reading, Tree, parent_of }
import ./versions { Version }

// Recent processor use, in thousandths of a core. More than a core counts as one.
pub const full_load = 1000
pub type Load = Int where 0 <= it <= full_load

pub type Member {
  identity: Identity,
  parent: Identity?,
  name: Text,
  twin: Size,  // tells it apart from siblings of the same name
  pub readonly phrase: Phrase,
  pub readonly load: Load,
}

// `members` has one for each process of the latest reading, in the same order.
pub type Family {
  pub readonly members: List<Member>,
  ledger: Ledger,
  read_at_ms: Size,
  version: Version,
}

pub fn Family.new(version: Version) -> Family {
  Family { members: [], ledger: Ledger.new(), read_at_ms: 0, version }
}

// Whether `now` is the twin that it was before, unless it's new or has been renamed or adopted.
// Until version 3 it has the same phrase too. For why claims have bare version numbers, see
// versions.stet.
spec fn Family.repeats(self, now: Member) -> Bool {
  @members.all(member => member.identity != now.identity)
    or @members.any(
      member => member.identity == now.identity
        and (member.name != now.name
          or (@version >= 3 and member.parent != now.parent)
          or (member.twin == now.twin and (@version >= 3 or member.phrase == now.phrase)))
    )
}

spec fn Member.is_of(self, processes: Tree, at: Int) -> Bool {
  0 <= at < processes.size
    and @identity == processes[at].identity()
    and @name == processes[at].name
    and @parent == if at == 0 { none } else { processes[processes[at].parent].identity() }
}

spec fn Member.varies(self, parent: Member) -> Bool {
  phrases.notes_moved(parent.phrase.melody, @phrase.melody) == 3
}

pub fn Family.update(edit self, settings: Settings, reading: Reading) {
  claim @members.size == reading.processes.size and @version == old @version

  // A child is recognizably its parent's, and never the same: its phrase is the one that its parent
  // has now, with three notes moved. Until version 3, only a newcomer's was. This is about what's
  // heard and doesn't name `Phrase.varied`, so it still has to hold if that's rewritten.
  claim every at in 1..@members.size {
    process = reading.processes[at]
    @members[at].varies(@members[process.parent])
      or (@version < 3
        and (old @members).any(
          member => member.identity == process.identity() and member.name == process.name
        ))
  }

  // That would allow another variation at every reading, so these two say that a phrase repeats. A
  // process stays the same twin, and its phrase depends only on that, its name and its parent's.
  claim every at, member in @members {
    member.is_of(reading.processes, at) and (old self).repeats(member)
  }

  claim if @version >= 3 {
    @members[0].phrase == phrases.theme and every at in 1..@members.size {
      (child, parent) = (@members[at], @members[reading.processes[at].parent])
      child.phrase == parent.phrase.varied(child.name, child.twin)
    }
  }

  processes = reading.processes
  now_ms = settings.ms_at(reading.step)
  kept = @carry_over(processes)
  twins = number_twins(processes, kept, @version)
  chosen = choose_phrases(processes, kept, twins)
  unheard_ms = @ledger.update(processes, @version)
  elapsed_ms = now_ms - @read_at_ms
  @members = List.filled_by(processes.size, at => Member {
    identity: processes[at].identity(),
    parent: parent_of(processes, at),
    name: processes[at].name,
    twin: twins[at],
    phrase: chosen[at],
    load: load_after(kept[at].load, unheard_ms[at], elapsed_ms),
  })

  @read_at_ms = now_ms
}

// What a process keeps from the last reading. A newcomer has none of these.
data Kept { load: Load? = none, twin: Size? = none, phrase: Phrase? = none }

fn Family.carry_over(self, processes: Tree) -> List<Kept> {
  claim result.size == processes.size
  claim every at, kept in result {
    process = processes[at]
    (kept == Kept {} and @members.all(member => member.identity != process.identity()))
      or @members.any(
        member => member.identity == process.identity()
          and kept == member.carry_over(process.name, parent_of(processes, at), @version)
      )
  }

  places = @places()
  List.filled_by(processes.size, at => {
    place = places.get(processes[at].identity()) else return Kept {}
    member = @members[place]
    member.carry_over(processes[at].name, parent_of(processes, at), @version)
  })
}

// Where each member is in the list.
fn Family.places(self) -> Map<Identity, Size> {
  claim every member in @members { result.has(member.identity) }
  claim every identity, at in result { at < @members.size and @members[at].identity == identity }

  var places = Map<Identity, Size>()
  places.reserve(@members.size)
  for at, member in @members { places[member.identity] = at }
  places
}

// A process that has been renamed or adopted has to be told apart from other siblings now, so it
// only keeps its load. A new name usually means that it has become another program, by exec.
fn Member.carry_over(self, name: Str, parent: Identity?, version: Version) -> Kept {
  if @name != name { return Kept { load: @load } }
  if not versions.follows_parents(version) {
    return Kept { load: @load, twin: @twin, phrase: @phrase }
  }

  if @parent == parent { Kept { load: @load, twin: @twin } } else { Kept { load: @load } }
}

// Numbers the siblings that share a name. One that hasn't kept a number gets the next after theirs.
fn number_twins(processes: Tree, kept: [Kept], version: Version) -> List<Size> {
  require kept.size == processes.size
  claim result.size == processes.size
  claim every at, twin in result { kept[at].twin is none or kept[at].twin == twin }

  // The numbers that are kept are set aside first. Otherwise a process that has just taken the name
  // of a sibling later in the reading could be given that one's number, as it was in version 1.
  var next_twins = Map<(Size, Text), Size>()
  if versions.keeps_twins_apart(version) {
    for at in 1..processes.size {
      if kept[at].twin is some(twin) { _ = reserve_twin(edit next_twins, processes[at], twin) }
    }
  }

  var twins: List<Size> = [kept[0].twin else 0]  // The shell has no siblings.
  twins.reserve(processes.size - 1)
  for at in 1..processes.size {
    twins.push(reserve_twin(edit next_twins, processes[at], kept[at].twin))
  }

  twins
}

// Returns the number that a process has `kept`, or else the next for its parent and name. Any
// that's given out later will be higher.
fn reserve_twin(edit next_twins: Map<(Size, Text), Size>, process: Process, kept: Size?) -> Size {
  claim kept is none or result == kept

  edit next = next_twins.get_or_insert((process.parent, process.name), 0)
  twin = kept else next
  next = max(next, Size.of(twin + 1) else panic("no shell has 2^56 children"))
  twin
}

// The shell has the theme, and each child varies its parent's phrase, unless it has kept its own.
fn choose_phrases(processes: Tree, kept: [Kept], twins: [Size]) -> List<Phrase> {
  require kept.size == processes.size and twins.size == processes.size
  claim result.size == processes.size and result[0] == (kept[0].phrase else phrases.theme)
  claim every at in 1..result.size {
    process = processes[at]
    result[at] == (kept[at].phrase else result[process.parent].varied(process.name, twins[at]))
  }

  var chosen: List<Phrase> = [kept[0].phrase else phrases.theme]
  chosen.reserve(processes.size - 1)
  for at in 1..processes.size {
    process = processes[at]
    chosen.push(kept[at].phrase else chosen[process.parent].varied(process.name, twins[at]))
  }

  chosen
}

// Linux counts processor time in lumps of 10 ms, so the load is averaged over about a beat.
fn load_after(kept: Load?, used_ms: Size, elapsed_ms: Int) -> Load {
  earlier = kept else return 0  // A newcomer starts idle.
  if elapsed_ms <= 0 { panic("each reading is at a later step than the last") }
  latest = i128(min(used_ms, elapsed_ms)) * full_load / elapsed_ms
  (3 * earlier + Int(latest)) / 4
}
