// What it means for a process to be heard through a voice. Only claims use this, to check `Band`.
import ./family { Member, full_load }
import ./keyboard { Note }
import ./readings { Tree }
import ./seating { nearest_sounding }
import ./voices { Voice, deepest_kib, octave_at }

// A reading's processes, what's known of each, and the one that leads each voice.
pub spec data Seated { processes: Tree, members: List<Member>, leaders: List<Size?> }

// Whether the process at `at` is heard through the voice of the one at `leader`.
spec fn Seated.is_heard(self, at: Int, leader: Int) -> Bool {
  0 <= at < min(@processes.size, @members.size)
    and not @processes[at].is_stopped
    and nearest_sounding(@processes, @leaders, at) == leader
}

pub spec data Totals { count: Int, load: Int, memory_kib: Int }

// Adds up those of the first `end` processes that are heard through `leader`.
pub spec fn Seated.totals(self, leader: Int, end: Int) -> Totals {
  decreases end
  claim result.memory_kib >= 0

  if end <= 0 { return Totals { count: 0, load: 0, memory_kib: 0 } }
  (earlier, at) = (@totals(leader, end - 1), end - 1)
  if not @is_heard(at, leader) { return earlier }
  Totals {
    count: earlier.count + 1,
    load: earlier.load + @members[at].load,
    memory_kib: earlier.memory_kib + @processes[at].memory_kib,
  }
}

// Whether one of those holds this end of a pipe, and not the other.
spec fn Seated.holds(self, leader: Int, end: Int, pipe: Size, to_read: Bool) -> Bool {
  decreases end

  if end <= 0 { return false }
  at = end - 1
  @holds(leader, at, pipe, to_read)
    or (@is_heard(at, leader)
      and @processes[at].reads.has(pipe) == to_read
      and @processes[at].writes.has(pipe) != to_read)
}

// Whether `voice` has the load, memory and pipes of just those processes.
pub spec fn Seated.adds_up_to(self, voice: Voice, leader: Int, end: Int) -> Bool {
  totals = @totals(leader, end)
  voice.process_count == totals.count
    and voice.load == min(totals.load, full_load)
    and voice.memory_kib == min(totals.memory_kib, deepest_kib)
    and every pipe: Size {
      voice.pipes.reads.has(pipe) == @holds(leader, end, pipe, true)
        and voice.pipes.writes.has(pipe) == @holds(leader, end, pipe, false)
    }
}

// Whether `note` is played by `leader`, in the octave for all that's heard through it.
pub spec fn Seated.gives(self, leader: Int, note: Note) -> Bool {
  0 <= leader < @processes.size
    and note.player == @processes[leader].identity()
    and note.octave == octave_at(min(@totals(leader, @processes.size).memory_kib, deepest_kib))
}
