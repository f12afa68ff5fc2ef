// How the processes behind a voice shape its sound.
import ./duets { Pipes }
import ./family { Load, Member, full_load }
import ./keyboard { Cue, Note, Velocity }
import ./music { Degree, Octave, steps_per_bar, steps_per_beat }
import ./phrases { Density, Phrase, Position, min_density }
import ./readings { Identity, Process }

// A leader, and the totals of it and the processes that are folded into it. `is_new` is true at the
// step when the leader takes the voice.
pub type Voice {
  pub readonly leader: Identity,
  name: Text,
  phrase: Phrase,
  pub readonly is_new: Bool,
  pub readonly load: Load = 0,
  pub readonly memory_kib: Size = 0,
  pub readonly process_count: Size = 0,
  pub readonly pipes: Pipes = Pipes {},
}

// The totals start empty, so `add` the leader too.
pub fn Voice.led_by(leader: Process, member: Member, is_new: Bool) -> Voice {
  Voice { leader: leader.identity(), name: leader.name, phrase: member.phrase, is_new }
}

pub fn Voice.add(edit self, process: Process, member: Member) {
  // Nothing beyond these totals would sound any different.
  @load = min(@load + member.load, full_load)
  @memory_kib = min(@memory_kib + process.memory_kib, deepest_kib)
  @process_count += 1

  // A process that holds both ends of a pipe is using it for signals or as make's job server.
  (reads, writes) = (Set.of(process.reads), Set.of(process.writes))
  @pipes.reads.add_all(reads.difference(writes))
  @pipes.writes.add_all(writes.difference(reads))
}

// The square root lets a light load be heard.
fn density_at(load: Load) -> Density { min(min_density + (load / 5).isqrt(), steps_per_bar) }

pub const deepest_kib = 1_048_576

// The register drops an octave for each eightfold growth, from 2 MiB to 1 GiB.
pub table octave_at(memory_kib: Size) -> Octave {
  0..=2047            => 5
  2048..=16_383       => 4
  16_384..=131_071    => 3
  131_072..=1_048_575 => 2
  else                => 1
}

pub proof fn more_memory_is_never_higher(less: Size, more: Size) {
  claim if less <= more { octave_at(less) >= octave_at(more) }
}

pub proof fn more_load_is_never_sparser(less: Load, more: Load) {
  claim if less <= more { density_at(less) <= density_at(more) }
}

// A voice is louder when it's busy, on a beat, and for each of up to eight folded processes.
fn Voice.velocity(self, step: Position) -> Velocity {
  accent = if step % steps_per_beat == 0 { 12 } else { 0 }
  53 + @load * 32 / full_load + accent + 3 * min(@process_count, 9)
}

pub fn Voice.solo(self, step: Position) -> Cue { @cue(step, @phrase, step) }

// An answer opens with the half bar that closes the partner's phrase, and goes on with its own.
pub fn Voice.answer(self, step: Position, partner: Voice) -> Cue {
  half = steps_per_bar / 2
  if step < half { @cue(step, partner.phrase, step + half) } else { @solo(step) }
}

// Plays, at this step of the bar, what a phrase has at `source`.
fn Voice.cue(self, step: Position, phrase: Phrase, source: Position) -> Cue {
  // A new voice sounds at once, so that a brief command is heard.
  density = if @is_new { steps_per_bar } else { density_at(@load) }
  degree = phrase.note_at(source, density) else return :hold
  :strike(Note {
    octave: octave_at(@memory_kib),
    degree,
    velocity: @velocity(step),
    player: @leader,
    name: @name,
  })
}
