// The bar of music that each process repeats, and how a child varies its parent's.
//
// A change to any number here changes how old recordings sound.
import random
import ./music { Degree, degree_count, steps_per_bar }

pub type Position = Int where 0 <= it < steps_per_bar

// How many of a phrase's notes are played.
pub const min_density = 3
pub type Density = Int where min_density <= it <= steps_per_bar

// `entry` is the step of the bar at which the melody begins, as in a round.
pub type Phrase { pub readonly melody: [Degree; steps_per_bar], entry: Position }

// The shell's phrase, from which all the others descend.
pub const theme = Phrase { melody: [0, 2, 1, 2, 3, 2, 4, 3, 5, 6, 4, 3, 2, 4, 1, 2], entry: 0 }

// A melody's positions, in the order that they join in as the density rises.
const skeleton: [Position; min_density] = [0, 6, 12]
const groove: [Position; 5] = [8, 3, 14, 10, 4]
const ornaments: [Position; 8] = [2, 11, 7, 15, 1, 9, 5, 13]
const joining_order: List<Position> = skeleton[..] + groove[..] + ornaments[..]

pub spec fn notes_moved(from: [Degree], to: [Degree]) -> Int {
  if from.size == 0 or to.size == 0 { return 0 }
  notes_moved(from[1..], to[1..]) + if from[0] == to[0] { 0 } else { 1 }
}

// Returns a child's phrase, which enters later than its parent's and has three notes moved. The
// changes depend on the program's name, so that performers can learn how each program sounds.
// `twin` tells apart siblings of the same name.
pub fn Phrase.varied(self, name: Str, twin: Size) -> Phrase {
  claim notes_moved(@melody, result.melody) == 3
  claim every at in 0..16 { (result.melody[at] - @melody[at]).abs() <= 2 }

  var rng = random.stream(seed_for(name), twin), melody = @melody

  // One note of each group moves, so that even an idle child can be told from its parent.
  (first, second, third) = (skeleton[rng.below(3)], groove[rng.below(5)], ornaments[rng.below(8)])
  melody[first] = nudged(melody[first], edit rng)
  melody[second] = nudged(melody[second], edit rng)
  melody[third] = nudged(melody[third], edit rng)
  proof three_moved(@melody, melody, first, second, third)

  Phrase { melody, entry: (@entry + 2 * rng.between(1, 7)) % steps_per_bar }
}

proof fn three_moved(from: [Degree], to: [Degree], a: Int, b: Int, c: Int) {
  require from.size == to.size and a != b and b != c and a != c
  require every at in 0..from.size { (from[at] != to[at]) == (at == a or at == b or at == c) }
  claim notes_moved(from, to) == [a, b, c].count(at => 0 <= at < from.size)

  if from.size > 0 { three_moved(from[1..], to[1..], a - 1, b - 1, c - 1) }
}

// Moves a note up or down by one or two degrees, and turns back at the ends of the range.
fn nudged(degree: Degree, edit rng: random.Rng) -> Degree {
  claim 1 <= (result - degree).abs() <= 2

  distance = rng.between(1, 2)
  wanted = if rng.below(2) == 0 { degree + distance } else { degree - distance }
  if 0 <= wanted < degree_count { wanted } else { degree - (wanted - degree) }
}

// This is the FNV-1a hash, which is the same on every machine and in every release.
fn seed_for(name: Str) -> u64 {
  var hash: u64 = 0xcbf2_9ce4_8422_2325
  for byte in name.bytes { hash = (hash ^ u64(byte)) *% 0x100_0000_01b3 }
  hash
}

// Returns the note at this step of the bar, or none if it's left out at this density.
pub fn Phrase.note_at(self, step: Position, density: Density) -> Degree? {
  at = (step - @entry).floor_mod(steps_per_bar)
  if joining_order.first_items(density).has(at) { @melody[at] } else { none }
}
