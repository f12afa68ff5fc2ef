// The scale and the beat that a performance keeps to.

// The cases are in order of pitch, a semitone apart.
pub type Key = c | c_sharp | d | e_flat | e | f | f_sharp | g | a_flat | a | b_flat | b

// Each scale's notes, in semitones above the key.
pub table Scale    | semitones: [u8] {
  minor_pentatonic | [0, 3, 5, 7, 10]
  major_pentatonic | [0, 2, 4, 7, 9]
  major            | [0, 2, 4, 5, 7, 9, 11]
  minor            | [0, 2, 3, 5, 7, 8, 10]
  dorian           | [0, 2, 3, 5, 7, 9, 10]
  blues            | [0, 3, 5, 6, 7, 10]
  whole_tone       | [0, 2, 4, 6, 8, 10]
}

pub type Tempo = Int where 20 <= it <= 300  // beats a minute

pub const max_voices = 16  // MIDI has this many channels.
pub type VoiceCount = Int where 1 <= it <= max_voices

// What the performers chose.
pub data Settings { tempo: Tempo, key: Key, scale: Scale, voices: VoiceCount }

pub type Pitch = Int where 0 <= it <= 127  // as in MIDI, where 60 is middle C
pub type Octave = Int where 1 <= it <= 5   // Middle C begins octave 4.

// How many of the scale's notes lie between the key's own note and this one.
pub const degree_count = 8
pub type Degree = Int where 0 <= it < degree_count

pub spec fn is_in_scale(settings: Settings, pitch: Int) -> Bool {
  any semitone in settings.scale.semitones { (Int(settings.key) + semitone) % 12 == pitch % 12 }
}

pub fn Settings.pitch(self, octave: Octave, degree: Degree) -> Pitch {
  claim is_in_scale(self, result)

  semitones = @scale.semitones
  12 * (octave + 1 + degree / semitones.size) + Int(@key) + semitones[degree % semitones.size]
}

pub proof fn an_octave_is_twelve_semitones(
  settings: Settings,
  a: Octave,
  b: Octave,
  degree: Degree,
) {
  claim settings.pitch(a, degree) - settings.pitch(b, degree) == 12 * (a - b)
}

// Time is counted in steps, which are sixteenth notes.
pub const steps_per_beat = 4
pub const steps_per_bar = 16

// This is over 300 years at the fastest tempo. It keeps times from overflowing.
pub const last_step = 200_000_000_000
pub type Step = Int where 0 <= it <= last_step

// Returns when a step is due, in milliseconds from the start.
pub fn Settings.ms_at(self, step: Step) -> Size {
  // It's less than a millisecond from the exact time, so rounding never builds up.
  claim 0 <= step * 60_000 - result * @tempo * 4 < @tempo * 4

  step * 60_000 / (@tempo * steps_per_beat)
}
