// The pitches that an instrument can play, and where it plays the others.
import ./music { Pitch }

const octave = 12

// Both ends are included. With twelve pitches, it has room for every note in some octave.
pub type PitchRange { pub readonly low: Pitch, pub readonly high: Pitch }
  where high - low + 1 >= octave

pub const full = PitchRange { low: 0, high: 127 }

pub spec fn PitchRange.has(self, pitch: Int) -> Bool { @low <= pitch <= @high }

// Moves a pitch by the fewest whole octaves that bring it inside.
pub fn PitchRange.fit(self, pitch: Pitch) -> Pitch {
  claim @has(result) and result % 12 == pitch % 12
  claim if @has(pitch) { result == pitch }
  claim every other in @low..=@high {
    if other % 12 == pitch % 12 { (result - pitch).abs() <= (other - pitch).abs() }
  }

  if pitch < @low { return @low + (pitch - @low).floor_mod(octave) }
  if pitch > @high { return @high - (@high - pitch).floor_mod(octave) }
  pitch
}

claim every pitch: Pitch { full.fit(pitch) == pitch }

pub PitchRange is Shown {
  fn text(self) -> Text { "{@low}-{@high}" }
}

pub PitchRange is FromText {
  misfit = "must be LOW-HIGH, covering at least twelve pitches from 0 to 127, as in 48-72"

  fn read(text: Str) -> PitchRange? {
    (first, some(second)) = text.cut('-') else return none
    low = try Pitch.of(try first.parse_digits(10))
    high = try Pitch.of(try second.parse_digits(10))
    if high - low + 1 < octave { return none }
    PitchRange { low, high }
  }
}
