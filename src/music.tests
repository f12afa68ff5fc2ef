fn in_key(key: Key, scale: Scale) -> Settings { Settings { tempo: 120, key, scale, voices: 8 } }

fn pitches(settings: Settings, octave: Octave) -> List<Int> {
  var all = List<Int>()
  for degree in 0..degree_count { all.push(settings.pitch(octave, degree)) }
  all
}

test "the degrees climb the scale from the key" {
  expect pitches(in_key(:c, :major), 4) == [60, 62, 64, 65, 67, 69, 71, 72]
  expect pitches(in_key(:a, :minor), 3) == [57, 59, 60, 62, 64, 65, 67, 69]
  expect pitches(in_key(:d, :dorian), 4) == [62, 64, 65, 67, 69, 71, 72, 74]
  expect pitches(in_key(:e, :blues), 2) == [40, 43, 45, 46, 47, 50, 52, 55]
  expect pitches(in_key(:c, :whole_tone), 1) == [24, 26, 28, 30, 32, 34, 36, 38]
}

test "two pentatonic scales are the piano's black keys" {
  expect pitches(in_key(:f_sharp, :major_pentatonic), 4) == [66, 68, 70, 73, 75, 78, 80, 82]
  expect pitches(in_key(:e_flat, :minor_pentatonic), 4) == [63, 66, 68, 70, 73, 75, 78, 80]
}

test "a tempo that doesn't divide a minute doesn't drift" {
  settings = Settings { ..in_key(:c, :major), tempo: 133 }
  expect settings.ms_at(1) == 112
  expect settings.ms_at(133 * 4 * 60) == 3_600_000
}
