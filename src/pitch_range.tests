fn fitted(text: Str, pitches: [Pitch]) -> List<Pitch>? {
  range = try PitchRange.read(text)
  pitches.map(pitch => range.fit(pitch))
}

test "a pitch moves by the fewest octaves that bring it inside" {
  expect fitted("48-72", [82, 35, 72]) == [70, 59, 72]
  expect fitted("48-72", [36, 47, 48, 60, 73, 84]) == [48, 59, 48, 60, 61, 72]
  expect fitted("0-11", [0, 11, 12, 127]) == [0, 11, 0, 7]
  expect fitted("116-127", [0, 115, 116, 127]) == [120, 127, 116, 127]
}

test "a range has at least twelve pitches, each from 0 to 127" {
  for low in 0..=130 {
    for high in 0..=130 {
      ends = PitchRange.read("{low}-{high}").map(range => (Int(range.low), Int(range.high)))
      expect ends == if low + 11 <= high <= 127 { (low, high) } else { none }
    }
  }
}

test "a range is written in digits, with one hyphen between them" {
  expect PitchRange.read("048-072") == PitchRange { low: 48, high: 72 }
  for bad in ["", "-", "48", "48-", "-72", "48--72", "-1-72", "48-72-", "48-72-96", "48,72"] {
    expect PitchRange.read(bad) is none
  }

  for bad in ["+48-72", "48-+72", "48 - 72", " 48-72", "48–72", "4_8-72", "48.0-72", "c3-c5"] {
    expect PitchRange.read(bad) is none
  }

  expect PitchRange.read("0-18446744073709551688") is none
}
