import codec

test "a time takes the fewest bytes, as in the standard's examples" {
  for (gap, bytes) in [
    (0, "00"),
    (0x40, "40"),
    (0x7f, "7f"),
    (0x80, "8100"),
    (0x2000, "c000"),
    (0x3fff, "ff7f"),
    (0x4000, "818000"),
    (0x10_0000, "c08000"),
    (0x1f_ffff, "ffff7f"),
    (0x20_0000, "81808000"),
    (0x800_0000, "c0808000"),
    (0xfff_ffff, "ffffff7f"),
  ] {
    expect codec.hex(encode_gap(gap)) == bytes
  }
}

test "an empty track has its tempo, rounded down, and its end" {
  (tempo, microseconds) = each((20, "2dc6c0"), (97, "09703c"), (300, "030d40"))
  expect codec.hex(Track.new(tempo).into_file(0))
    == "4d546864000000060000000100604d54726b0000000b00ff5103{microseconds}00ff2f00"
}

fn file_with_note(start: Step, end: Step, track_end: Step) -> Text {
  on = Message { step: start, channel: 1, pitch: 60, velocity: 80 }
  var track = Track.new(120)
  track.add([on, Message { ..on, step: end, velocity: none }])
  codec.hex(track.into_file(track_end))
}

test "the limit is on each gap, and not on the whole track" {
  most = 11_184_810  // steps, which are 268,435,440 ticks
  expect file_with_note(most, 2 * most, 3 * most)
    .ends_with("ffffff70903c50" + "ffffff70803c40" + "ffffff70ff2f00")
  expect file_with_note(most + 1, most + 2, most + 2) fails TooLong.gap
  expect file_with_note(1, most + 2, most + 2) fails TooLong.gap
  expect file_with_note(0, 1, most + 2) fails TooLong.gap
}
