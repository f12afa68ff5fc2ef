// A slow, plain account of MIDI output, for tests. It works from a text score, and shares no code
// with the program.
import codec

data Line { ms: Int, voice: Int, channel: Int, pitch: Int, velocity: Int? }

fn Line.key(self) -> (Int, Int) { (@channel, @pitch) }

fn number(word: Str) -> Int { word.to_int() else panic("it isn't a number") }

fn move_inside(pitch: Int, range: Str) -> Int {
  ends = range.split('-').map(number)
  var moved = pitch
  while moved < ends[0] { moved += 12 }
  while moved > ends[1] { moved -= 12 }
  moved
}

fn parse(line: Str, channels: [Int], range: Str) -> Line {
  words = line.words().list()
  voice = number(words[2])
  Line {
    ms: number(words[0]),
    voice,
    channel: channels[(voice - 1) % channels.size],
    pitch: move_inside(number(words[3]), range),
    velocity: if words[1] == "on" { number(words[4]) } else { none },
  }
}

// A key is held if more notes have started on it than have ended.
fn is_held(lines: [Line], key: (Int, Int)) -> Bool {
  lines.count(line => line.key() == key and line.velocity is not none)
    > lines.count(line => line.key() == key and line.velocity is none)
}

// Returns what `--output hex` should print in place of a score.
pub fn as_hex(score: Str, channel_list: Str, range: Str = "0-127") -> Text {
  channels = channel_list.split(',').map(number)
  lines = score.lines().map(line => parse(line, channels, range))
  var hex = ""
  for at, line in lines {
    key = "{(line.channel - 1).hex(1)} {line.pitch.hex(2)}"
    off = "{line.ms} 8{key} 40\n"
    if line.velocity is none {
      if not is_held(lines[..at + 1], line.key()) { hex.add(off) }
      continue
    }

    together = lines.filter(
      other => other.velocity is not none and other.ms == line.ms and other.key() == line.key()
    )
    if together[0] != line { continue }
    if is_held(lines[..at], line.key()) { hex.add(off) }
    loudest = together.filter_map(other => other.velocity).max() else panic("there's no note")
    hex.add("{line.ms} 9{key} {loudest.hex(2)}\n")
  }

  hex
}

// Reads hex as a synthesizer would, and checks that each key goes down and up in turn, and ends up.
pub fn expect_every_key_released(hex: Str) {
  var down = Set<Text>()
  for line in hex.lines() {
    words = line.words().list()
    key = "{words[1][1..]} {words[2]}"
    expect words[1].starts_with(if down.has(key) { "8" } else { "9" })
    if down.has(key) { down.swap_remove(key) } else { down.add(key) }
  }

  expect down.is_empty()
}

// Reads a MIDI file as a sequencer would. Returns its messages as `--output hex` would print them,
// and the step at which it ends.
pub fn read_export(file: [u8], tempo: Int) -> (Text, Int) {
  expect codec.hex(file[..18]) == "4d546864000000060000000100604d54726b"
  expect codec.hex(file[18..29]) == "{(file.size - 22).hex(8)}00ff5103{(60_000_000 / tempo).hex(6)}"
  var hex = "", tick = 0, at = 29
  loop {
    expect file[at] != 0x80  // That byte would be wasted.
    var gap = 0
    while file[at] >= 0x80 {
      gap = (gap + file[at] - 0x80) * 0x80
      at += 1
    }

    tick += gap + file[at]
    expect tick % 24 == 0
    event = file[at + 1..at + 4].map(byte => byte.hex(2)).join(" ")
    at += 4
    expect (event == "ff 2f 00") == (at == file.size)
    if at == file.size { return (hex, tick / 24) }
    hex.add("{tick / 24 * 15_000 / tempo} {event}\n")
  }
}
