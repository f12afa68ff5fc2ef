import codec
import ./keyboard { Cue, Keyboard, strike }
import ./samples { c_major }

// Plays four voices, and returns the messages of each step and then of the ending.
fn mixed(list: Str, steps: [[Cue; 4]], range: Str = "0-127") -> List<Text> {
  var keys = Keyboard.new(c_major), batches = List<List<Event>>()
  for step, cues in steps { batches.push(keys.play(step, cues)) }
  batches.push(keys.finish(steps.size))

  var mixer = Mixer.new(Instrument {
    channels: Channels.read(list) else panic("it isn't a list of channels"),
    range: PitchRange.read(range) else panic("it isn't a range"),
  })

  batches.map(events => mixer.mix(events).map(message => codec.hex(message.bytes())).join(" "))
}

test "voices that start a pitch together send one note-on, in the first's place, at the loudest" {
  (first, second, third) = each((0x70, 0x20, 0x30), (0x20, 0x70, 0x30), (0x20, 0x30, 0x70))
  expect mixed("1", [[strike(0, first), strike(1, 0x7f), strike(0, second), strike(0, third)]])
    == ["903c70 903e7f", "803e40 803c40"]
}

test "a pitch that's still held is struck again once, at the new notes' velocity" {
  expect mixed("16", [
    [:hold, :hold, :hold, strike(0, 0x7f)],
    [strike(1), strike(0, 0x20), strike(0, 0x30), :hold],
  ]) == ["9f3c7f", "9f3e50 8f3c40 9f3c30", "8f3e40 8f3c40"]
}

test "only the last voice to let go of a pitch ends it" {
  expect mixed("1", [
    [strike(0), strike(0), :hold, :hold],
    [strike(0), :hold, :hold, :hold],
    [:silence, :hold, :hold, :hold],
    [:hold, :silence, :hold, :hold],
  ]) == ["903c50", "803c40 903c50", "", "803c40", ""]
}

test "voices on different channels don't share a pitch" {
  expect mixed("1,2", [
    [strike(0, 0x20), strike(0, 0x30), :hold, :hold],
    [:silence, :hold, :hold, :hold],
    [strike(0), :hold, :hold, :hold],
  ]) == ["903c20 913c30", "803c40", "903c50", "803c40 813c40"]
}

test "octaves that start together and land on one pitch send one note-on, at the loudest" {
  (inside, moved) = each((0x70, 0x20), (0x20, 0x70))
  steps = [[strike(0, inside), strike(7, moved), :hold, :hold]]
  expect mixed("1", steps, "60-71") == ["903c70", "803c40"]
  expect mixed("1", steps, "48-59") == ["903070", "803040"]
}

test "a note that lands on a held pitch strikes it again, and the last to let go ends it" {
  (earlier, later) = each((0, 7), (7, 0))
  (first, second) = each((Cue.silence, Cue.hold), (:hold, :silence))
  steps: [[Cue; 4]; 3] = [
    [strike(earlier, 0x70), :hold, :hold, :hold],
    [:hold, strike(later, 0x20), :hold, :hold],
    [first, second, :hold, :hold],
  ]
  expect mixed("1", steps, "60-71") == ["903c70", "803c40 903c20", "", "803c40"]
}

test "octaves stay apart on different channels, or in a range that has both" {
  steps = [[strike(0, 0x20), strike(7, 0x30), :hold, :hold]]
  expect mixed("1,2", steps, "60-71") == ["903c20 913c30", "803c40 813c40"]
  expect mixed("1", steps, "60-72") == ["903c20 904830", "803c40 804840"]
}
