const duo = Settings { tempo: 120, key: :c, scale: :major, voices: 2 }

// In C major and in hex, degree 0 is the pitch 3c, 1 is 3e, and 7 is 48, an octave above 3c.
pub fn strike(degree: Degree, velocity: Velocity = 0x50) -> Cue {
  :strike(Note { octave: 4, degree, velocity, player: Identity { pid: 1, started: 1 }, name: "sh" })
}

fn brief(events: [Event]) -> Text {
  events
    .map(event => "{event.voice}{if event.starts is none { "-" } else { "+" }}{event.pitch}")
    .join(" ")
}

test "all of a step's endings come before its new notes" {
  var keys = Keyboard.new(duo)
  expect brief(keys.play(0, [strike(0), strike(1)])) == "0+60 1+62"
  expect brief(keys.play(1, [strike(1), strike(0)])) == "0-60 1-62 0+62 1+60"
  expect brief(keys.play(2, [:silence, :hold])) == "0-62"
  expect brief(keys.finish(3)) == "1-60"
  expect keys.finish(4).is_empty()
}

test "a note rings for a beat at most" {
  var keys = Keyboard.new(duo)
  _ = keys.play(0, [strike(0), :hold])
  expect keys.play(3, [:hold, :hold]).is_empty()
  expect brief(keys.play(4, [:hold, :hold])) == "0-60"
}
