import ./readings { Process }
import ./samples { c_major, process, reading }

// Plays four bars of the descendants that each step has, and returns all the events.
fn perform(settings: Settings, descendants: fn(Size) -> List<Process>) -> List<Event> {
  var band = Band.new(settings), events = List<Event>()
  for step in 0..64 { events.append(band.play(reading(step, descendants(step)))) }
  events + band.finish()
}

// The notes that a voice starts in one bar.
fn notes(events: [Event], voice: Size, bar: Int) -> List<Event> {
  events.filter(each => each.voice == voice and each.step / 16 == bar and each.starts is not none)
}

fn pitches(events: [Event]) -> List<Int> { events.map(event => Int(event.pitch)) }

fn working(take idle: Process, step: Size, percent: u8) -> Process {
  Process { ..idle, cpu_ms: step * 125 * percent / 100 }
}

test "an idle shell repeats the bones of the theme" {
  events = perform(c_major, _ => [])
  for bar in 0..4 {
    expect notes(events, 0, bar).map(note => (note.step % 16, Int(note.pitch)))
      == [(0, 72), (6, 79), (12, 76)]
  }
}

test "processor use sets the number of notes" {
  for (percent, count) in [(0, 3), (10, 7), (50, 12), (100, 16)] {
    events = perform(c_major, step => [working(process(2, "yes"), step, u8(percent))])
    expect notes(events, 1, 3).size == count
  }
}

test "memory lowers the same phrase by octaves" {
  small = pitches(notes(perform(c_major, _ => [process(2, "db")]), 1, 3))
  for (kib, drop) in [(2047, 0), (2048, 12), (16_384, 24), (131_072, 36), (1 << 40, 48)] {
    events = perform(c_major, _ => [Process { ..process(2, "db"), memory_kib: kib }])
    expect pitches(notes(events, 1, 3)) == small.map(pitch => pitch - drop)
  }
}

test "a process that's seen only once plays one note, which ends when it vanishes" {
  seen_at = each(0..16)
  events = perform(c_major, step => if step == seen_at { [process(2, "ls")] } else { [] })
  [start, end] = events.filter(event => event.voice == 1) else panic("expected two events")
  expect start.starts?.name == "ls" and end.starts is none and end.step == start.step + 1
}

test "a stopped process is silent until it's continued" {
  events = perform(c_major, step => [Process { ..process(2, "yes"), is_stopped: 16 <= step < 32 }])
  expect not events.any(event => event.voice == 1 and 16 < event.step < 32)
  expect pitches(notes(events, 1, 3)).size == 3
}

test "a folded process makes its ancestor busier, deeper and louder" {
  duo = Settings { ..c_major, voices: 2 }
  make = process(2, "make")
  alone = perform(duo, _ => [make])

  compiler = Process { ..process(3, "cc", parent: 1), memory_kib: 20_000 }
  busy = perform(duo, step => [make, working(compiler, step, 100)])
  expect notes(busy, 1, 3).size == 16 and notes(busy, 1, 3).all(note => note.starts?.name == "make")
  expect notes(busy, 0, 3) == notes(alone, 0, 3)

  (before, after) = (notes(alone, 1, 3)[0], notes(perform(duo, _ => [make, compiler]), 1, 3)[0])
  expect after.pitch == before.pitch - 24
  expect after.starts?.velocity == (before.starts?.velocity else 0) + 3
}
