import ./readings { Process }
import ./samples { Few, Sighting, c_major, descendants_of, process, reading }

// Plays four bars of the descendants that each step has, and returns all the events.
fn perform(settings: Settings, descendants: fn(Size) -> List<Process>) -> List<Event> {
  var band = Band.new(settings), events = List<Event>()
  for step in 0..64 { events.append(band.play(reading(step, descendants(step)))) }
  events + band.finish()
}

// The notes that a voice starts in one bar.
fn notes(events: [Event], voice: Size, bar: Int) -> List<Event> {
  events.filter(each => each.voice == voice and each.step / 16 == bar and each.starts is not none)
}

fn pitches(events: [Event]) -> List<Int> { events.map(event => Int(event.pitch)) }

fn working(take idle: Process, step: Size, percent: u8) -> Process {
  Process { ..idle, cpu_ms: step * 125 * percent / 100 }
}

test "an idle shell repeats the bones of the theme" {
  events = perform(c_major, _ => [])
  for bar in 0..4 {
    expect notes(events, 0, bar).map(note => (note.step % 16, Int(note.pitch)))
      == [(0, 72), (6, 79), (12, 76)]
  }
}

test "processor use sets the number of notes" {
  for (percent, count) in [(0, 3), (10, 7), (50, 12), (100, 16)] {
    events = perform(c_major, step => [working(process(2, "yes"), step, u8(percent))])
    expect notes(events, 1, 3).size == count
  }
}

test "memory lowers the same phrase by octaves" {
  small = pitches(notes(perform(c_major, _ => [process(2, "db")]), 1, 3))
  for (kib, drop) in [(2047, 0), (2048, 12), (16_384, 24), (131_072, 36), (1 << 40, 48)] {
    events = perform(c_major, _ => [Process { ..process(2, "db"), memory_kib: kib }])
    expect pitches(notes(events, 1, 3)) == small.map(pitch => pitch - drop)
  }
}

test "a process that's seen only once plays one note, which ends when it vanishes" {
  seen_at = each(0..16)
  events = perform(c_major, step => if step == seen_at { [process(2, "ls")] } else { [] })
  [start, end] = events.filter(event => event.voice == 1) else panic("expected two events")
  expect start.starts?.name == "ls" and end.starts is none and end.step == start.step + 1
}

test "a note ends when its process vanishes, even if another has taken its pid" {
  events = perform(c_major, step => [
    Process { ..process(2, "ls"), started: if step == 0 { 1 } else { 2 } },
  ])
  expect events
      .filter(event => event.voice == 1 and event.step <= 1)
      .map(event => event.starts?.player.started)
    == [1, none, 2]
}

test "a stopped process is silent until it's continued" {
  events = perform(c_major, step => [Process { ..process(2, "yes"), is_stopped: 16 <= step < 32 }])
  expect not events.any(event => event.voice == 1 and 16 < event.step < 32)
  expect pitches(notes(events, 1, 3)).size == 3
}

test "a folded process makes its ancestor busier, deeper and louder" {
  duo = Settings { ..c_major, voices: 2 }
  make = process(2, "make")
  alone = perform(duo, _ => [make])

  compiler = Process { ..process(3, "cc", parent: 1), memory_kib: 20_000 }
  busy = perform(duo, step => [make, working(compiler, step, 100)])
  expect notes(busy, 1, 3).size == 16 and notes(busy, 1, 3).all(note => note.starts?.name == "make")
  expect notes(busy, 0, 3) == notes(alone, 0, 3)

  (before, after) = (notes(alone, 1, 3)[0], notes(perform(duo, _ => [make, compiler]), 1, 3)[0])
  expect after.pitch == before.pitch - 24
  expect after.starts?.velocity == (before.starts?.velocity else 0) + 3
}

fn writer() -> Process { Process { ..process(2, "yes"), writes: [77] } }
fn reader() -> Process { Process { ..process(3, "cat"), reads: [77] } }

// The steps and pitches in one half of a bar.
fn half_bar(events: [Event], voice: Size, bar: Int, half: Int) -> List<(Int, Int)> {
  notes(events, voice, bar)
    .filter(note => note.step % 16 / 8 == half)
    .map(note => (note.step % 8, Int(note.pitch)))
}

test "the ends of a pipe take turns, and each opens with the other's last notes" {
  events = perform(c_major, _ => [writer(), reader()])
  expect notes(events, 2, 2).is_empty() and notes(events, 1, 3).is_empty()
  expect not half_bar(events, 2, 1, 1).is_empty() and not half_bar(events, 1, 2, 1).is_empty()
  expect half_bar(events, 1, 2, 0) == half_bar(events, 2, 1, 1)
  expect half_bar(events, 2, 3, 0) == half_bar(events, 1, 2, 1)
  expect notes(events, 0, 2).size == 3 and notes(events, 0, 3).size == 3
}

// This is one of README.md's limits.
test "a reading at every fourth step silences an idle pipeline, but not the shell" {
  pipeline = [Process { ..writer(), name: "cat" }, Process { ..reader(), name: "grep" }]
  var band = Band.new(c_major), events = List<Event>()
  for step in 0..64 by 4 { events.append(band.play(reading(step, pipeline))) }
  for bar in 1..4 {
    expect [0, 1, 2].map(voice => notes(events, voice, bar).size) == [2, 0, 0]
  }
}

test "a folded process's pipe is answered by its ancestor" {
  events = perform(Settings { ..c_major, voices: 2 }, _ => [writer(), reader()])
  expect notes(events, 0, 3).is_empty() and notes(events, 1, 2).is_empty()
  expect not notes(events, 0, 2).is_empty() and not notes(events, 1, 3).is_empty()
}

test "a pipe starts afresh when another process takes over one of its voices" {
  (started, writer_bar) = each((1, 3), (2, 2))
  events = perform(c_major, step => {
    middle = Process { ..writer(), reads: [76] }
    if step > 0 {
      return [process(9, "ls"), middle, Process { ..reader(), started }]
    }

    [Process { ..process(9, "ls"), writes: [76] }, middle, reader()]
  })

  expect not notes(events, 2, writer_bar).is_empty()
}

test "a stopped process adds no load, memory or pipes to its ancestor's voice" {
  (voices, parent) = each((3, 0), (3, 1), (4, 1))
  trio = Settings { ..c_major, voices }
  running = [process(2, "make"), reader()]
  stopped = Process {
    ..process(4, "cc", parent),
    is_stopped: true,
    memory_kib: 200_000,
    writes: [77],
  }

  expect perform(trio, step => running[..] + [working(stopped, step, 100)])
    == perform(trio, _ => copy running[..])
}

test "holding both ends of a pipe joins a process to nobody" {
  events = perform(c_major, _ => [Process { ..writer(), reads: [77] }, reader()])
  expect notes(events, 1, 3).size == 3 and notes(events, 2, 2).size == 3
}

test "a note ends after a beat, however late the next reading is" {
  next = each(4, 5, 100, music.last_step - 1)
  var band = Band.new(c_major)
  _ = band.play(reading(0, []))
  expect band.play(reading(next, []))[0].step == 4
}

test "notes that started at different steps end in order between two readings" {
  var band = Band.new(c_major)
  _ = band.play(reading(5, [process(2, "ls")]))
  _ = band.play(reading(6, [process(2, "ls")]))
  expect band.play(reading(17, [])).map(event => (Int(event.step), Int(event.voice)))
    == [(9, 1), (10, 0)]
}

test "in any family, only processes that are running sound, each in one voice" (
  settings: Settings,
  moments: List<(u8, List<Sighting>)>,
) {
  var band = Band.new(settings), sounding = Map<Size, Int>()
  for (gap, sightings) in moments {
    descendants = descendants_of(sightings)
    for event in band.play(reading(band.next_step + gap % 3, descendants)) {
      if event.starts is some(note) {
        sounding[event.voice] = note.player.pid
      } else {
        sounding.swap_remove(event.voice)
      }
    }

    pids = sounding.values()
    expect Set.of(pids).size == pids.size
    expect pids.all(
      pid => pid == 1 or descendants.any(each => each.pid == pid and not each.is_stopped)
    )
  }
}

// Each of the `others` is there if it has pipes, one to read and one to write.
data Bustle { skipped: Few, follows_pause: Bool, others: [(Few, Few)?; 5] }

test "two voices that take turns sound the same, whoever else comes or goes" (
  earlier_jobs: Few,
  moments: [Bustle; 16],
) {
  settings = Settings { ..c_major, voices: 8 }
  pair = [Process { ..writer(), writes: [0] }, Process { ..reader(), reads: [0] }]
  jobs = List.filled_by(earlier_jobs, job => process(20 + job, "sleep"))
  var crowded = Band.new(settings), alone = Band.new(settings)
  _ = crowded.play(reading(0, jobs + pair))
  _ = alone.play(reading(0, jobs + pair))
  for moment in moments {
    var descendants = copy pair[..]
    for at, other in moment.others {
      (input, output) = other else continue
      descendants.push(Process { ..process(10 + at, "tee"), reads: [input], writes: [output] })
    }

    if moment.follows_pause {
      _ = crowded.pause(crowded.next_step)
      _ = alone.pause(alone.next_step)
    }

    step = alone.next_step + moment.skipped
    heard = crowded.play(reading(step, descendants))
    expected = alone.play(reading(step, pair))
    for voice in [earlier_jobs + 1, earlier_jobs + 2] {
      expect heard.filter(each => each.voice == voice)
        == expected.filter(each => each.voice == voice)
    }
  }
}

// If this fails, recordings that people have kept would sound different. See `versions.Version`.
test "a family sounds the same in every release" {
  events = perform(c_major, step => [
    working(writer(), step, 100),
    working(reader(), step, 30),
    Process { ..process(4, "cc", parent: 1), memory_kib: 50_000 },
  ])
  expect pitches(notes(events, 1, 2))
    == [79, 77, 76, 79, 76, 76, 72, 76, 79, 77, 81, 83, 79, 77, 76, 77]
  expect pitches(notes(events, 2, 3)) == [79, 81, 79, 77, 76, 79, 77, 76, 76, 72]
  expect notes(events, 3, 3).map(note => (note.step % 16, Int(note.pitch)))
    == [(4, 53), (10, 52), (14, 52)]
}
