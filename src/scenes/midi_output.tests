// The MIDI messages of a performance, a replay and an export, on any channels and range.
import codec
import tasks
import server/scenarios {
  CommandResult, HostProcess, read_file, remove_file, run_command, start_command, wait, write_file,
}
import /src/channels { Channels }
import /src/main { with_tool }
import /src/midi_model { as_hex, expect_every_key_released, read_export }
import /src/music { Settings }
import /src/pitch_range { PitchRange }
import /src/readings { Process, Reading }
import /src/samples { process, reading, stat }
import /src/versions { Version }
import ./helpers/player { expect_recorded_settings, expect_replay, exported, ms_of }
import ./helpers/takes { take_of, two_readings, usual }

const wc = process(11, "wc")

test "sixteen voices leave out the drums' channel, and the last starts the list over"
    with scenarios {
  var processes: List<Process> = [Process { ..process(10, "sh"), memory_kib: 4000 }]
  for pid in 11..=25 { processes.push(process(pid, "sleep")) }
  crowd = take_of(3, [Reading { step: 0, processes }], Settings { ..usual, voices: 16 })
  expect_replay(
    crowd,
    "--output hex",
    """
      0 90 3c 44, 0 91 4f 44, 0 92 4b 44, 0 93 54 44, 0 94 4d 44, 0 95 52 44, 0 96 4f 44, 0 97 52 44
      0 98 54 44, 0 9a 4b 44, 0 9b 54 44, 0 9c 52 44, 0 9d 4f 44, 0 9e 54 44, 0 9f 52 44, 0 90 4b 44
      125 80 3c 40, 125 81 4f 40, 125 82 4b 40, 125 83 54 40, 125 84 4d 40, 125 85 52 40
      125 86 4f 40, 125 87 52 40, 125 88 54 40, 125 8a 4b 40, 125 8b 54 40, 125 8c 52 40
      125 8d 4f 40, 125 8e 54 40, 125 8f 52 40, 125 80 4b 40
      """,
  )
}

test "a child strikes its parent's pitch again, and doesn't end it by exiting" with scenarios {
  readings = [0, 2, 3, 4].map(step => reading(step, if step == 2 { [wc][..] } else { [] }))
  expect_replay(
    take_of(3, readings, usual),
    "--output hex --channels 5",
    """
      0 94 48 44, 250 84 48 40, 250 94 48 38, 500 84 48 40
      """,
  )
}

test "a shared pitch outlasts an ending at a skipped step, in version 2" with scenarios {
  readings = [reading(0, []), reading(2, [wc]), reading(6, [])]
  expect_replay(
    take_of(2, readings, Settings { ..usual, tempo: 97 }),
    "--output hex --channels 10",
    """
      0 99 48 44, 309 89 48 40, 309 99 48 38, 927 89 48 40, 927 99 52 38, 1082 89 52 40
      """,
  )
}

test "three voices in unison on two channels send two notes" with scenarios {
  family = reading(1, [process(12, "gzip"), process(13, "cat"), process(15, "yes", 2)])
  expect_replay(
    take_of(3, [family], Settings { ..usual, voices: 3 }),
    "--output hex --channels 3,16",
    """
      125 92 4d 3b, 125 9f 4d 38, 250 8f 4d 40, 250 82 4d 40
      """,
  )
}

test "a shared pitch ends once at a pause, and once at damage" with scenarios {
  resumed = Reading { ..reading(6, [wc]), follows_pause: true }
  intact = take_of(3, [reading(0, []), reading(2, [wc]), resumed], usual)
  with_tool(() => {
    write_file("take", intact + `{"step":7,"proc`)
    outcome = run_command("replay take --fast --output hex --channels 1")
    expect outcome.exit_code == 1 and outcome.stderr.contains("line 5 of the recording")
    expect outcome.stdout
      == "0 90 48 44\n250 80 48 40\n250 90 48 38\n375 80 48 40\n750 90 52 38\n875 80 52 40\n"
  })
}

test "a note outside the range moves down or up into it" with scenarios {
  (memory_kib, range, messages) = each(
    (1000, "48-72", "0 90 48 44, 500 80 48 40, 750 90 46 38, 875 80 46 40"),
    (1_048_576, "46-84", "0 90 30 44, 500 80 30 40, 750 90 2e 38, 875 80 2e 40"),
    (1000, "116-127", "0 90 78 44, 500 80 78 40, 750 90 76 38, 875 80 76 40"),
  )
  shell = Process { ..process(1, "sh"), memory_kib }
  expect_replay(two_readings([shell]), "--output hex --range {range}", messages)
}

test "one range covers every channel" with scenarios {
  processes: List<Process> = [
    Process { ..process(1, "sh"), memory_kib: 20_000 },
    process(2, "yes"),
    Process { ..process(3, "cat"), memory_kib: 1_048_576 },
  ]
  settings = Settings { ..usual, tempo: 100, key: :a, scale: :dorian }
  expect_replay(
    take_of(3, [0, 1, 6].map(step => Reading { step, processes }), settings),
    "--output hex --channels 3,16,5 --range 48-72",
    """
      0 92 39 44, 0 9f 47 44, 0 94 3b 44, 600 82 39 40, 600 8f 47 40, 600 84 3b 40
      900 92 40 38, 1050 82 40 40
      """,
  )
}

// One reading of a drawn take. Each bit of `children` is a process that's there.
data DrawnReading { skipped: u8, follows_pause: Bool, children: u16 }
type DrawnTake = List<DrawnReading> where it.size <= 24

fn drawn_readings(drawn: [DrawnReading]) -> List<Reading> {
  var readings = List<Reading>(), step = 0
  for moment in drawn {
    step += [0, 0, 0, 1, 2, 6][moment.skipped % 6]
    var children = List<Process>()
    for bit in 0..16 {
      child = Process { ..process(11 + bit, "cc"), cpu_ms: step * (bit % 4) * 40 }
      if (moment.children >> bit) % 2 == 1 { children.push(child) }
    }

    readings.push(Reading { ..reading(step, children), follows_pause: moment.follows_pause })
    step += 1
  }

  readings
}

fn without_times(hex_lines: [Str]) -> Text {
  hex_lines.map(line => line.words().list()[1..].join("")).join("")
}

fn midi_options(list: Str, range: PitchRange?) -> Text {
  if range is some(chosen) { "--channels {list} --range {chosen}" } else { "--channels {list}" }
}

// What the model makes of the take's text score.
fn modeled_hex(list: Str, range: PitchRange?) -> Text {
  score = run_command("replay take --fast").stdout
  if range is some(chosen) { as_hex(score, list, "{chosen}") } else { as_hex(score, list) }
}

fn range_of(text: Str) -> PitchRange { PitchRange.read(text) else panic("it isn't a range") }

test "any take's messages follow its score, in hex, raw and exported, on any channels and range" (
  version: Version,
  settings: Settings,
  drawn: DrawnTake,
  chosen: Channels,
  drawn_range: PitchRange,
) with scenarios {
  set_time_limit(120s)
  list = each("7", "{chosen}")
  range: PitchRange? = each(none, drawn_range)
  options = midi_options(list, range)
  readings = drawn_readings(drawn)
  with_tool(() => {
    write_file("take", take_of(version, readings, settings))
    hex = modeled_hex(list, range)
    expect run_command("replay take --fast --output hex {options}") == CommandResult { stdout: hex }
    expect_every_key_released(hex)

    raw = start_command("replay take --fast --output midi {options}")
    expect raw.wait_for_exit(1s) == 0
    expect codec.hex(raw.stdout_bytes()) == without_times(hex.lines())

    expect run_command("export take out {options}") == CommandResult {}
    end = if readings.last() is some(last) { last.step + 1 } else { 0 }
    expect read_export(exported(), settings.tempo) == (hex, end)
  })
}

// Starts to play eight voices on one channel, so that some share a pitch. A step is 125 ms.
fn start_crowd(format: Str, range: PitchRange? = none) -> HostProcess {
  write_file("/proc/7000/stat", stat(7000, "sh", 1))
  for pid in 7001..7008 { write_file("/proc/{pid}/stat", stat(pid, "sleep", 7000)) }
  player = start_command("play 7000 take --output {format} {midi_options("4", range)}")
  while player.stdout_bytes().is_empty() {
    expect player.exit_code() is none
    _ = tasks.sleep(1ms)
  }

  player
}

test "raw messages are sent when their lines would have been, live and in a replay" with scenarios {
  is_replay = each(false, true)
  with_tool(() => {
    var player = start_crowd("midi")
    if is_replay {
      wait(2s)
      player.signal(:int)
      expect player.wait_for_exit(1s) == 130
      player = start_command("replay take --output midi --channels 4")
    }

    var sent = List<Text>()
    for step in 0..8 {
      wait(if step == 0 { 30ms } else { 125ms })
      sent.push(codec.hex(player.stdout_bytes()))
    }

    player.signal(:int)
    expect player.wait_for_exit(1s) == 130
    expect_recorded_settings(usual)
    hex = modeled_hex("4", none)
    for step, bytes in sent {
      expect bytes == without_times(hex.lines().filter(line => ms_of(line) <= 125 * step))
    }
  })
}

test "shared pitches end at Ctrl-Z, and however the performance ends" (delays_ms: [u8; 2])
    with scenarios {
  set_time_limit(120s)
  (ending, exit_code) = each(("shell", 0), ("signal", 143), ("failure", 1))
  range: PitchRange? = each(none, range_of("48-59"))
  options = midi_options("4", range)
  with_tool(() => {
    player = start_crowd("hex", range)
    wait(Duration.from_ms(delays_ms[0]))
    player.signal(:tstp)
    wait(300ms)
    expect_every_key_released(player.stdout())
    player.signal(:cont)
    wait(Duration.from_ms(delays_ms[1]) * 4)
    match ending {
      "shell" => remove_file("/proc/7000/stat")
      "signal" => player.signal(:term)
      else => write_file("/proc/7001/stat", "nonsense")
    }

    expect player.wait_for_exit(1s) == exit_code
    expect_every_key_released(player.stdout())
    expect player.stdout() == modeled_hex("4", range)
    expect run_command("replay take --output hex {options}").stdout == player.stdout()
    expect run_command("export take out {options}") == CommandResult {}
    expect read_export(exported(), 120).0 == player.stdout()
  })
}

test "the range isn't recorded" with scenarios {
  ranges: List<PitchRange?> = [none, range_of("48-59")]
  with_tool(() => {
    var takes = List<Text>()
    for range in ranges {
      player = start_crowd("hex", range)
      wait(560ms)
      player.signal(:int)
      expect player.wait_for_exit(1s) == 130
      takes.push(read_file("take") else panic("nothing was recorded"))
      remove_file("take")
    }

    expect takes[0] == takes[1]
  })
}

test "a replay ends a shared pitch once, whenever it's suspended or interrupted" (
  version: Version,
  delays_ms: [u8; 2],
) with scenarios {
  drawn = [0, 0, 4, 5, 5, 5].map(skipped => DrawnReading {
    skipped: u8(skipped),
    follows_pause: false,
    children: 127,
  })

  range: PitchRange? = each(none, range_of("48-59"))
  with_tool(() => {
    write_file("take", take_of(version, drawn_readings(drawn), usual))
    player = start_command("replay take --output hex {midi_options("4", range)}")
    wait(10ms + Duration.from_ms(delays_ms[0]) * 4)
    player.signal(:tstp)
    wait(300ms)
    expect player.stdout() != ""
    expect_every_key_released(player.stdout())
    player.signal(:cont)
    wait(Duration.from_ms(delays_ms[1]) * 4)
    player.signal(:int)
    expect player.wait_for_exit(2s) == 130
    expect_every_key_released(player.stdout())
  })
}
