// The exact score of a recording, by the rules of each version.
import server/scenarios { run_command, write_file }
import /src/main { with_tool }
import /src/music { Settings }
import /src/readings { Process, Reading }
import /src/samples { c_major, process }
import /src/versions { Version }
import ./helpers/player { expect_replay }
import ./helpers/takes { short_take, take_of }

fn expect_score(version: Version, readings: [Reading], score: Str, settings: Settings = c_major) {
  expect_replay(take_of(version, readings, settings), "", score)
}

fn every_eighth_note(count: u8, processes: fn(Int) -> List<Process>) -> List<Reading> {
  List.filled_by(count, at => Reading { step: 2 * at, processes: processes(2 * at) })
}

fn subshell(step: Int) -> Process {
  process(11, if step < 6 { "bash" } else { "cat" })
}

fn renamed_branch() -> List<Reading> {
  every_eighth_note(12, step => [
    process(10, "sh"),
    subshell(step),
    process(12, "timeout", 1),
    process(13, "sleep", 2),
  ])
}

test "a child and a grandchild follow a renamed parent" with scenarios {
  expect_score(3, renamed_branch(), """
    0 on 1 72 68 10 sh, 0 on 2 81 68 11 bash, 0 on 3 74 68 12 timeout, 0 on 4 74 68 13 sleep
    250 off 3 74, 250 on 3 76 56 12 timeout, 500 off 1 72, 500 off 2 81, 500 off 4 74
    500 on 2 76 68 11 bash, 500 on 4 77 68 13 sleep, 750 off 3 76, 750 on 1 79 56 10 sh
    1000 off 2 76, 1000 off 4 77, 1000 on 3 72 68 12 timeout, 1250 off 1 79, 1250 on 2 76 56 11 cat
    1250 on 4 76 56 13 sleep, 1500 off 3 72, 1500 on 1 76 68 10 sh, 1750 off 2 76, 1750 off 4 76
    1750 on 2 72 56 11 cat, 1750 on 3 76 56 12 timeout, 2000 off 1 76, 2000 on 1 72 68 10 sh
    2000 on 4 79 68 13 sleep, 2250 off 2 72, 2250 off 3 76, 2500 off 1 72, 2500 off 4 79
    2500 on 2 77 68 11 cat, 2500 on 3 76 68 12 timeout, 2500 on 4 72 68 13 sleep
    2750 on 1 79 56 10 sh, 2875 off 1 79, 2875 off 2 77, 2875 off 3 76, 2875 off 4 72
    """)
}

test "in a recording of version 2, they keep the phrases that were performed" with scenarios {
  expect_score(2, renamed_branch(), """
    0 on 1 72 68 10 sh, 0 on 2 81 68 11 bash, 0 on 3 74 68 12 timeout, 0 on 4 74 68 13 sleep
    250 off 3 74, 250 on 3 76 56 12 timeout, 500 off 1 72, 500 off 2 81, 500 off 4 74
    500 on 2 76 68 11 bash, 500 on 4 77 68 13 sleep, 750 off 3 76, 750 on 1 79 56 10 sh
    1000 off 2 76, 1000 off 4 77, 1000 on 3 77 68 12 timeout, 1250 off 1 79, 1250 on 2 76 56 11 cat
    1250 on 4 79 56 13 sleep, 1500 off 3 77, 1500 on 1 76 68 10 sh, 1750 off 2 76, 1750 off 4 79
    1750 on 2 72 56 11 cat, 1750 on 3 76 56 12 timeout, 1750 on 4 76 56 13 sleep, 2000 off 1 76
    2000 on 1 72 68 10 sh, 2250 off 2 72, 2250 off 3 76, 2250 off 4 76, 2250 on 3 76 56 12 timeout
    2500 off 1 72, 2500 on 2 77 68 11 cat, 2500 on 4 77 68 13 sleep, 2750 off 3 76
    2750 on 1 79 56 10 sh, 2875 off 1 79, 2875 off 2 77, 2875 off 4 77
    """)
}

test "twins follow a renamed parent in their own ways, after the oldest has gone" with scenarios {
  readings = every_eighth_note(12, step => {
    var processes: List<Process> = [process(10, "sh"), subshell(step)]
    for pid in (if step < 4 { 12 } else { 13 })..=14 { processes.push(process(pid, "sleep", 1)) }
    processes
  })

  expect_score(3, readings, """
    0 on 1 72 68 10 sh, 0 on 2 81 71 11 bash, 0 on 3 79 68 12 sleep, 0 on 4 79 68 13 sleep
    250 off 4 79, 250 on 4 76 56 13 sleep, 500 off 1 72, 500 off 2 81, 500 off 3 79
    500 on 2 76 68 11 bash, 500 on 3 77 68 14 sleep, 750 off 3 77, 750 off 4 76
    750 on 1 79 56 10 sh, 750 on 3 72 56 14 sleep, 1000 off 2 76, 1000 on 4 76 68 13 sleep
    1250 off 1 79, 1250 off 3 72, 1250 on 2 76 56 11 cat, 1500 off 4 76, 1500 on 1 76 68 10 sh
    1500 on 3 76 68 14 sleep, 1500 on 4 72 68 13 sleep, 1750 off 2 76, 1750 on 2 72 56 11 cat
    2000 off 1 76, 2000 off 3 76, 2000 off 4 72, 2000 on 1 72 68 10 sh, 2250 off 2 72
    2250 on 3 76 56 14 sleep, 2250 on 4 74 56 13 sleep, 2500 off 1 72, 2500 on 2 77 68 11 cat
    2750 off 3 76, 2750 off 4 74, 2750 on 1 79 56 10 sh, 2750 on 3 72 56 14 sleep, 2875 off 1 79
    2875 off 2 77, 2875 off 3 72
    """)
}

test "a busy child keeps its voice and load when its parent is renamed" with scenarios {
  readings = List.filled_by(12, step => Reading {
    step,
    processes: [
      process(10, "sh"),
      subshell(step),
      Process { ..process(12, "yes", 1), cpu_ms: 125 * step },
    ],
  })

  expect_score(3, readings, """
    0 on 1 72 68 10 sh, 0 on 2 81 68 11 bash, 0 on 3 79 68 12 yes, 250 off 3 79
    250 on 3 81 69 12 yes, 500 off 1 72, 500 off 2 81, 500 off 3 81, 500 on 2 76 68 11 bash
    500 on 3 79 89 12 yes, 625 off 3 79, 625 on 3 77 80 12 yes, 750 off 3 77, 750 on 1 79 56 10 sh
    750 on 3 77 82 12 yes, 875 off 3 77, 875 on 3 77 83 12 yes, 1000 off 2 76, 1000 off 3 77
    1000 on 3 81 96 12 yes, 1125 off 3 81, 1125 on 3 83 85 12 yes, 1250 off 1 79, 1250 off 3 83
    1250 on 2 76 56 11 cat, 1250 on 3 79 86 12 yes, 1375 off 3 79, 1375 on 3 77 86 12 yes
    1500 off 2 76, 1500 off 3 77
    """)
}

test "a renamed shell keeps its theme, and its child keeps its phrase" with scenarios {
  readings = every_eighth_note(8, step => [
    process(10, if step < 4 { "sh" } else { "zsh" }),
    process(11, "sleep"),
  ])
  expect_score(3, readings, """
    0 on 1 72 68 10 sh, 0 on 2 77 68 11 sleep, 250 off 2 77, 250 on 2 79 56 11 sleep, 500 off 1 72
    750 off 2 79, 750 on 1 79 56 10 zsh, 1000 on 2 79 68 11 sleep, 1250 off 1 79, 1500 off 2 79
    1500 on 1 76 68 10 zsh, 1500 on 2 72 68 11 sleep, 1875 off 1 76, 1875 off 2 72
    """)
}

test "an adopted process varies its new parent's phrase, and its new twin keeps its own"
    with scenarios {
  readings = every_eighth_note(12, step => {
    older = Process { ..process(12, "sleep"), started: 2 }
    younger = Process { ..process(13, "sleep"), started: 3 }
    if step >= 8 { return [process(10, "sh"), older, younger] }
    [process(10, "sh"), process(11, "bash"), younger, Process { ..older, parent: 1 }]
  })

  expect_score(4, readings, """
    0 on 1 72 68 10 sh, 0 on 2 81 68 11 bash, 0 on 3 77 68 13 sleep, 0 on 4 79 68 12 sleep
    250 off 3 77, 250 on 3 79 56 13 sleep, 500 off 1 72, 500 off 2 81, 500 off 4 79
    500 on 2 76 68 11 bash, 500 on 4 76 68 12 sleep, 750 off 3 79, 750 on 1 79 56 10 sh
    1000 off 2 76, 1000 off 4 76, 1000 on 3 79 68 13 sleep, 1250 off 1 79, 1250 on 4 76 56 12 sleep
    1500 off 3 79, 1500 on 1 76 68 10 sh, 1500 on 3 72 68 13 sleep, 1750 off 4 76
    1750 on 4 72 56 12 sleep, 2000 off 1 76, 2000 off 3 72, 2000 on 1 72 68 10 sh, 2250 off 4 72
    2250 on 3 79 56 13 sleep, 2500 off 1 72, 2500 on 4 76 68 12 sleep, 2750 off 3 79
    2750 on 1 79 56 10 sh, 2875 off 1 79, 2875 off 4 76
    """)
}

test "in a recording of version 1, a renamed process shares its younger twin's phrase"
    with scenarios {
  readings = every_eighth_note(9, step => [
    process(10, "sh"),
    process(11, if step == 0 { "bash" } else { "yes" }),
    process(12, "yes"),
  ])
  expect_score(1, readings, """
    0 on 1 72 68 10 sh, 0 on 2 81 68 11 bash, 0 on 3 74 68 12 yes, 250 off 2 81, 250 off 3 74
    250 on 2 76 56 11 yes, 250 on 3 76 56 12 yes, 500 off 1 72, 750 off 2 76, 750 off 3 76
    750 on 1 79 56 10 sh, 1000 on 2 79 68 11 yes, 1000 on 3 79 68 12 yes, 1250 off 1 79
    1500 off 2 79, 1500 off 3 79, 1500 on 1 76 68 10 sh, 1750 on 2 76 56 11 yes
    1750 on 3 76 56 12 yes, 2000 off 1 76, 2000 on 1 72 68 10 sh, 2125 off 1 72, 2125 off 2 76
    2125 off 3 76
    """)
}

test "the register drops at each size of memory, and a reused pid sounds at once" with scenarios {
  sizes_kib: [Size] = [2047, 2048, 16_383, 16_384, 131_071, 131_072, 1_048_575, 1_048_576]
  readings = List.filled_by(8, bar => Reading {
    step: 16 * bar,
    processes: [
      Process { ..process(10, "sh"), memory_kib: sizes_kib[bar] },
      Process { ..process(11, "a b\né"), started: bar + 1 },
    ],
  })

  expect_score(
    4,
    readings,
    """
      0 on 1 78 68 10 sh, 0 on 2 85 68 11 a_b__, 451 off 1 78, 451 off 2 85, 1804 on 1 66 68 10 sh
      1804 on 2 85 68 11 a_b__, 2255 off 1 66, 2255 off 2 85, 3609 on 1 66 68 10 sh
      3609 on 2 85 68 11 a_b__, 4060 off 1 66, 4060 off 2 85, 5413 on 1 54 68 10 sh
      5413 on 2 85 68 11 a_b__, 5864 off 1 54, 5864 off 2 85, 7218 on 1 54 68 10 sh
      7218 on 2 85 68 11 a_b__, 7669 off 1 54, 7669 off 2 85, 9022 on 1 42 68 10 sh
      9022 on 2 85 68 11 a_b__, 9473 off 1 42, 9473 off 2 85, 10827 on 1 42 68 10 sh
      10827 on 2 85 68 11 a_b__, 11278 off 1 42, 11278 off 2 85, 12631 on 1 30 68 10 sh
      12631 on 2 85 68 11 a_b__, 12744 off 1 30, 12744 off 2 85
      """,
    Settings { ..c_major, tempo: 133, key: :f_sharp, scale: :blues },
  )
}

test "a zombie's time isn't heard again, but that of later brief commands is" with scenarios {
  readings = List.filled_by(20, step => {
    var processes: List<Process> = [process(10, "sh")]
    child = Process { ..process(11, "yes"), cpu_ms: 125 * step }
    if step < 5 { processes.push(child) }
    if 5 <= step < 8 { processes[0].zombies.push(child.identity()) }
    if step >= 8 { processes[0].waited_ms = 500 + 125 * max(step - 11, 0) }
    Reading { step, processes }
  })

  expect_score(4, readings, """
    0 on 1 72 68 10 sh, 0 on 2 74 68 11 yes, 250 off 2 74, 250 on 2 76 69 11 yes, 375 off 2 76
    375 on 2 76 74 11 yes, 500 off 1 72, 500 off 2 76, 500 on 2 74 89 11 yes, 625 off 2 74
    750 on 1 79 56 10 sh, 1250 off 1 79, 1500 on 1 76 76 10 sh, 1750 off 1 76, 1750 on 1 74 74 10 sh
    1875 off 1 74, 1875 on 1 76 77 10 sh, 2000 off 1 76, 2000 on 1 72 92 10 sh, 2125 off 1 72
    2125 on 1 76 82 10 sh, 2250 off 1 76, 2250 on 1 74 83 10 sh, 2375 off 1 74
    2375 on 1 76 84 10 sh, 2500 off 1 76
    """)
}

fn loop_with_a_gap() -> List<Reading> {
  readings = [0, 1, 2, 3, 4, 5, 6, 22].map(step => Reading {
    step,
    processes: [
      process(10, "sh"),
      Process { ..process(20 + step, "sha256sum"), started: 2 + step, cpu_ms: 100 },
    ],
  })

  readings + [Reading { step: 23, processes: [process(10, "sh")] }]
}

test "in a recording of version 2, a loop of brief commands still sounds idle" with scenarios {
  expect_score(2, loop_with_a_gap(), """
    0 on 1 72 68 10 sh, 0 on 2 79 68 20 sha256sum, 125 off 2 79, 125 on 2 77 56 21 sha256sum
    250 off 2 77, 250 on 2 76 56 22 sha256sum, 375 off 2 76, 375 on 2 79 56 23 sha256sum
    500 off 1 72, 500 off 2 79, 500 on 2 77 68 24 sha256sum, 625 off 2 77
    625 on 2 76 56 25 sha256sum, 750 off 2 76, 750 on 1 79 56 10 sh, 750 on 2 72 56 26 sha256sum
    1250 off 1 79, 1250 off 2 72, 2750 on 1 79 56 10 sh, 2750 on 2 72 56 42 sha256sum, 2875 off 2 72
    3000 off 1 79
    """)
}

test "in one of version 1, its notes also ring through a gap" with scenarios {
  expect_score(1, loop_with_a_gap(), """
    0 on 1 72 68 10 sh, 0 on 2 79 68 20 sha256sum, 125 off 2 79, 125 on 2 77 56 21 sha256sum
    250 off 2 77, 250 on 2 76 56 22 sha256sum, 375 off 2 76, 375 on 2 79 56 23 sha256sum
    500 off 1 72, 500 off 2 79, 500 on 2 77 68 24 sha256sum, 625 off 2 77
    625 on 2 76 56 25 sha256sum, 750 off 2 76, 750 on 1 79 56 10 sh, 750 on 2 72 56 26 sha256sum
    2750 off 1 79, 2750 off 2 72, 2750 on 1 79 56 10 sh, 2750 on 2 72 56 42 sha256sum, 2875 off 2 72
    3000 off 1 79
    """)
}

fn program(pid: Size, name: Str, started: Size, reads: [Size], writes: [Size]) -> Process {
  Process { ..process(pid, name), started, reads, writes }
}

const eight_voices = Settings { ..c_major, voices: 8 }

// `sleep 1 & perl | while read l; do sleep 2; done`, where the loop's children take the first
// sleep's voice. They inherit the pipe, and write to the loop through any that are `captured`.
fn pipe_into_a_loop(captured: [Size]) -> List<Reading> {
  every_eighth_note(24, step => {
    var processes: List<Process> = [process(10, "sh")]
    if step < 4 { processes.push(program(11, "sleep", 2, [], [])) }
    processes.push(program(12, "perl", 3, [], [5]))
    processes.push(program(13, "bash", 3, [5] + captured, []))
    child = Process { ..program(14, "sleep", 100, [5], captured), parent: 2 }
    if 8 <= step < 26 { processes.push(child) }
    if 34 <= step < 42 { processes.push(Process { ..child, pid: 15, started: 425 }) }
    processes
  })
}

test "a pipe into a loop takes turns while the loop's children come and go" with scenarios {
  captured = each(List<Size>(), [6])
  expect_score(
    4,
    pipe_into_a_loop(captured),
    """
      0 on 1 72 68 10 sh, 0 on 2 77 68 11 sleep, 0 on 3 76 68 12 perl, 250 off 2 77
      250 on 2 79 56 11 sleep, 500 off 1 72, 500 off 2 79, 500 off 3 76, 750 on 1 79 56 10 sh
      750 on 3 79 56 12 perl, 1000 off 3 79, 1000 on 3 79 68 12 perl, 1250 off 1 79, 1500 off 3 79
      1500 on 1 76 68 10 sh, 1750 on 3 72 56 12 perl, 2000 off 1 76, 2000 off 3 72
      2000 on 1 72 68 10 sh, 2000 on 2 79 68 14 sleep, 2000 on 4 79 68 13 bash, 2500 off 1 72
      2500 off 2 79, 2500 off 4 79, 2750 on 1 79 56 10 sh, 2750 on 2 72 56 14 sleep
      2750 on 4 72 56 13 bash, 3000 off 4 72, 3000 on 4 76 68 13 bash, 3250 off 1 79, 3250 off 2 72
      3500 off 4 76, 3500 on 1 76 68 10 sh, 3750 on 4 79 56 13 bash, 4000 off 1 76, 4000 off 4 79
      4000 on 1 72 68 10 sh, 4000 on 3 76 68 12 perl, 4500 off 1 72, 4500 off 3 76
      4750 on 1 79 56 10 sh, 4750 on 3 79 56 12 perl, 5000 off 3 79, 5000 on 3 79 68 12 perl
      5250 off 1 79, 5500 off 3 79, 5500 on 1 76 68 10 sh, 5750 on 3 72 56 12 perl, 5875 off 1 76
      5875 off 3 72
      """,
    eight_voices,
  )
}

test "in a recording of version 3, it loses its turns as was performed" with scenarios {
  expect_score(
    3,
    pipe_into_a_loop([]),
    """
      0 on 1 72 68 10 sh, 0 on 2 77 68 11 sleep, 0 on 3 76 68 12 perl, 250 off 2 77
      250 on 2 79 56 11 sleep, 500 off 1 72, 500 off 2 79, 500 off 3 76, 750 on 1 79 56 10 sh
      750 on 3 79 56 12 perl, 1000 off 3 79, 1000 on 2 77 68 14 sleep, 1000 on 4 76 68 13 bash
      1250 off 1 79, 1250 off 2 77, 1250 on 2 79 56 14 sleep, 1500 off 4 76, 1500 on 1 76 68 10 sh
      1750 off 2 79, 1750 on 4 79 56 13 bash, 2000 off 1 76, 2000 off 4 79, 2000 on 1 72 68 10 sh
      2250 on 3 79 56 12 perl, 2500 off 1 72, 2750 off 3 79, 2750 on 1 79 56 10 sh
      3000 on 3 79 68 12 perl, 3250 off 1 79, 3250 off 3 79, 3500 on 1 76 68 10 sh
      3750 on 4 79 56 13 bash, 4000 off 1 76, 4000 off 4 79, 4000 on 1 72 68 10 sh
      4000 on 3 76 68 12 perl, 4250 off 3 76, 4250 on 2 81 56 15 sleep, 4500 off 1 72, 4750 off 2 81
      4750 on 1 79 56 10 sh, 4750 on 2 72 56 15 sleep, 4750 on 4 72 56 13 bash, 5000 off 4 72
      5000 on 4 76 68 13 bash, 5250 off 1 79, 5250 off 2 72, 5250 off 4 76, 5500 on 1 76 68 10 sh
      5750 on 3 72 56 12 perl, 5875 off 1 76, 5875 off 3 72
      """,
    eight_voices,
  )
}

// `yes | cat | grep`, whose first program exits.
fn shrinking_pipeline(step: Int, is_cat_stopped: Bool) -> List<Process> {
  var processes: List<Process> = [process(10, "sh")]
  if step < 8 { processes.push(program(11, "yes", 2, [], [5])) }
  processes.push(Process { ..program(12, "cat", 2, [5], [6]), is_stopped: is_cat_stopped })
  processes + [program(13, "grep", 2, [6], [])]
}

test "the rest of a pipeline keeps its bars, even through Ctrl-Z" with scenarios {
  readings = every_eighth_note(24, step => shrinking_pipeline(step, false))
    .filter(each => not (10 < each.step < 18))
    .map(each => Reading { ..each, follows_pause: each.step == 18 })
  expect_score(
    4,
    readings,
    """
      0 on 1 72 68 10 sh, 0 on 2 79 68 11 yes, 0 on 4 79 68 13 grep, 250 off 2 79, 250 off 4 79
      250 on 2 76 56 11 yes, 250 on 4 76 56 13 grep, 500 off 1 72, 750 off 2 76, 750 off 4 76
      750 on 1 79 56 10 sh, 750 on 2 72 56 11 yes, 750 on 4 72 56 13 grep, 1000 off 2 72
      1250 off 1 79, 1250 off 4 72, 1250 on 4 76 56 13 grep, 1375 off 4 76, 2250 on 3 76 56 12 cat
      2750 off 3 76, 2750 on 1 79 56 10 sh, 2750 on 3 74 56 12 cat, 3250 off 1 79, 3250 off 3 74
      3250 on 3 76 56 12 cat, 3500 on 1 76 68 10 sh, 3750 off 3 76, 3750 on 3 72 56 12 cat
      4000 off 1 76, 4000 off 3 72, 4000 on 1 72 68 10 sh, 4250 on 4 76 56 13 grep, 4500 off 1 72
      4750 off 4 76, 4750 on 1 79 56 10 sh, 4750 on 4 72 56 13 grep, 5250 off 1 79, 5250 off 4 72
      5250 on 4 76 56 13 grep, 5500 on 1 76 68 10 sh, 5750 off 4 76, 5750 on 4 74 56 13 grep
      5875 off 1 76, 5875 off 4 74
      """,
    eight_voices,
  )
}

test "a pipeline starts afresh once a stop has broken it" with scenarios {
  readings = every_eighth_note(32, step => shrinking_pipeline(step, 28 <= step < 32))
  expect_score(
    4,
    readings,
    """
      0 on 1 72 68 10 sh, 0 on 2 79 68 11 yes, 0 on 4 79 68 13 grep, 250 off 2 79, 250 off 4 79
      250 on 2 76 56 11 yes, 250 on 4 76 56 13 grep, 500 off 1 72, 750 off 2 76, 750 off 4 76
      750 on 1 79 56 10 sh, 750 on 2 72 56 11 yes, 750 on 4 72 56 13 grep, 1000 off 2 72
      1250 off 1 79, 1250 off 4 72, 1250 on 4 76 56 13 grep, 1500 on 1 76 68 10 sh, 1750 off 4 76
      1750 on 4 74 56 13 grep, 2000 off 1 76, 2000 off 4 74, 2000 on 1 72 68 10 sh
      2250 on 3 76 56 12 cat, 2500 off 1 72, 2750 off 3 76, 2750 on 1 79 56 10 sh
      2750 on 3 74 56 12 cat, 3250 off 1 79, 3250 off 3 74, 3250 on 3 76 56 12 cat, 3500 off 3 76
      3500 on 1 76 68 10 sh, 3750 on 4 74 56 13 grep, 4000 off 1 76, 4000 off 4 74
      4000 on 1 72 68 10 sh, 4000 on 2 76 68 12 cat, 4250 off 2 76, 4250 on 2 76 56 12 cat
      4500 off 1 72, 4750 off 2 76, 4750 on 1 79 56 10 sh, 4750 on 2 74 56 12 cat, 5250 off 1 79
      5250 off 2 74, 5250 on 2 76 56 12 cat, 5500 on 1 76 68 10 sh, 5750 off 2 76
      5750 on 2 72 56 12 cat, 6000 off 1 76, 6000 off 2 72, 6000 on 1 72 68 10 sh
      6250 on 4 76 56 13 grep, 6500 off 1 72, 6750 off 4 76, 6750 on 1 79 56 10 sh
      6750 on 4 72 56 13 grep, 7250 off 1 79, 7250 off 4 72, 7250 on 4 76 56 13 grep
      7500 on 1 76 68 10 sh, 7750 off 4 76, 7750 on 4 74 56 13 grep, 7875 off 1 76, 7875 off 4 74
      """,
    eight_voices,
  )
}

test "a new pipe between two voices that keep the same bars leaves them sharing those"
    with scenarios {
  readings = every_eighth_note(16, step => {
    bridge: List<Size> = if step < 8 { [] } else { [7] }
    [
      process(10, "sh"),
      program(11, "yes", 2, [], [5]),
      program(12, "cat", 2, [5], bridge),
      program(13, "perl", 3, [], [6]),
      program(14, "grep", 3, [6] + bridge, []),
    ]
  })

  expect_score(
    4,
    readings,
    """
      0 on 1 72 68 10 sh, 0 on 2 79 68 11 yes, 0 on 4 76 68 13 perl, 250 off 2 79, 250 off 4 76
      250 on 2 76 56 11 yes, 250 on 4 76 56 13 perl, 500 off 1 72, 750 off 2 76, 750 off 4 76
      750 on 1 79 56 10 sh, 750 on 2 72 56 11 yes, 750 on 4 74 56 13 perl, 1000 off 2 72
      1000 off 4 74, 1000 on 2 79 68 11 yes, 1000 on 4 79 68 13 perl, 1250 off 1 79, 1500 off 2 79
      1500 off 4 79, 1500 on 1 76 68 10 sh, 1750 on 2 76 56 11 yes, 1750 on 4 72 56 13 perl
      2000 off 1 76, 2000 off 2 76, 2000 off 4 72, 2000 on 1 72 68 10 sh, 2000 on 3 79 68 12 cat
      2000 on 5 79 68 14 grep, 2500 off 1 72, 2500 off 3 79, 2500 off 5 79, 2750 on 1 79 56 10 sh
      2750 on 3 76 56 12 cat, 2750 on 5 72 56 14 grep, 3250 off 1 79, 3250 off 3 76, 3250 off 5 72
      3250 on 3 76 56 12 cat, 3250 on 5 76 56 14 grep, 3500 on 1 76 68 10 sh, 3750 off 3 76
      3750 off 5 76, 3750 on 3 72 56 12 cat, 3750 on 5 74 56 14 grep, 3875 off 1 76, 3875 off 3 72
      3875 off 5 74
      """,
    eight_voices,
  )
}

test "a folded process lends its load, memory and pipe to its parent until it stops"
    with scenarios {
  readings = every_eighth_note(16, step => [
    process(10, "sh"),
    process(11, "make"),
    Process { ..process(12, "cat"), reads: [5] },
    Process {
      ..process(13, "cc", parent: 1),
      cpu_ms: 125 * min(step, 24),
      memory_kib: 20_000,
      is_stopped: step >= 24,
      writes: [5],
    },
  ])
  expect_score(
    4,
    readings,
    """
      0 on 1 75 68 10 sh, 0 on 2 59 71 11 make, 250 off 2 59, 250 on 2 55 67 11 make, 500 off 1 75
      500 off 2 55, 500 on 2 55 84 11 make, 750 off 2 55, 750 on 1 83 56 10 sh
      750 on 2 51 77 11 make, 1000 off 2 51, 1000 on 2 57 92 11 make, 1250 off 1 83, 1250 off 2 57
      1250 on 2 53 83 11 make, 1500 off 2 53, 1500 on 1 79 68 10 sh, 1500 on 2 51 97 11 make
      1750 off 2 51, 1750 on 2 53 86 11 make, 2000 off 1 79, 2000 off 2 53, 2000 on 1 75 68 10 sh
      2000 on 3 81 68 12 cat, 2500 off 1 75, 2500 off 3 81, 2500 on 3 75 68 12 cat
      2750 on 1 83 56 10 sh, 3000 off 3 75, 3000 on 2 81 68 11 make, 3250 off 1 83
      3250 on 3 79 56 12 cat, 3500 off 2 81, 3500 on 1 79 68 10 sh, 3500 on 2 75 68 11 make
      3750 off 3 79, 3750 on 3 75 56 12 cat, 3875 off 1 79, 3875 off 2 75, 3875 off 3 75
      """,
    Settings { ..c_major, key: :e_flat, scale: :whole_tone, voices: 3 },
  )
}

// Two cousins wait for the voice of `sleep`. The younger has the lower pid and the earlier parent.
fn waiting_cousins() -> List<Reading> {
  every_eighth_note(8, step => {
    var processes: List<Process> = [process(10, "sh")]
    for pid in [11, 12] {
      processes.push(Process { ..process(pid, "bash"), started: 2 })
    }

    if step < 6 {
      processes.push(Process { ..process(13, "sleep"), started: 2 })
    }

    if step >= 4 {
      processes.push(Process { ..process(15, "young", parent: 1), started: 45 })
    }

    if step >= 2 {
      processes.push(Process { ..process(900, "old", parent: 2), started: 20 })
    }

    processes
  })
}

test "a free voice goes to the older cousin" with scenarios {
  expect_score(4, waiting_cousins(), """
    0 on 1 72 68 10 sh, 0 on 2 81 68 11 bash, 0 on 3 81 68 12 bash, 0 on 4 77 68 13 sleep
    250 off 4 77, 250 on 4 79 56 13 sleep, 500 off 1 72, 500 off 2 81, 500 off 3 81
    500 on 2 76 71 11 bash, 500 on 3 72 71 12 bash, 750 off 4 79, 750 on 1 79 56 10 sh
    750 on 4 72 56 900 old, 1000 off 2 76, 1000 off 3 72, 1000 on 2 76 71 11 bash
    1000 on 3 72 68 12 bash, 1250 off 1 79, 1250 off 4 72, 1250 on 4 72 56 900 old, 1500 off 2 76
    1500 off 3 72, 1500 on 1 76 68 10 sh, 1750 off 4 72, 1750 on 2 79 59 11 bash
    1750 on 3 79 56 12 bash, 1875 off 1 76, 1875 off 2 79, 1875 off 3 79
    """)
}

test "in a recording of version 3, it goes to the younger as was performed" with scenarios {
  expect_score(3, waiting_cousins(), """
    0 on 1 72 68 10 sh, 0 on 2 81 68 11 bash, 0 on 3 81 68 12 bash, 0 on 4 77 68 13 sleep
    250 off 4 77, 250 on 4 79 56 13 sleep, 500 off 1 72, 500 off 2 81, 500 off 3 81
    500 on 2 76 71 11 bash, 500 on 3 72 71 12 bash, 750 off 4 79, 750 on 1 79 56 10 sh
    750 on 4 79 56 15 young, 1000 off 2 76, 1000 off 3 72, 1000 off 4 79, 1000 on 2 76 68 11 bash
    1000 on 3 72 71 12 bash, 1000 on 4 76 68 15 young, 1250 off 1 79, 1500 off 2 76, 1500 off 3 72
    1500 off 4 76, 1500 on 1 76 68 10 sh, 1500 on 4 76 68 15 young, 1750 on 2 79 56 11 bash
    1750 on 3 79 59 12 bash, 1875 off 1 76, 1875 off 2 79, 1875 off 3 79, 1875 off 4 76
    """)
}

test "a process's name can't forge an event" with scenarios {
  with_tool(() => {
    write_file("take", short_take("a\n0 on 1 é"))
    expect run_command("replay take --fast").stdout.contains(" 2 a_0_on_1__\n")
  })
}
