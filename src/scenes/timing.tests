// When each line is printed, even after a stall or a SIGSTOP has held the player up.
import sim
import server/scenarios { set_disk_fault, write_file }
import /src/main { with_tool }
import ./helpers/listener { slack_ms, start_listening }
import ./helpers/player { expect_faithful_replay }
import ./helpers/takes { quick_take, short_score, short_take }

test "every step's events are printed when they're due, live and in a replay" with scenarios {
  tempo = each(133, 300)
  with_tool(() => {
    var live = start_listening("play 7000 take --tempo {tempo}")
    live.listen_until(1020)
    live.interrupt()
    live.expect_late_by_at_most(slack_ms)
    for step in 0..10 {
      expect live.starts().any(start => start.due_ms == step * 15_000 / tempo)
    }

    var again = start_listening("replay take")
    again.listen_until(1200)
    expect again.arrivals.size == live.arrivals.size
    again.expect_late_by_at_most(slack_ms)
  })
}

// At this tempo a step is 50 ms. At 110 ms the player is sampling for the step at 150, and at 140
// it's waiting for that step.
test "a step that would be over half a step late is skipped" with scenarios {
  (stopped_ms, resumed_ms, next_ms) = each(
    (140, 170, 150),
    (140, 180, 200),
    (140, 205, 300),
    (110, 170, 200),
    (110, 180, 200),
    (110, 205, 300),
    (110, 230, 300),
    (110, 1030, 1100),
  )
  with_tool(() => {
    var listener = start_listening("play 7000 take --tempo 300")
    listener.listen_until(stopped_ms)
    listener.player.signal(:stop)
    listener.listen_until(resumed_ms)
    listener.player.signal(:cont)
    listener.listen_until(next_ms + 110)
    listener.interrupt()
    expect listener.starts().first_where(start => start.due_ms > 100)?.due_ms == next_ms
    for arrival in listener.arrivals {
      // An ending can't be skipped, so it comes with the next step that's played.
      was_skipped = 100 < arrival.due_ms < next_ms
      expect not was_skipped or arrival.line.contains(" off ")
      expect -slack_ms
        <= arrival.heard_ms - (if was_skipped { next_ms } else { arrival.due_ms })
        <= 25
    }
  })
}

// The reading at 150 ms waits for the simulated disk, which tries again at 180, 220, 300 and 460.
test "notes that a stalled disk has held up still come out on a step" with scenarios {
  (freed_ms, expected_ms) = each((175, 200), (215, 250), (455, 500))
  with_tool(() => {
    var listener = start_listening("play 7000 take --tempo 300")
    listener.listen_until(110)
    set_disk_fault(:stalled("take"))
    listener.listen_until(freed_ms)
    set_disk_fault(:ok)
    listener.listen_until(expected_ms + 110)
    listener.interrupt()
    held_up = listener.starts().first_where(start => start.due_ms == 150) else panic("it was lost")
    expect (held_up.heard_ms - expected_ms).abs() <= slack_ms
  })
}

// A step is 50 ms, and the sample that's held up begins at 150.
test "a sample that takes over a step doesn't put notes off the beat" with scenarios {
  freed_ms = each(175, 215, 295, 455)
  with_tool(() => {
    var listener = start_listening("play 7000 take --tempo 300")
    listener.listen_until(110)
    set_disk_fault(:stalled("/proc/7000/stat"))
    listener.listen_until(freed_ms)
    set_disk_fault(:ok)
    listener.listen_until(610)
    listener.interrupt()
    expect listener.starts().last()?.due_ms == 600
    for start in listener.starts() { expect (start.heard_ms - start.due_ms).abs() <= slack_ms }
  })
}

test "the last notes end on a step, even if theirs was missed" with scenarios {
  with_tool(() => {
    var listener = start_listening("play 7000 take --tempo 300")
    listener.listen_until(110)
    listener.player.signal(:stop)
    listener.listen_until(315)
    listener.player.signal(:int)
    listener.player.signal(:cont)
    listener.interrupt()
    ending = listener.arrivals.last() else panic("nothing was played")
    expect ending.due_ms == 150 and (ending.heard_ms - 350).abs() <= slack_ms
  })
}

test "a replay that was held up doesn't play all that it missed at once" with scenarios {
  with_tool(() => {
    write_file("take", short_take())
    var listener = start_listening("replay take")
    listener.listen_until(60)
    listener.player.signal(:stop)
    listener.listen_until(1560)
    listener.player.signal(:cont)
    listener.listen_until(3600)
    expect listener.player.stdout() == short_score
    for at, expected_ms in [0, 1750, 2250, 3000] {
      expect (listener.starts()[at].heard_ms - expected_ms).abs() <= slack_ms
    }
  })
}

test "wherever a replay is held up, each note keeps its place in the beat" (
  stopped_ms: u8,
  held_ms: u8,
) with scenarios {
  sim.set_max_delay(0ms)  // No program could keep time if it were stopped inside a print.
  with_tool(() => {
    write_file("take", quick_take([0, 1, 2, 6, 7, 8]))
    var listener = start_listening("replay take")
    listener.listen_until(stopped_ms)
    listener.player.signal(:stop)
    listener.listen_until(Int(stopped_ms) + 80 + held_ms)  // At least one step is missed.
    listener.player.signal(:cont)
    listener.listen_until(900)
    expect listener.player.exit_code() == 0
    expect_faithful_replay(listener.player)

    for start in listener.starts() {
      late_ms = start.heard_ms - start.due_ms + slack_ms
      expect 0 <= late_ms and late_ms % 200 <= 2 * slack_ms
    }
  })
}
