// Ctrl-Z ends the notes and then stops the player, if there's a shell to continue it. What it does
// to MIDI's shared pitches is in midi_output.tests.
import unix { SignalKind }
import server/scenarios {
  read_file, remove_file, run_command, set_disk_fault, start_command, wait, write_file,
}
import /src/main { with_tool }
import /src/samples { status }
import /src/versions { Version }
import ./helpers/listener { Arrival, Listener, slack_ms, start_listening }
import ./helpers/player { expect_every_note_ends, expect_faithful_replay, ms_of, start_playing }
import ./helpers/takes { quick_take, short_score, short_take }

// Only a step that the player wakes up to may be late, by half of a step of 50 ms.
fn Listener.allowance_ms(self, arrival: Arrival) -> Int {
  is_waking = @continued_ms.any(ms => 0 <= arrival.heard_ms - ms <= slack_ms)
  slack_ms + if is_waking { 25 } else { 0 }
}

// Sends Ctrl-Z, and continues the player `stopped_ms` after it has to have stopped. Returns the
// lines that came meanwhile. A step is 50 ms.
fn Listener.suspend(edit self, stopped_ms: Int) -> List<Arrival> {
  (sent_ms, earlier) = (@now_ms(), @player.stdout().lines().size)
  @player.signal(:tstp)
  @listen_until(sent_ms + 100 + slack_ms)
  score = @player.stdout()
  expect_every_note_ends(score)
  @listen_until(@now_ms() + stopped_ms + 1)
  expect @player.stdout() == score and @player.exit_code() is none
  @player.signal(:cont)
  @continued_ms.push(@now_ms())
  for arrival in @arrivals[earlier..] {
    expect (arrival.heard_ms + slack_ms) % 50 <= slack_ms + @allowance_ms(arrival)
  }

  copy @arrivals[earlier..]
}

test "whenever Ctrl-Z comes, a performance falls silent, goes on, and replays exactly" (
  suspensions: [(u8, u8); 2],
) with scenarios {
  set_time_limit(120s)
  with_tool(() => {
    var live = start_listening("play 7000 take --tempo 300")
    for (delay_ms, stopped_ms) in suspensions {
      live.listen_until(live.now_ms() + delay_ms)
      _ = live.suspend(stopped_ms)
    }

    continued_ms = live.now_ms()
    live.listen_until(continued_ms + 120)
    live.interrupt()
    expect live.starts().any(start => start.due_ms >= continued_ms)
    expect live.arrivals.map(arrival => arrival.due_ms).is_sorted()
    for start in live.starts() {
      expect -slack_ms <= start.heard_ms - start.due_ms <= live.allowance_ms(start)
    }

    var again = start_listening("replay take")
    again.listen_until(continued_ms + 200)
    expect again.player.stdout() == live.player.stdout()
    again.expect_late_by_at_most(slack_ms)
  })
}

test "whenever Ctrl-Z comes, a replay ends its notes early, and changes no other line" (
  version: Version,
  delay_ms: u8,
  stops_ms: [u8; 2],
) with scenarios {
  set_time_limit(120s)
  with_tool(() => {
    write_file("take", quick_take([0, 1, 2, 8, 9, 30], version))
    var expected = run_command("replay take --fast").stdout.lines().map(line => copy line)
    var listener = start_listening("replay take")
    listener.listen_until(delay_ms)
    for stopped_ms in stops_ms {
      for arrival in listener.suspend(stopped_ms) {
        expect (arrival.heard_ms - arrival.due_ms + slack_ms) % 200
          <= slack_ms + listener.allowance_ms(arrival)

        // It takes the place of the same event, which may have been due later.
        at = listener.arrivals.find(arrival) else panic("it never came")
        later = expected[at..].find_where(line => line.cut(' ').1 == arrival.line.cut(' ').1)
        expect ms_of(expected.remove(at + (later else panic("it's not in the score"))))
          >= arrival.due_ms
        expected.insert(at, arrival.line)
      }
    }

    listener.listen_until(2400)
    expect listener.player.exit_code() == 0
      and listener.player.stdout() == expected.join("\n") + "\n"
    expect expected.map(line => ms_of(line)).is_sorted()
    for start in listener.starts() {
      late_ms = start.heard_ms - start.due_ms + slack_ms
      expect 0 <= late_ms and late_ms % 200 <= slack_ms + listener.allowance_ms(start)
    }
  })
}

test "Ctrl-Z ends a performance's notes, whichever file has stalled and whenever" (
  stall_ms: u8,
  signal_ms: u8,
  is_killed: Bool,
) with scenarios {
  set_time_limit(120s)
  path = each("take", "/proc/7000/stat")
  with_tool(() => {
    var listener = start_listening("play 7000 take --tempo 300")
    listener.listen_until(stall_ms)
    set_disk_fault(:stalled(path))
    listener.listen_until(listener.now_ms() + signal_ms)
    _ = listener.suspend(50)
    if is_killed { listener.player.signal(:int) }
    set_disk_fault(:ok)
    listener.listen_until(listener.now_ms() + 600)
    listener.interrupt()
  })
}

test "a reading that the disk held up through Ctrl-Z isn't played late, even after a pause"
    with scenarios {
  with_tool(() => {
    var listener = start_listening("play 7000 take --tempo 300")
    if each(false, true) { _ = listener.suspend(50) }
    set_disk_fault(:stalled("take"))
    listener.listen_until(320)
    _ = listener.suspend(50)
    set_disk_fault(:ok)
    listener.listen_until(1200)
    listener.interrupt()
    for start in listener.starts() { expect (start.heard_ms - start.due_ms).abs() <= slack_ms }
  })
}

fn orphan_the_tool() {
  write_file("/proc/self/status", status(parent: 1, group: 60, session: 50))
}

test "with no shell to continue it, Ctrl-Z changes no line and delays none" (delay_ms: u8)
    with scenarios {
  command = each("play 7000 take --tempo 300", "replay take")
  with_tool(() => {
    if command == "replay take" { write_file("take", quick_take([0, 1, 2, 6, 7, 8, 10])) }
    var listener = start_listening(command)
    orphan_the_tool()
    listener.listen_until(delay_ms)
    listener.player.signal(:tstp)
    listener.listen_until(520)
    remove_file("/proc/7000/stat")
    listener.listen_until(700)
    expect listener.player.exit_code() == 0 and not listener.player.stderr().contains("plays on")
    expect read_file("take")?.contains(`"follows_pause":true`) == false
    listener.expect_late_by_at_most(slack_ms)
    expect_faithful_replay(listener.player)
  })
}

test "a player doesn't stop if its shell exits while the notes are ending" with scenarios {
  with_tool(() => {
    player = start_playing()
    player.signal(:tstp)
    wait(20ms)
    orphan_the_tool()
    wait(1s)
    player.signal(:int)
    expect player.wait_for_exit(1s) == 130
    expect_faithful_replay(player)
  })
}

test "a player that can't tell whether it may stop plays on, until Ctrl-C" with scenarios {
  is_stalled = each(false, true)
  with_tool(() => {
    player = start_playing()
    if is_stalled {
      set_disk_fault(:stalled("/proc/self"))
    } else {
      remove_file("/proc/self/status")
    }

    player.signal(:tstp)
    wait(1s)
    expect player.stdout().contains("\n2000 on 1 ")
    expect player.stderr().contains("plays on") == not is_stalled
    player.signal(:int)
    expect player.wait_for_exit(1s) == 130
    expect_faithful_replay(player)
  })
}

test "a player that's continued before it has stopped doesn't stop" with scenarios {
  with_tool(() => {
    write_file("take", short_take())
    player = start_command("replay take")
    wait(300ms)
    player.signal(:tstp)
    wait(each(0ms, 20ms))
    player.signal(:cont)
    expect player.wait_for_exit(2s) == 0 and player.stdout() == short_score
  })
}

test "two Ctrl-Zs stop a performance once, even if its shell has just exited" with scenarios {
  has_exited = each(false, true)
  with_tool(() => {
    player = start_playing()
    if has_exited {
      wait(30ms)  // The sample that's under way has to see the shell.
      remove_file("/proc/7000/stat")
      wait(each(100ms, 213ms))  // The second is just before the last notes end.
    }

    player.signal(:tstp)
    wait(10ms)
    player.signal(:tstp)
    wait(250ms)
    if not has_exited { remove_file("/proc/7000/stat") }
    expect player.wait_for_exit(1s) is none
    expect_every_note_ends(player.stdout())
    player.signal(:cont)
    expect player.wait_for_exit(1s) == 0
    expect_faithful_replay(player)
  })
}

test "a performance that's killed while Ctrl-Z has it stopped replays exactly" with scenarios {
  signal = each(SignalKind.term, :kill)
  with_tool(() => {
    player = start_playing()
    player.signal(:tstp)
    wait(1s)
    player.signal(signal)
    player.signal(:cont)
    expect player.wait_for_exit(1s) == 128 + signal.number
    expect_faithful_replay(player)
  })
}
