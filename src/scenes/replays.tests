// Replays recordings that are whole, have gaps or are damaged.
import server/scenarios { CommandResult, run_command, start_command, wait, write_file }
import /src/main { with_tool }
import /src/recording { encode_reading }
import /src/samples { process, reading }
import /src/versions { Version }
import ./helpers/listener { slack_ms, start_listening }
import ./helpers/player { expect_every_note_ends }
import ./helpers/takes {
  header_of_unknown_version, paused_and_damaged_take, short_score, short_take, take_of,
}

test "a replay prints each event at its time, or all at once" with scenarios {
  with_tool(() => {
    write_file("take", short_take())
    expect run_command("replay take --fast") == CommandResult { stdout: short_score }

    player = start_command("replay take")
    wait(700ms)
    expect player.stdout().lines() == short_score.lines().first_items(4)
    expect player.wait_for_exit(2s) == 0 and player.stdout() == short_score
  })
}

// The performance was held up just after its first step.
fn take_with_a_gap(version: Version) -> Text {
  take_of(version, [reading(0, []), reading(100, [])])
}

test "a replay ends a note after a beat, without waiting for the next reading" with scenarios {
  with_tool(() => {
    write_file("take", take_with_a_gap(2))
    score = "0 on 1 72 68 1 sh\n500 off 1 72\n"
    expect run_command("replay take --fast") == CommandResult { stdout: score }

    var listener = start_listening("replay take")
    listener.listen_until(600)
    expect listener.player.stdout() == score
    listener.expect_late_by_at_most(slack_ms)
    expect listener.player.wait_for_exit(13s) == 0 and listener.player.stdout() == score
  })
}

test "a recording of version 1 keeps the long note that was performed" with scenarios {
  with_tool(() => {
    write_file("take", take_with_a_gap(1))
    expect run_command("replay take --fast")
      == CommandResult { stdout: "0 on 1 72 68 1 sh\n12500 off 1 72\n" }
  })
}

test "a recording of an unknown version isn't played" with scenarios {
  with_tool(() => {
    line = encode_reading(reading(0, [process(11, "sleep")]))
    write_file("take", header_of_unknown_version(99) + "{line}\n")
    outcome = run_command("replay take --fast")
    expect outcome.exit_code == 1 and outcome.stdout == "" and outcome.stderr.contains("version")
  })
}

test "a damaged recording is played up to the damage, and its notes end" with scenarios {
  with_tool(() => {
    write_file("take", short_take().replace(`"step":2,`, `"step":1,`))
    expect run_command("replay take --fast") == CommandResult {
      exit_code: 1,
      stdout: "0 on 1 72 68 1 sh\n250 off 1 72\n",
      stderr: "treeplay: line 4 of the recording: its step isn't after the one before\n",
    }
  })
}

test "a timed replay plays a recorded pause, and then stops at damage" with scenarios {
  score = """
    0 on 1 72 68 10 sh, 0 on 2 77 68 11 sleep, 200 off 1 72, 200 off 2 77, 300 on 1 79 56 10 sh
    350 off 1 79, 600 on 1 76 68 10 sh, 600 on 2 72 68 11 sleep, 800 off 1 76, 800 off 2 72
    800 on 1 72 68 10 sh, 850 off 1 72
    """
  with_tool(() => {
    write_file("take", paused_and_damaged_take())
    outcome = run_command("replay take")
    expect outcome.exit_code == 1 and outcome.stderr.contains("line 6")
    expect outcome.stdout == score.replace(", ", "\n") + "\n"
  })
}

test "no damage leaves a note hanging" (position: u16, new_byte: u8?) with scenarios {
  var damaged = short_take().into_bytes()
  at = Int(position) % damaged.size
  if new_byte is some(byte) { damaged[at] = byte } else { damaged.truncate(at) }
  with_tool(() => {
    write_file("take", damaged)
    outcome = run_command("replay take --fast")
    expect outcome.exit_code == if outcome.stderr == "" { 0 } else { 1 }
    expect_every_note_ends(outcome.stdout)
  })
}

test "a missing or empty recording is reported" with scenarios {
  with_tool(() => {
    write_file("empty", "")
    expect run_command("replay empty").stderr
      == "treeplay: line 1 of the recording: the file is empty\n"
    expect run_command("replay x")
      == CommandResult { exit_code: 1, stderr: "treeplay: \"x\": no such file or folder\n" }
  })
}
