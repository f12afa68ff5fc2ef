// These tests run the real main on a simulated machine.
import server/scenarios {
  CommandResult, HostProcess, read_file, remove_file, run_command, set_disk_fault, start_command,
  wait, write_file,
}
import unix { SignalKind }
import ./recording { encode_reading, encode_settings }
import ./samples { c_major, process, reading, stat }

fn with_tool(scene: fn()) { scenarios.run(main, autostart: false, scene) }

// A shell plays for a bar, and has a child from the third step to the fourth.
fn short_take(child_name: Str = "ls") -> Text {
  var text = "{encode_settings(c_major)}\n"
  for step in 0..16 {
    descendants = if 2 <= step < 4 { [process(2, child_name)][..] } else { [] }
    text.add("{encode_reading(reading(step, descendants))}\n")
  }

  text
}

const short_score = """
  0 on 1 72 68 1 sh
  250 on 2 79 56 2 ls
  500 off 1 72
  500 off 2 79
  750 on 1 79 56 1 sh
  1250 off 1 79
  1500 on 1 76 68 1 sh
  2000 off 1 76

  """

// Reads a score as a synthesizer would, and checks that its notes pair up and all end.
fn expect_every_note_ends(score: Str) {
  var sounding = Map<Text, Text>()
  for line in score.lines() {
    match line.words().list()[..] {
      [_, "on", voice, pitch, _, _, _] => {
        expect not sounding.has(voice)
        sounding[voice] = pitch
      }
      [_, "off", voice, pitch] => expect sounding.swap_remove(voice) == pitch
      else => panic("a line isn't an event")
    }
  }

  expect sounding.is_empty()
}

test "a replay prints each event at its time, or all at once" with scenarios {
  with_tool(() => {
    write_file("take", short_take())
    expect run_command("replay take --fast") == CommandResult { stdout: short_score }

    player = start_command("replay take")
    wait(700ms)
    expect player.stdout().lines() == short_score.lines().first_items(4)
    expect player.wait_for_exit(2s) == 0 and player.stdout() == short_score
  })
}

test "a signal ends the notes of a replay" with scenarios {
  with_tool(() => {
    write_file("take", short_take())
    player = start_command("replay take")
    wait(300ms)
    player.signal(each(:int, :term, :hup, :quit))
    expect player.wait_for_exit(1s) is some(code) and code > 128
    expect player.stdout().lines().size == 4 and player.stderr() == ""
    expect_every_note_ends(player.stdout())
  })
}

test "a process's name can't forge an event" with scenarios {
  with_tool(() => {
    write_file("take", short_take("a\n0 on 1 é"))
    expect run_command("replay take --fast").stdout.contains(" 2 a_0_on_1__\n")
  })
}

test "a damaged recording is played up to the damage, and its notes end" with scenarios {
  with_tool(() => {
    write_file("take", short_take().replace(`"step":2,`, `"step":1,`))
    expect run_command("replay take --fast") == CommandResult {
      exit_code: 1,
      stdout: "0 on 1 72 68 1 sh\n250 off 1 72\n",
      stderr: "treeplay: line 4 of the recording: its step isn't after the one before\n",
    }
  })
}

test "no damage leaves a note hanging" (position: u16, new_byte: u8?) with scenarios {
  var damaged = short_take().into_bytes()
  at = Int(position) % damaged.size
  if new_byte is some(byte) { damaged[at] = byte } else { damaged.truncate(at) }
  with_tool(() => {
    write_file("take", damaged)
    outcome = run_command("replay take --fast")
    expect outcome.exit_code == if outcome.stderr == "" { 0 } else { 1 }
    expect_every_note_ends(outcome.stdout)
  })
}

test "a missing or empty recording is reported" with scenarios {
  with_tool(() => {
    write_file("empty", "")
    expect run_command("replay empty").stderr
      == "treeplay: line 1 of the recording: the file is empty\n"
    expect run_command("replay x")
      == CommandResult { exit_code: 1, stderr: "treeplay: \"x\": no such file or folder\n" }
  })
}

// Starts to play a shell that has one child, and lets a second go by.
fn start_playing(options: Str = "") -> HostProcess {
  write_file("/proc/7000/stat", stat(7000, "sh", 1))
  write_file("/proc/7001/stat", stat(7001, "yes", 7000))
  player = start_command("play 7000 take {options}")
  wait(1030ms)
  expect player.stdout().contains(" 7001 yes\n")
  player
}

fn expect_faithful_replay(player: HostProcess) {
  expect_every_note_ends(player.stdout())
  expect run_command("replay take --fast") == CommandResult { stdout: player.stdout() }
}

test "a performance ends with its shell, and replays exactly" with scenarios {
  with_tool(() => {
    player = start_playing("--tempo 133 --key f-sharp --scale dorian --voices 2")
    remove_file("/proc/7001/stat")
    wait(1s)
    remove_file("/proc/7000/stat")
    expect player.wait_for_exit(1s) == 0
    expect read_file("take")?.lines().first()
      == encode_settings(Settings { tempo: 133, key: :f_sharp, scale: :dorian, voices: 2 })
    expect_faithful_replay(player)
  })
}

test "a signal at any moment ends a performance's notes" (delay_ms: u8) with scenarios {
  with_tool(() => {
    player = start_playing()
    wait(Duration.from_ms(delay_ms))
    player.signal(:int)
    expect player.wait_for_exit(1s) == 130
    expect_faithful_replay(player)
  })
}

// By signal(7), these are the signals that don't end a program.
const harmless: List<SignalKind> = [:chld, :cont, :urg, :winch, :stop, :tstp, :ttin, :ttou]

test "every fatal signal that can be caught ends the notes first" with scenarios {
  signal = each(SignalKind.all.filter(kind => kind.can_be_received and not harmless.has(kind)))
  with_tool(() => {
    player = start_playing()
    player.signal(signal)
    expect player.wait_for_exit(1s) == 128 + signal.number
    expect_faithful_replay(player)
  })
}

test "a second Ctrl-C doesn't cut off the last notes' endings" with scenarios {
  first = each(SignalKind.int, :term, :usr1)
  with_tool(() => {
    player = start_playing("--tempo 20")
    player.signal(first)
    wait(250ms)
    expect player.exit_code() is none
    player.signal(:int)
    expect player.wait_for_exit(1s) == 128 + first.number
    expect_faithful_replay(player)
  })
}

test "a full disk ends a performance's notes, and what was played replays" with scenarios {
  with_tool(() => {
    player = start_playing()
    set_disk_fault(:full)
    expect player.wait_for_exit(1s) == 1 and player.stderr().contains("full")
    set_disk_fault(:ok)
    expect_faithful_replay(player)
  })
}

test "a performance stops when the synthesizer goes away" with scenarios {
  with_tool(() => {
    player = start_playing()
    player.close_output()
    expect player.wait_for_exit(2s) == 1 and player.stderr().contains("closed")
  })
}

test "a second performance can't take the first one's recording" with scenarios {
  with_tool(() => {
    player = start_playing()
    second = run_command("play 7000 take")
    expect second.exit_code == 1 and second.stdout == "" and second.stderr.contains("exists")
    remove_file("/proc/7000/stat")
    expect player.wait_for_exit(1s) == 0
    expect_faithful_replay(player)
  })
}

test "a wrong pid or option records nothing" with scenarios {
  with_tool(() => {
    write_file("/proc/7000/stat", stat(7000, "sh", 1))
    expect run_command("play 5 take")
      == CommandResult { exit_code: 1, stderr: "treeplay: no running process has the pid 5\n" }
    for option in ["--tempo 19", "--tempo 301", "--voices 0", "--voices 17", "--key h"] {
      expect run_command("play 7000 take {option}").exit_code == 2
    }

    expect read_file("take") is none
  })
}
