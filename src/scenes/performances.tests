// What a performance hears of its family, and what it records when something fails.
import server/scenarios {
  main_host, read_file, remove_file, run_command, set_disk_fault, start_command, wait, write_file,
}
import /src/main { with_tool }
import /src/music { Settings }
import /src/samples { stat, with_times }
import ./helpers/player { expect_faithful_replay, expect_recorded_settings, ms_of, start_playing }

test "a performance ends with its shell, and replays exactly" with scenarios {
  with_tool(() => {
    player = start_playing("--tempo 133 --key f-sharp --scale dorian --voices 2")
    remove_file("/proc/7001/stat")
    wait(1s)
    remove_file("/proc/7000/stat")
    expect player.wait_for_exit(1s) == 0
    expect_recorded_settings(Settings { tempo: 133, key: :f_sharp, scale: :dorian, voices: 2 })
    expect_faithful_replay(player)
  })
}

test "a loop of brief commands sounds as busy as it is" with scenarios {
  (percent, fewest, most) = each((99, 14, 16), (6, 5, 9))
  with_tool(() => {
    shell = stat(7000, "bash", 1)
    write_file("/proc/7000/stat", with_times(shell, 0, 0))
    player = start_command("play 7000 take")
    for tick in 0..800 {
      write_file("/proc/7000/stat", with_times(shell, 0, tick * percent / 100))
      wait(10ms)
    }

    remove_file("/proc/7000/stat")
    expect player.wait_for_exit(1s) == 0
    expect_faithful_replay(player)
    for bar in 1..4 {
      notes =
        player.stdout().lines().count(line => line.contains(" on ") and ms_of(line) / 2000 == bar)
      expect fewest <= notes <= most
    }
  })
}

test "a child that's waited for in the middle of a sample isn't heard again" with scenarios {
  (child, between) = each((6998, 6999), (7002, 7001))
  with_tool(() => {
    (shell, worker) = (stat(7000, "sh", 1), stat(child, "yes", 7000))
    write_file("/proc/7000/stat", with_times(shell, 0, 0))
    write_file("/proc/{between}/stat", stat(between, "stranger", 1))
    write_file("/proc/{child}/stat", with_times(worker, 0, 0))
    player = start_command("play 7000 take")
    wait(500ms)
    write_file("/proc/{child}/stat", with_times(worker, 50, 0))
    wait(500ms)
    set_disk_fault(:stalled("/proc/{between}/stat"))
    wait(200ms)
    main_host().edit_disk(disk => {
      disk.files.swap_remove("/proc/{child}/stat")
      disk.folders.swap_remove("/proc/{child}")
      disk.files["/proc/7000/stat"] = with_times(shell, 0, 50).into_bytes()
    })

    set_disk_fault(:ok)
    wait(3s)
    player.signal(:int)
    expect player.wait_for_exit(1s) == 130
    expect player.stdout().lines().filter(line => line.ends_with(" sh")).map(ms_of)
      == [0, 750, 1500, 2000, 2750, 3500, 4000]
  })
}

test "a process keeps its voice in every state but stopped, even if a debugger holds it"
    with scenarios {
  state = each("t", "T", "R", "D", "I")
  with_tool(() => {
    player = start_playing()
    write_file("/proc/7001/stat", stat(7001, "yes", 7000, state))
    wait(3s)
    player.signal(:int)
    expect player.wait_for_exit(1s) == 130
    notes =
      player.stdout().lines().count(line => line.ends_with(" yes") and ms_of(line) / 2000 == 1)
    expect notes == if state == "T" { 0 } else { 3 }
  })
}

// The claims take the order of the keys on trust. The shell's first note is the key's own.
test "each key that can be asked for is the one that's heard" with scenarios {
  names = ["c", "c-sharp", "d", "e-flat", "e", "f", "f-sharp", "g", "a-flat", "a", "b-flat", "b"]
  semitones = each(0..12)
  with_tool(() => {
    player = start_playing("--key {names[semitones]}")
    expect player.stdout().starts_with("0 on 1 {72 + semitones} ")
    player.signal(:int)
    expect player.wait_for_exit(1s) == 130
  })
}

test "a full disk ends a performance's notes, and what was played replays" with scenarios {
  with_tool(() => {
    player = start_playing()
    set_disk_fault(:full)
    expect player.wait_for_exit(1s) == 1 and player.stderr().contains("full")
    set_disk_fault(:ok)
    expect_faithful_replay(player)
  })
}

test "a disk that fills in the middle of a line leaves a recording that replays" with scenarios {
  room = each(1, 100, 400)
  with_tool(() => {
    player = start_playing()
    main_host().edit_disk(disk => { disk.free_bytes = room })
    expect player.wait_for_exit(1s) == 1 and player.stderr().contains("full")
    expect_faithful_replay(player)
  })
}

test "a performance stops when the synthesizer goes away" with scenarios {
  with_tool(() => {
    player = start_playing()
    player.close_output()
    expect player.wait_for_exit(2s) == 1 and player.stderr().contains("closed")
  })
}

test "a recording survives a power cut, however its performance ended" with scenarios {
  ending = each("shell", "signal", "synthesizer", "failure")
  with_tool(() => {
    player = start_playing()
    match ending {
      "shell" => remove_file("/proc/7000/stat")
      "signal" => player.signal(:int)
      "synthesizer" => player.close_output()
      else => write_file("/proc/7001/stat", "nonsense")
    }

    expect player.wait_for_exit(2s) is not none
    recorded = read_file("take") else panic("nothing was recorded")
    scenarios.power_loss()
    expect read_file("take") == recorded
  })
}

test "a second performance can't take the first one's recording" with scenarios {
  with_tool(() => {
    player = start_playing()
    second = run_command("play 7000 take")
    expect second.exit_code == 1 and second.stdout == "" and second.stderr.contains("exists")
    remove_file("/proc/7000/stat")
    expect player.wait_for_exit(1s) == 0
    expect_faithful_replay(player)
  })
}
