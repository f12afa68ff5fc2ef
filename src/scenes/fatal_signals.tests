// Ctrl-C, and each other signal that ends a program, has to end the notes first.
import unix { SignalKind }
import server/scenarios { set_disk_fault, start_command, wait, write_file }
import /src/main { with_tool }
import /src/samples { stat }
import ./helpers/listener { start_listening }
import ./helpers/player { expect_every_note_ends, expect_faithful_replay, start_playing }
import ./helpers/takes { bulky_take, short_take }

test "a signal ends the notes of a replay" with scenarios {
  with_tool(() => {
    write_file("take", short_take())
    player = start_command("replay take")
    wait(300ms)
    player.signal(each(:int, :term, :hup, :quit))
    expect player.wait_for_exit(1s) is some(code) and code > 128
    expect player.stdout().lines().size == 4 and player.stderr() == ""
    expect_every_note_ends(player.stdout())
  })
}

test "a signal at any moment ends a performance's notes" (delay_ms: u8) with scenarios {
  with_tool(() => {
    player = start_playing()
    wait(Duration.from_ms(delay_ms))
    player.signal(:int)
    expect player.wait_for_exit(1s) == 130
    expect_faithful_replay(player)
  })
}

// By signal(7), these are the signals that don't end a program.
const harmless: List<SignalKind> = [:chld, :cont, :urg, :winch, :stop, :tstp, :ttin, :ttou]

test "every fatal signal that can be caught ends the notes first" with scenarios {
  signal = each(SignalKind.all.filter(kind => kind.can_be_received and not harmless.has(kind)))
  with_tool(() => {
    player = start_playing()
    player.signal(signal)
    expect player.wait_for_exit(1s) == 128 + signal.number
    expect_faithful_replay(player)
  })
}

test "a second Ctrl-C doesn't cut off the last notes' endings" with scenarios {
  first = each(SignalKind.int, :term, :usr1)
  with_tool(() => {
    player = start_playing("--tempo 20")
    player.signal(first)
    wait(250ms)
    expect player.exit_code() is none
    player.signal(:int)
    expect player.wait_for_exit(1s) == 128 + first.number
    expect_faithful_replay(player)
  })
}

test "Ctrl-C ends the notes while the recording's disk is stalled" with scenarios {
  with_tool(() => {
    player = start_playing()
    set_disk_fault(:stalled("take"))
    wait(1s)
    player.signal(:int)
    wait(2s)
    expect_every_note_ends(player.stdout())
    expect player.stderr().contains("the disk has stalled")
    expect player.wait_for_exit(4s) == 130
  })
}

test "a reading that's being saved at Ctrl-C is both kept and played, or neither" (
  signal_ms: u8,
  freed_ms: u8,
) with scenarios {
  with_tool(() => {
    player = start_playing()
    set_disk_fault(:stalled("take"))
    wait(125ms + Duration.from_ms(signal_ms))
    player.signal(:int)
    wait(Duration.from_ms(freed_ms))
    set_disk_fault(:ok)
    expect player.wait_for_exit(2s) == 130
    expect_faithful_replay(player)
  })
}

// Each kind of file that's used while notes are sounding.
table Stall   | command: Str     | path: Str {
  saving      | "play 7000 take" | "take"
  listing     | "play 7000 take" | "/proc"
  stranger    | "play 7000 take" | "/proc/9/stat"
  descriptors | "play 7000 take" | "/proc/7000/fdinfo"
  replaying   | "replay kept"    | "kept"
}

test "a signal ends the notes, whichever file has stalled and whenever" (
  stall_ms: u8,
  signal_ms: u8,
) with scenarios {
  set_time_limit(120s)
  stall = each(Stall.all)
  with_tool(() => {
    write_file("/proc/9/stat", stat(9, "stranger", 1))
    write_file("/proc/7000/fdinfo/0", "pos:\t0\n")
    if stall is :replaying { write_file("kept", bulky_take()) }
    player = start_listening(stall.command).player
    wait(Duration.from_ms(stall_ms))
    set_disk_fault(:stalled(stall.path))
    wait(250ms + Duration.from_ms(signal_ms))
    player.signal(:term)
    wait(1500ms)
    expect_every_note_ends(player.stdout())
    set_disk_fault(:ok)  // A simulated machine doesn't end a program 5 s after its signal.
    expect player.wait_for_exit(4s) == 143
  })
}
