// An export is written whole or not at all. That it has a replay's messages is in
// midi_output.tests.
import codec
import unix { SignalKind }
import server/scenarios {
  CommandResult, main_host, read_file, read_file_bytes, run_command, set_disk_fault, start_command,
  wait, write_file,
}
import /src/main { with_tool }
import /src/midi_model { expect_every_key_released, read_export }
import /src/samples { process, reading }
import ./helpers/player { exported }
import ./helpers/takes {
  bulky_take, header_of_unknown_version, paused_and_damaged_take, short_take, take_of, two_readings,
  usual,
}

// This would also notice a temporary file.
fn expect_only_the_take() {
  main_host().edit_disk(disk => {
    expect disk.files.keys() == ["/proc/50/status", "/proc/self/status", "take"]
  })
}

test "an export is written once, and never over another file" with scenarios {
  recorded = take_of(3, [reading(0, []), reading(6, [])], usual)
  file = "4d546864 00000006 000000010060 4d54726b 0000001b 00ff510307a120"
    + "00904844 60804840 30905238 18805240 00ff2f00"
  with_tool(() => {
    write_file("take", recorded)
    expect run_command("export take out") == CommandResult {}
    for name in ["out", "take"] {
      again = run_command("export take {name} --channels 2")
      expect again.exit_code == 1 and again.stdout == "" and again.stderr.contains("exists")
    }

    expect codec.hex(exported()) == file.replace(" ", "") and read_file("take") == recorded
  })
}

test "an export keeps to the range" with scenarios {
  file = "4d546864 00000006 000000010060 4d54726b 0000001b 00ff510307a120"
    + "00903044 60803040 30903a38 18803a40 00ff2f00"
  with_tool(() => {
    write_file("take", two_readings([process(1, "sh")]))
    expect run_command("export take out --range 48-59") == CommandResult {}
    expect codec.hex(exported()) == file.replace(" ", "")
  })
}

test "a file that appears during an export isn't overwritten" with scenarios {
  with_tool(() => {
    write_file("take", short_take())
    set_disk_fault(each(:stalled("take"), :slow(1s)))
    exporter = start_command("export take out")
    wait(100ms)
    write_file("out", "mine")
    set_disk_fault(:ok)
    expect exporter.wait_for_exit(5s) == 1 and exporter.stderr().contains("exists")
    expect read_file("out") == "mine"
  })
}

test "of two exports to one name, just one succeeds" with scenarios {
  with_tool(() => {
    write_file("take", short_take())
    scenarios.check_concurrent("export take out", "export take out --channels 2")
  })
}

test "an export that's refused writes nothing" with scenarios {
  far_apart = take_of(each(1, 3), [reading(0, []), reading(12_000_000, [])])
  (recorded, command, exit_code, words) = each(
    ("", "take out", 1, "line 1"),
    (header_of_unknown_version(5), "take out", 1, "line 1"),
    ("", "missing out", 1, "no such file"),
    (short_take(), "take missing/out", 1, "no such file"),
    (far_apart, "take out", 1, "268,435,455"),
    (far_apart + "damage", "take out", 1, "268,435,455"),
    (short_take(), "take out --channels 1,17", 2, "channels"),
    (short_take(), "take out --range 60-128", 2, "range"),
    (short_take(), "take out --output midi", 2, "output"),
  )
  with_tool(() => {
    write_file("take", recorded)
    outcome = run_command("export {command}")
    expect outcome.exit_code == exit_code
      and outcome.stdout == ""
      and outcome.stderr.contains(words)
    expect_only_the_take()
  })
}

test "an export treats any later damage as a replay does" (position: u16, new_byte: u8?)
    with scenarios {
  var damaged = short_take().into_bytes()
  header_size = damaged.find_or_end('\n') + 1
  at = header_size + Int(position) % (damaged.size - header_size)
  if new_byte is some(byte) { damaged[at] = byte } else { damaged.truncate(at) }
  with_tool(() => {
    write_file("take", damaged)
    replayed = run_command("replay take --fast --output hex")
    expect run_command("export take out") == CommandResult { ..replayed, stdout: "" }
    expect read_export(exported(), 120).0 == replayed.stdout
    expect_every_key_released(replayed.stdout)
  })
}

test "a damaged take's export ends one step after its last good reading" with scenarios {
  readings = [reading(0, []), reading(5, [])]
  (count, end) = each((0, 0), (2, 6))
  with_tool(() => {
    write_file("take", take_of(3, readings[..count]) + `{"step":9,"proc`)
    expect run_command("export take out").exit_code == 1
    expect read_export(exported(), 120).1 == end
  })
}

test "a damaged take's export keeps its pause, on the chosen channel and in the range"
    with scenarios {
  file = "4d546864000000060000000100604d54726b0000003b00ff5103030d40"
    + "0091304400913544608130400081354030913738188137407891344400913044"
    + "6081344000813040009130441881304000ff2f00"
  with_tool(() => {
    write_file("take", paused_and_damaged_take())
    outcome = run_command("export take out --channels 2 --range 48-59")
    expect outcome.exit_code == 1 and outcome.stdout == "" and outcome.stderr.contains("line 6")
    expect codec.hex(exported()) == file
  })
}

test "an export that's interrupted leaves nothing" with scenarios {
  signal = each(SignalKind.int, :term, :kill)
  with_tool(() => {
    write_file("take", short_take())
    set_disk_fault(:stalled("take"))
    exporter = start_command("export take out")
    wait(100ms)
    exporter.signal(signal)
    wait(100ms)
    set_disk_fault(:ok)
    expect exporter.wait_for_exit(1s) == 128 + signal.number and exporter.stderr() == ""
    expect_only_the_take()
  })
}

test "an export that fills the disk leaves nothing, and says so even after damage" with scenarios {
  room = each(0, 30)
  with_tool(() => {
    write_file("take", short_take() + each("", "damage"))
    main_host().edit_disk(disk => { disk.free_bytes = room })
    outcome = run_command("export take out")
    expect outcome.exit_code == 1 and outcome.stderr.contains("full")
    expect_only_the_take()
  })
}

test "no kill, power cut or failing disk leaves part of an export" with scenarios {
  with_tool(() => {
    write_file("take", short_take())
    scenarios.check_all_or_nothing("export take out")
  })
}

test "if a take can't be read to its end, its export has what came before" with scenarios {
  with_tool(() => {
    write_file("take", bulky_take())
    var salvaged = 0
    for calls in 0..12 {
      main_host().edit_disk(disk => { disk.failing_calls = [calls] })
      outcome = run_command("export take out{calls}")
      (hex, end) = read_export(read_file_bytes("out{calls}") else continue, 120)
      expect_every_key_released(hex)
      if end < 16 {
        expect outcome.exit_code == 1 and outcome.stderr.contains("take")
        salvaged += 1
      }
    }

    expect salvaged > 0
  })
}
