// Starts the tool, and checks what it has printed and saved.
import server/scenarios {
  CommandResult, HostProcess, read_file, read_file_bytes, run_command, start_command, wait,
  write_file,
}
import /src/main { with_tool }
import /src/music { Settings }
import /src/recording { Header, encode_header }
import /src/samples { stat }
import /src/versions

// Starts to play a shell that has one child, and lets a second go by.
pub fn start_playing(options: Str = "") -> HostProcess {
  write_file("/proc/7000/stat", stat(7000, "sh", 1))
  write_file("/proc/7001/stat", stat(7001, "yes", 7000))
  player = start_command("play 7000 take {options}")
  wait(1030ms)
  expect player.stdout().contains(" 7001 yes\n")
  player
}

pub fn ms_of(line: Str) -> Int { line.cut(' ').0.to_int() else panic("a line has no time") }

// Reads a score as a synthesizer would, and checks that its notes pair up and all end.
pub fn expect_every_note_ends(score: Str) {
  var sounding = Map<Text, Text>()
  for line in score.lines() {
    match line.words().list()[..] {
      [_, "on", voice, pitch, _, _, _] => {
        expect not sounding.has(voice)
        sounding[voice] = pitch
      }
      [_, "off", voice, pitch] => expect sounding.swap_remove(voice) == pitch
      else => panic("a line isn't an event")
    }
  }

  expect sounding.is_empty()
}

pub fn expect_faithful_replay(player: HostProcess) {
  expect_every_note_ends(player.stdout())
  expect run_command("replay take --fast") == CommandResult { stdout: player.stdout() }
}

pub fn expect_recorded_settings(settings: Settings) {
  header = Header { version: versions.latest, settings }
  expect read_file("take")?.lines().first() == encode_header(header)
}

// To save room, the lines may have commas between them.
pub fn expect_replay(take_text: Str, options: Str, lines: Str) {
  with_tool(() => {
    write_file("take", take_text)
    expect run_command("replay take --fast {options}")
      == CommandResult { stdout: lines.replace(", ", "\n") + "\n" }
  })
}

pub fn exported() -> List<u8> { read_file_bytes("out") else panic("nothing was exported") }
