// Stands in for a synthesizer, to test when each line is printed.
import tasks
import server/scenarios { HostProcess, main_host, start_command, write_file }
import /src/samples { stat }
import ./player { expect_faithful_replay, ms_of }

// A line of the score, and when the synthesizer got it.
pub data Arrival { line: Text, due_ms: Int, heard_ms: Int }

// Notes when each of a player's lines arrives.
pub data Listener {
  player: HostProcess,
  began_ms: Int,
  arrivals: List<Arrival> = [],
  continued_ms: List<Int> = [],
}

pub const slack_ms = 2  // A sleep may last a millisecond too long, and so may the listener's.

// The listener's clock starts with the first note.
pub fn start_listening(arguments: Str) -> Listener {
  write_file("/proc/7000/stat", stat(7000, "sh", 1))
  player = start_command(arguments)
  while player.stdout() == "" {
    expect player.exit_code() is none
    _ = tasks.sleep(1ms)
  }

  Listener { player, began_ms: scenarios.now() }
}

pub fn Listener.now_ms(self) -> Int { scenarios.now() - @began_ms }

// Meanwhile the shell's child keeps being replaced, so that every step has a note.
pub fn Listener.listen_until(edit self, end_ms: Int) {
  while @now_ms() < end_ms {
    for line in @player.stdout().lines()[@arrivals.size..] {
      @arrivals.push(Arrival { line, due_ms: ms_of(line), heard_ms: @now_ms() })
    }

    child = stat(7001, "ls", 7000, started: 2 + @now_ms())
    main_host().edit_disk(disk => { disk.files["/proc/7001/stat"] = copy child.bytes })
    _ = tasks.sleep(1ms)
  }
}

pub fn Listener.interrupt(edit self) {
  @player.signal(:int)
  @listen_until(@now_ms() + 250)
  expect @player.exit_code() == 130
  expect_faithful_replay(@player)
}

pub fn Listener.expect_late_by_at_most(self, limit_ms: Int) {
  for arrival in @arrivals {
    expect -slack_ms <= arrival.heard_ms - arrival.due_ms <= limit_ms
  }
}

pub fn Listener.starts(self) -> List<Arrival> {
  @arrivals.filter(each => each.line.contains(" on "))
}
