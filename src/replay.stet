// Plays a recording again.
import io
import ./music { Step }
import ./printer { Output }
import ./readings { Reading }
import ./recording { Header }
import ./stage { Pace }
import ./suspension

pub data Damaged { line_number: Int, problem: LogLine }

// A recording that's being read.
pub type Tape { pub readonly header: Header, reader: io.Reader, line_number: Int = 1 }

pub fn Tape.open(path: Path) -> Tape {
  var reader = io.reader(path)
  first = reader.read_line() else fail Damaged { line_number: 1, problem: "the file is empty" }
  header = recording.decode_header(first) catch e {
    fail Damaged { line_number: 1, problem: "{e}" }
  }

  Tape { header, reader }
}

// Returns none at the end. A reading from before `earliest` is damage.
pub fn Tape.next_reading(edit self, earliest: Step) -> Reading? {
  claim if succeeds and result is some(next) { next.step >= earliest }

  line = try @reader.read_line()
  @line_number += 1
  reading = recording.decode_reading(line) catch e {
    fail Damaged { line_number: @line_number, problem: "{e}" }
  }

  if reading.step < earliest {
    fail Damaged { line_number: @line_number, problem: "its step isn't after the one before" }
  }

  reading
}

// If a line is damaged, as the last may be after a crash, this plays those before it and then
// fails.
pub fn replay(path: Path, pace: Pace, output: Output) {
  var tape = Tape.open(path)
  match pace {
    :in_time => suspension.deferring(() => play_readings(edit tape, pace, output))
    :at_once => play_readings(edit tape, pace, output)
  }
}

fn play_readings(edit tape: Tape, pace: Pace, output: Output) {
  Header { settings, version } = tape.header
  stage.perform(settings, version, pace, output, (edit on_stage) => {
    loop {
      earliest = on_stage.next_step()
      reading = on_stage.attend(() => tape.next_reading(earliest)).value else break
      if reading.follows_pause {
        on_stage.wait_or_postpone(on_stage.next_step())
        on_stage.pause(on_stage.next_step())
      }

      on_stage.rest_until(reading.step)
      on_stage.wait_or_postpone(reading.step)
      on_stage.play(reading)
    }
  })
}
