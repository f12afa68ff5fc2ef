// Plays a recording again.
import io
import ./printer { Output }
import ./recording { Header }
import ./stage { Pace }
import ./suspension

pub data Damaged { line_number: Int, problem: LogLine }

// If a line is damaged, as the last may be after a crash, this plays those before it and then
// fails.
pub fn replay(path: Path, pace: Pace, output: Output) {
  var reader = io.reader(path)
  first = reader.read_line() else fail Damaged { line_number: 1, problem: "the file is empty" }
  header = recording.decode_header(first) catch e {
    fail Damaged { line_number: 1, problem: "{e}" }
  }

  match pace {
    :in_time => suspension.deferring(() => play_readings(edit reader, header, pace, output))
    :at_once => play_readings(edit reader, header, pace, output)
  }
}

fn play_readings(edit reader: io.Reader, header: Header, pace: Pace, output: Output) {
  var line_number = 1
  stage.perform(header.settings, header.version, pace, output, (edit on_stage) => {
    while on_stage.attend(() => reader.read_line()) is some(line) {
      line_number += 1
      reading = recording.decode_reading(line) catch e {
        fail Damaged { line_number, problem: "{e}" }
      }

      if reading.step < on_stage.next_step() {
        fail Damaged { line_number, problem: "its step isn't after the one before" }
      }

      if reading.follows_pause {
        on_stage.wait_or_postpone(on_stage.next_step())
        on_stage.pause(on_stage.next_step())
      }

      on_stage.rest_until(reading.step)
      on_stage.wait_or_postpone(reading.step)
      on_stage.play(reading)
    }
  })
}
