// Plays a recording again.
import io
import ./recording
import ./stage { Pace }

pub data Damaged { line_number: Int, problem: LogLine }

// If a line is damaged, as the last may be after a crash, this plays those before it and then
// fails.
pub fn replay(path: Path, pace: Pace) {
  var reader = io.reader(path), line_number = 1
  first = reader.read_line() else fail Damaged { line_number, problem: "the file is empty" }
  header = recording.decode_header(first) catch e { fail Damaged { line_number, problem: "{e}" } }

  stage.perform(header.settings, header.version, pace, (edit on_stage) => {
    while reader.read_line() is some(line) {
      line_number += 1
      reading = recording.decode_reading(line) catch e {
        fail Damaged { line_number, problem: "{e}" }
      }

      if reading.step < on_stage.next_step() {
        fail Damaged { line_number, problem: "its step isn't after the one before" }
      }

      on_stage.rest_until(reading.step)
      on_stage.wait_or_postpone(reading.step)
      on_stage.play(reading)
    }
  })
}
