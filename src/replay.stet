// Plays a recording again.
import ./printer { Output }
import ./recording { Header, Tape }
import ./stage { Pace }
import ./suspension

// If a line is damaged, as the last may be after a crash, this plays those before it and then
// fails.
pub fn replay(path: Path, pace: Pace, output: Output) {
  var tape = Tape.open(path)
  match pace {
    :in_time => suspension.deferring(() => play_readings(edit tape, pace, output))
    :at_once => play_readings(edit tape, pace, output)
  }
}

fn play_readings(edit tape: Tape, pace: Pace, output: Output) {
  Header { settings, version } = tape.header
  stage.perform(settings, version, pace, output, (edit on_stage) => {
    loop {
      earliest = on_stage.next_step()
      reading = on_stage.attend(() => tape.next_reading(earliest)).value else break
      if reading.follows_pause {
        on_stage.wait_or_postpone(on_stage.next_step())
        on_stage.pause(on_stage.next_step())
      }

      on_stage.rest_until(reading.step)
      on_stage.wait_or_postpone(reading.step)
      on_stage.play(reading)
    }
  })
}
