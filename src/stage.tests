import ./channels
import ./midi { Instrument }
import ./music { Tempo }
import ./pitch_range
import ./samples { c_major, process, reading }

// How long a sample takes, in tenths of a step. A beat is 40.
type Tenths = Int where 0 <= it < 40

test "slow samples leave every note on its step, and each idle, unpiped voice heard in each bar" (
  tempo: Tempo,
  name: Text,
  first_sample: u8,
  later_samples: Tenths,
) {
  settings = Settings { ..c_major, tempo }
  instrument = Instrument { channels: channels.all_but_drums, range: pitch_range.full }
  var stage = Stage {
    band: Band.new(settings),
    printer: Printer.new(settings, Output { format: :text, instrument }),
    pace: :in_time,
    began: Clock.monotonic(),
  }

  var heard = Set<(Int, Int)>()
  while stage.next_step() < 6 * 16 {
    step = stage.upcoming_step()
    stage.wait_for(step)
    expect 0 <= (Clock.monotonic() - stage.began).ms() - step * 15_000 / tempo <= 1
    for event in stage.band.play(reading(step, [process(2, name)])) {
      if event.starts is not none { heard.add((step / 16, event.voice)) }
    }

    tenths = if step == 0 { Int(first_sample) } else { later_samples }
    _ = tasks.sleep(Duration.from_ms(tenths * 1500 / tempo))
  }

  for bar in 2..6 { expect heard.has((bar, 0)) and heard.has((bar, 1)) }
}
