// Prints a band's events for the synthesizer, when they're due. A live performance and a replay
// both go through here.
//
// For how Ctrl-Z works, and what "pause", "stop" and "suspend" mean, see suspension.stet.
import io
import tasks
import ./band { Band }
import ./keyboard { after_hearing }
import ./midi { after_receiving }
import ./music { Settings, Step }
import ./printer { Output, Printer }
import ./readings { Reading, ReadingStep }
import ./signals { Interrupted }
import ./suspension
import ./versions { Version }

pub type Pace = in_time | at_once

pub type Stage {
  band: Band,
  printer: Printer,
  pace: Pace,
  began: MonotonicTime,
  pub readonly has_paused: Bool = false,  // since the last reading was played
  meanwhile: Meanwhile = Meanwhile {},
}
  claim @printer.has_followed(@band.keys.score)

// What came of Ctrl-Z during `Stage.attend`, on its way back from the task that watched for it.
type Meanwhile { saw_pause: Bool = false, failure: io.Error? = none }

// What the work in `Stage.attend` returned, and whether a pause came while it ran.
pub data Attended<R> { value: R, saw_pause: Bool }

// Runs a performance, and then ends the notes that are still sounding, even if `show` failed.
pub fn perform<E>(
  settings: Settings,
  version: Version,
  pace: Pace,
  output: Output,
  show: fn(edit Stage) fails E | io.Error | Interrupted,
) {
  claim Stage.close called

  var stage = Stage {
    band: Band.new(settings, version),
    printer: Printer.new(settings, output),
    pace,
    began: Clock.monotonic(),
  }

  show(edit stage) catch e {
    stage.close() catch _ {}  // The first failure is the one to report.
    fail e
  }

  stage.close()
}

pub fn Stage.next_step(self) -> Step { @band.next_step }

fn Stage.time_until(self, step: Step) -> Duration {
  @began + Duration.from_ms(@band.keys.settings.ms_at(step)) - Clock.monotonic()
}

// A step is missed once it's half a step late, as it may be on a loaded machine or after Ctrl-Z.
pub fn Stage.has_missed(self, step: Step) -> Bool {
  @time_until(step) + Duration.from_ms(@band.keys.settings.ms_at(1)) / 2 < 0s
}

// Returns the first step that's still to be played and whose time hasn't passed.
fn Stage.step_ahead(self) -> Step {
  claim @next_step() <= result < music.last_step - 1

  for step in @next_step()..music.last_step - 1 {
    if @time_until(step) >= 0s { return step }
  }

  panic("no performance lasts for centuries")
}

// Returns the step at which to play a sample that has just been taken.
pub fn Stage.upcoming_step(self) -> ReadingStep {
  claim result >= @next_step()

  if @next_step() == 0 and not @has_missed(0) { return 0 }  // The clock has only just started.
  step = @step_ahead()

  // An idle phrase only has notes on even steps, so slow samples mustn't settle on the odd ones.
  if step == @next_step() { step } else { step + step % 2 }
}

// Waits for a step, and meanwhile suspends at Ctrl-Z.
pub fn Stage.wait_for(edit self, step: Step) {
  claim @next_step() == old @next_step()

  while @pace is :in_time and suspension.is_asked_within(max(@time_until(step), 0s)) {
    ahead = @step_ahead()
    if ahead > step { break }  // It's left for the next wait.
    _ = @suspend(ahead)
  }

  @sleep_until(step)
}

// Runs `work`, which may stall, and meanwhile suspends at Ctrl-Z.
pub fn Stage.attend<R: Owned, E>(edit self, work: fn() -> R fails E | io.Error) -> Attended<R> {
  claim @next_step() == old @next_step()

  if @pace is :at_once { return Attended { value: work(), saw_pause: false } }
  value = tasks.cancel_when_with(edit self, work, (edit stage) => stage.watch_for_ctrl_z())
  Meanwhile { saw_pause, failure } = replace(edit @meanwhile, Meanwhile {})
  if failure is some(e) { fail e }
  Attended { value, saw_pause }
}

// Suspends at each Ctrl-Z, until its task is canceled.
fn Stage.watch_for_ctrl_z(edit self) {
  claim @next_step() == old @next_step()

  while suspension.is_asked_within(forever) {
    did_pause = @suspend(@next_step()) catch e {
      @meanwhile.failure = e
      continue
    }

    if did_pause { @meanwhile.saw_pause = true }
  }
}

// Pauses at the next sixteenth note, with endings that show `step`, and then stops until the
// program is continued. Returns false if the request was taken back first, so that there was no
// pause.
fn Stage.suspend(edit self, step: Step) -> Bool {
  require step >= @next_step()
  claim before suspension.stop_if_asked(_) { Stage.pause returned _ }

  // A replay that has been put off may be up to a beat from its next step.
  var wait = @time_until(@step_ahead())
  step_length = 1m / (@band.keys.settings.tempo * music.steps_per_beat)
  while wait > step_length { wait -= step_length }

  if tasks.sleep(max(wait, 0s)) is not :woke or not suspension.is_asked() { return false }
  @pause(step)
  suspension.stop_if_asked(@band.keys)
  true
}

pub spec fn Stage.has_released_every_key(self) -> Bool {
  every channel: Int, pitch: Int { after_receiving(@printer.mixer.sent, channel, pitch) == :up }
}

// Ends every note, for Ctrl-Z or for a pause that was recorded. It doesn't stop the program.
pub fn Stage.pause(edit self, step: Step) {
  require step >= @next_step()
  claim @next_step() == old @next_step()
  claim every voice: Int { after_hearing(@band.keys.score, voice) == :silent }
  claim @has_released_every_key()
  claim if succeeds {
    after Band.pause returned endings { Printer.print(events: endings) returned _ }
  }

  events = @band.pause(step)
  @has_paused = true
  @printer.print(events)
}

fn Stage.sleep_until(self, step: Step) {
  if @pace is :at_once { return }
  if tasks.sleep(max(@time_until(step), 0s)) is not :woke { fail Interrupted {} }
}

// Events that can't be skipped wait for a later step if they've missed their own, to stay on the
// beat.
pub fn Stage.wait_if_missed(self, step: Step) {
  if @has_missed(step) { @sleep_until(@step_ahead()) }
}

// A replay can't skip a step. If it misses one, all that's left is put off by whole beats.
pub fn Stage.wait_or_postpone(edit self, step: Step) {
  @wait_for(step)
  while @pace is :in_time and @has_missed(step) {
    while @time_until(step) < 0s { @began += 1m / @band.keys.settings.tempo }
    @wait_for(step)
  }
}

// Ends each note in time, if its beat runs out before the reading at `step`. A live performance
// can't do this, since it has already missed the steps that it has no reading for.
pub fn Stage.rest_until(edit self, step: Step) {
  require step >= @next_step()
  claim step >= @next_step()
  claim after Band.rest returned endings { Printer.print(events: endings) called }

  while @band.needs_rest_before(step) {
    @wait_or_postpone(@next_step())
    events = @band.rest()
    @printer.print(events)
  }
}

pub fn Stage.play(edit self, reading: Reading) {
  require reading.step >= @next_step()
  claim after Band.play returned played { Printer.print(events: played) called }

  events = @band.play(reading)
  @has_paused = false
  @printer.print(events)
}

fn Stage.close(edit self) {
  claim Band.finish called
  claim @has_released_every_key()
  claim if succeeds {
    after Band.finish returned endings { Printer.print(events: endings) returned _ }
  }

  tasks.uncanceled(forever, () => {
    @sleep_until(@next_step())
    @wait_if_missed(@next_step())
  }) catch Interrupted(_) {}  // The notes have to end, however that wait does.

  @printer.print(@band.finish())
  suspension.stop_if_asked(@band.keys)  // A Ctrl-Z may have come too late for a pause.
}
