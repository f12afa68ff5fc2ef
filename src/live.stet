// Performs a running shell's family, and records the readings.
import cores
import io
import tasks
import ./lookout
import ./music { Settings }
import ./printer { Output }
import ./procfs { Sampler }
import ./readings { Reading, Tree }
import ./recording { Header }
import ./signals
import ./stage { Attended, Stage }
import ./suspension
import ./versions

// Plays until the shell exits or a fatal signal arrives.
pub fn play(shell_pid: Int, path: Path, settings: Settings, output: Output) {
  sampler = Sampler.new(shell_pid)
  file = io.create_new(path, none)
  _ = add_line(file, recording.encode_header(Header { version: versions.latest, settings }))
  if not sampler.sees_pipes() {
    io.print_error("treeplay: pipes won't answer, since seeing them takes Linux 5.14 or later")
  }

  suspension.deferring(
    () => lookout.with_thread(() => record(sampler, file, path, settings, output))
  )
}

// Performs, and syncs the recording however that ends.
fn record(sampler: Sampler, file: io.File, path: Path, settings: Settings, output: Output) {
  // Nothing is played that a replay won't have.
  claim before Stage.play(_, played) { save(reading: played) returned _ }

  // A reading is only kept once its own step has come.
  claim before save(_, saved) {
    last Stage.wait_for(_, awaited) returned _ and awaited == saved.step
  }

  first = lookout.sample(sampler)
  signals.allowing_interruption(() => {
    stage.perform(settings, versions.latest, :in_time, output, (edit on_stage) => {
      play_samples(edit on_stage, first, sampler, file)
    })
  }) catch e {
    sync(file, path) catch _ {}  // The first failure is the one to report.
    fail e
  }

  sync(file, path)
}

// Each sample is taken ahead of its step, so that the time it takes doesn't delay the notes.
fn play_samples(edit on_stage: Stage, take first: Tree?, sampler: Sampler, file: io.File) {
  var sample = first
  while sample.take() is some(processes) {
    step = on_stage.upcoming_step()
    on_stage.wait_for(step)
    if not on_stage.has_missed(step) {
      reading = Reading { step, follows_pause: on_stage.has_paused, processes }
      save_and_play(edit on_stage, file, reading)
    }

    sample = on_stage.attend(() => lookout.sample(sampler)).value
  }
}

fn save_and_play(edit on_stage: Stage, file: io.File, reading: Reading) {
  require reading.step >= on_stage.next_step()

  Attended { value: line_start, saw_pause } = on_stage.attend(() => save(file, reading))
  if saw_pause {
    // Ctrl-Z came while the disk was stalled. The reading is from before that pause, and it's too
    // late to play it, so its line is taken back.
    change_file(() => file.resize(line_start))
    return
  }

  // The disk may have stalled, and what's been saved has to be played, even after a fatal signal.
  tasks.uncanceled(forever, () => on_stage.wait_if_missed(reading.step))
  on_stage.play(reading)
}

// This waits for the end, since a sync for each reading would make the music stutter.
fn sync(file: io.File, path: Path) {
  as_cleanup(() => {
    file.sync()
    io.sync_parent(path)
  })
}

fn save(file: io.File, reading: Reading) -> Size {
  claim if succeeds { io.File.write_at returned _ }

  add_line(file, recording.encode_reading(reading))
}

// How long a write may hold up the notes' endings, after a fatal signal.
const write_grace = 1s

// Returns where in the file the line starts.
fn add_line(file: io.File, line: Str) -> Size {
  end = cores.without_blocking(() => file.size()) catch cores.Interrupted(_) {
    fail signals.Interrupted {}
  }

  change_file(() => {
    file.write_at(end, "{line}\n") catch e {
      file.resize(end) catch _ {}  // If part of the line stays, a replay reports it.
      fail e
    }
  })

  end
}

fn change_file(change: concurrent fn() fails io.Error) {
  cores.without_blocking(change) catch cores.Interrupted(_) {
    // That change may or may not land. Making the same one again settles it.
    tasks.uncanceled(write_grace, () => cores.without_blocking(change)) catch cores.Interrupted(_) {
      io.print_error("treeplay: the disk has stalled, so the recording may not end as was played")
      fail signals.Interrupted {}
    }
  }
}
