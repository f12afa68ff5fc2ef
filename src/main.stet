// treeplay play PID FILE [--tempo BPM] [--key KEY] [--scale SCALE] [--voices N] [OUTPUT]
// treeplay replay FILE [--fast] [OUTPUT]
// treeplay export FILE OUT [--channels LIST] [--range LOW-HIGH]
//
// OUTPUT is [--output text|midi|hex] [--channels LIST] [--range LOW-HIGH].

// A panic would leave the synthesizer's notes hanging.
must only panic explicitly

import cli
import error
import io
import ./channels { Channels }
import ./export
import ./live
import ./midi { Instrument }
import ./midi_file
import ./music { Key, Scale, Settings, Tempo, VoiceCount }
import ./pitch_range { PitchRange }
import ./printer { Format, Output }
import ./procfs
import ./recording
import ./replay
import ./signals
import ./stage { Pace }

// The only file that's ever changed is one that this run created under a name that was free.
claim never uses files except [
  files.read,
  io.create_new,
  io.save_new,
  io.File.write_at,
  io.File.resize,
  io.File.sync,
  io.sync_parent,
]

// Turns a shell's family of processes into notes for a synthesizer.
type Command =
  // play the shell PID, and record to a new FILE
  | play(pid: Pid, file: cli.File, PlayOptions, OutputOptions, MidiOptions)
  // play a recording again
  | replay(file: cli.File, ReplayOptions, OutputOptions, MidiOptions)
  // save a recording as a new MIDI file
  | export(file: cli.File, out: cli.File, MidiOptions)

type Pid = Int where it >= 1

data PlayOptions {
  tempo: Tempo = 120,                // beats a minute
  key: Key = :c,                     // the scale's first note
  scale: Scale = :minor_pentatonic,  // the notes to play
  voices: VoiceCount = 8,            // the most that can sound at once, counting the shell
}

data ReplayOptions {
  fast: Bool,  // print the whole score without waiting
}

data OutputOptions {
  output: Format = :text,  // the score's lines, raw MIDI, or MIDI in hex
}

data MidiOptions {
  channels: Channels?,  // the voices' MIDI channels, as in 3,16 (default: all but 10)
  range: PitchRange?,   // the instrument's lowest and highest pitches (default: 0-127)
}

Command is cli.Cli
PlayOptions is cli.Cli { tempo as "--tempo BPM", key as "--key", scale as "--scale" }
ReplayOptions is cli.Cli
OutputOptions is cli.Cli { output as "--output" }
MidiOptions is cli.Cli { channels as "--channels LIST", range as "--range LOW-HIGH" }

fn MidiOptions.instrument(self) -> Instrument {
  Instrument {
    channels: @channels else channels.all_but_drums,
    range: @range else pitch_range.full,
  }
}

fn choose_output(format: Format, midi_options: MidiOptions) -> Output {
  if format is :text and midi_options.channels is not none {
    fail cli.invalid("treeplay", "--channels needs --output midi or --output hex")
  }

  if format is :text and midi_options.range is not none {
    fail cli.invalid("treeplay", "--range needs --output midi or --output hex")
  }

  if format is :midi and Terminal.is_terminal(:output) {
    fail cli.invalid("treeplay", "--output midi can't go to a terminal, so redirect it")
  }

  Output { format, instrument: midi_options.instrument() }
}

fn run(command: Command) {
  match command {
    :play(pid, file, options, OutputOptions { output }, midi_options) => {
      PlayOptions { tempo, key, scale, voices } = options
      settings = Settings { tempo, key, scale, voices }
      live.play(pid, file.path(), settings, choose_output(output, midi_options))
    }
    :replay(file, options, OutputOptions { output }, midi_options) => {
      pace: Pace = if options.fast { :at_once } else { :in_time }
      replay.replay(file.path(), pace, choose_output(output, midi_options))
    }
    :export(file, out, midi_options) =>
      export.export(file.path(), out.path(), midi_options.instrument())
  }
}

fn run_and_report(command: Command) -> u8 {
  signals.allowing_interruption(() => run(command)) catch failure {
    return match failure {
      cli.Error(e) => cli.report(e)
      io.Error(e) => io.report(1, "treeplay: {e}")
      error.Error(e) => io.report(1, "treeplay: {e}")
      midi_file.TooLong(e) => io.report(1, "treeplay: {e.problem}")
      procfs.NoSuchProcess(e) => io.report(1, "treeplay: no running process has the pid {e.pid}")
      recording.Damaged(e) =>
        io.report(1, "treeplay: line {e.line_number} of the recording: {e.problem}")
    }
  }

  0
}

fn main() -> u8 {
  command = cli.read<Command>("treeplay") catch e { return cli.report(e) }
  signals.until_fatal(() => run_and_report(command))
}
