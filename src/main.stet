// treeplay replay FILE [--fast]
import cli
import io
import sockets
import tasks
import ./replay
import ./stage

// Turns a shell's family of processes into notes for a synthesizer.
type Command =
  | replay(file: cli.File, Replay)  // play a recording again

data Replay {
  fast: Bool,  // print the whole score without waiting
}

Command is cli.Cli
Replay is cli.Cli

fn run(command: Command) {
  match command {
    :replay(file, options) =>
      replay.replay(file.path(), if options.fast { :at_once } else { :in_time })
  }
}

fn run_and_report(command: Command) -> u8 {
  run(command) catch failure {
    return match failure {
      stage.Interrupted(_) | io.Error(io.Error { reason: :canceled, .. }) => 0
      io.Error(e) => io.report(1, "treeplay: {e}")
      replay.Damaged(e) =>
        io.report(1, "treeplay: line {e.line_number} of the recording: {e.problem}")
    }
  }

  0
}

fn main() -> u8 {
  command = cli.read<Command>("treeplay") catch e { return cli.report(e) }
  (exit_code, received) =
    sockets.until_signal([:int, :term, :hup, :quit], 5s, () => run_and_report(command))

  // Shells expect a program to end by the signal that it received.
  if received is some(signal) { Signals.exit_with_signal(signal) }
  exit_code
}
