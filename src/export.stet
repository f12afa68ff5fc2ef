// Saves a recording's messages as a MIDI file.
import io
import ./band { Band }
import ./midi { Instrument, Mixer, after_receiving }
import ./midi_file { Track }
import ./recording { Damaged, Tape }

// A performance that's played into a track.
type Session { band: Band, mixer: Mixer, track: Track }
  claim @mixer.score == @band.keys.score

// If a line after the first is damaged or can't be read, this saves what came before it and then
// fails.
pub fn export(path: Path, out: Path, instrument: Instrument) {
  // This only spares the user a long read. It's the save that never overwrites.
  if io.exists(out) { fail io.error(out, :exists) }

  var tape = Tape.open(path)
  var session = Session {
    band: Band.new(tape.header.settings, tape.header.version),
    mixer: Mixer.new(instrument),
    track: Track.new(tape.header.settings.tempo),
  }

  session.play(edit tape) catch e {
    if e is Damaged(_) | io.Error(_) { session.save(out) }
    fail e
  }

  session.save(out)
}

fn Session.play(edit self, edit tape: Tape) {
  while tape.next_reading(@band.next_step) is some(reading) {
    if reading.follows_pause { @track.add(@mixer.mix(@band.pause(@band.next_step))) }
    @track.add(@mixer.mix(@band.play(reading)))
  }
}

fn Session.finish(edit self) {
  claim every channel: Int, pitch: Int { after_receiving(@mixer.sent, channel, pitch) == :up }

  @track.add(@mixer.mix(@band.finish()))
}

// The file appears whole or not at all. After a signal, this fails and writes nothing.
fn Session.save(take self, out: Path) {
  claim before io.save_new(_, _, _) { Session.finish returned _ }

  @finish()
  io.save_new(out, @track.into_file(@band.next_step))
}
