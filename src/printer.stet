// Prints a score's events, in the form that was asked for.
import io
import tasks
import ./keyboard { Event, after_hearing }
import ./midi { Instrument, Message, Mixer }
import ./music { Settings, max_voices }

pub type Format = text | midi | hex

// This isn't recorded, since a take may be replayed on other equipment.
pub data Output { format: Format, instrument: Instrument }

pub type Printer { settings: Settings, format: Format, pub readonly mixer: Mixer }

// Whether it's ready for the events that come after `score`. Lines of text need no history.
pub spec fn Printer.has_followed(self, score: [Event]) -> Bool {
  if @format is :text { @mixer.score.size == 0 } else { @mixer.score == score }
}

pub fn Printer.new(settings: Settings, output: Output) -> Printer {
  Printer { settings, format: output.format, mixer: Mixer.new(output.instrument) }
}

// A signal mustn't stop this, or the endings that have been handed over would be lost.
pub fn Printer.print(edit self, events: [Event]) {
  require every event in events { event.voice < max_voices }
  proved require @format is :text
    or every voice: Int { after_hearing(@mixer.score + events, voice) != :confused }
  claim @format == old @format
  claim @mixer.score == if @format is :text { old @mixer.score } else { old @mixer.score + events }

  bytes = match @format {
    :text => events.map(event => line(@settings, event)).join("").into_bytes()
    :midi => @mixer.mix(events).flat_map(message => copy message.bytes()[..])
    :hex => @mixer.mix(events).map(message => hex_line(@settings, message)).join("").into_bytes()
  }

  if not bytes.is_empty() { tasks.uncanceled(forever, () => io.write_stdout(bytes)) }
}

fn hex_line(settings: Settings, message: Message) -> Text {
  "{settings.ms_at(message.step)} {message.bytes().map(byte => byte.hex(2)).join(" ")}\n"
}

// Voices are printed from 1, as MIDI's channels are.
fn line(settings: Settings, event: Event) -> Text {
  (ms, voice) = (settings.ms_at(event.step), event.voice + 1)
  note = event.starts else return "{ms} off {voice} {event.pitch}\n"
  "{ms} on {voice} {event.pitch} {note.velocity} {note.player.pid} {one_word(note.name)}\n"
}

// A process chooses its own name, which mustn't be able to add a field or a line.
fn one_word(name: Str) -> Text {
  var word = ""
  for char in name.chars {
    word.push_char(if char is '!'..='~' { char } else { '_' })
  }

  if word.is_empty() { "_" } else { word }
}
