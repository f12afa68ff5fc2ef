// Turns a score's events into MIDI messages. A channel has just one key for each pitch, so voices
// that hold the same one have to share it.
import ./channels { Channel, Channels }
import ./keyboard { Event, Velocity }
import ./music { Pitch, Step, max_voices }

// A note-on, or a note-off if `velocity` is none.
pub data Message { step: Step, channel: Channel, pitch: Pitch, velocity: Velocity? }

const note_off = 0x80
const note_on = 0x90
const release_velocity = 0x40

pub fn Message.bytes(self) -> [u8; 3] {
  kind = if @velocity is none { note_off } else { note_on }
  [u8(kind + @channel - 1), u8(@pitch), u8(@velocity else release_velocity)]
}

// `held` has the start of each voice's note.
pub type Mixer { pub readonly channels: Channels, held: List<Event?> }

pub fn Mixer.new(take chosen: Channels) -> Mixer {
  Mixer { channels: chosen, held: List<Event?>.filled(max_voices, none) }
}

// Returns the messages for a score's next events. Notes that start together have to come in one
// call.
pub fn Mixer.mix(edit self, events: [Event]) -> List<Message> uses nothing {
  require every event in events { event.voice < max_voices }

  var messages = List<Message>()
  for event in events {
    messages.append(match event.starts {
      none => @release(event)
      some(note) => @press(event, @loudest(event, note.velocity, events))
    })
  }

  messages
}

fn Mixer.release(edit self, ending: Event) -> List<Message> {
  require ending.voice < @held.size

  @held[ending.voice] = none
  if @is_held(ending) { [] } else { [@message(ending, none)] }
}

fn Mixer.press(edit self, start: Event, velocity: Velocity) -> List<Message> {
  require start.voice < @held.size

  var messages = List<Message>()
  if not @is_just_struck(start) {
    if @is_held(start) { messages.push(@message(start, none)) }
    messages.push(@message(start, velocity))
  }

  @held[start.voice] = start
  messages
}

// Returns the highest velocity of the notes in unison with `start`, whose own is `velocity`.
fn Mixer.loudest(self, start: Event, velocity: Velocity, events: [Event]) -> Velocity {
  var highest = velocity
  for other in events {
    if other.starts is some(note) and @are_in_unison(start, other) {
      highest = max(highest, note.velocity)
    }
  }

  highest
}

// Whether any voice holds this event's key.
fn Mixer.is_held(self, event: Event) -> Bool {
  @held.any(held => held is some(other) and @share_a_key(event, other))
}

fn Mixer.is_just_struck(self, start: Event) -> Bool {
  @held.any(held => held is some(other) and @are_in_unison(start, other))
}

fn Mixer.share_a_key(self, a: Event, b: Event) -> Bool {
  a.pitch == b.pitch and @channels.of_voice(a.voice) == @channels.of_voice(b.voice)
}

fn Mixer.are_in_unison(self, a: Event, b: Event) -> Bool { a.step == b.step and @share_a_key(a, b) }

fn Mixer.message(self, event: Event, velocity: Velocity?) -> Message {
  Message {
    step: event.step,
    channel: @channels.of_voice(event.voice),
    pitch: event.pitch,
    velocity,
  }
}
