// Turns a score's events into MIDI messages. A channel has just one key for each pitch, so voices
// that hold the same one have to share it. That includes notes that are octaves apart in the score,
// if the instrument's range brings them together.
import ./channels { Channel, Channels }
import ./keyboard { Event, Synthesizer, Velocity, after_hearing, as_heard }
import ./music { Pitch, Step, max_voices }
import ./pitch_range { PitchRange }

// The channels and pitches that the receiver of the messages can play.
pub data Instrument { channels: Channels, range: PitchRange }

// A note-on, or a note-off if `velocity` is none.
pub data Message { step: Step, channel: Channel, pitch: Pitch, velocity: Velocity? }

const note_off = 0x80
const note_on = 0x90
const release_velocity = 0x40

pub fn Message.bytes(self) -> [u8; 3] {
  kind = if @velocity is none { note_off } else { note_on }
  [u8(kind + @channel - 1), u8(@pitch), u8(@velocity else release_velocity)]
}

// What one key of a receiver is doing. It's confused for good unless its note-ons and note-offs
// alternate, starting with a note-on.
pub spec type KeyState = up | down | confused

pub spec fn after_receiving(messages: [Message], channel: Int, pitch: Int) -> KeyState {
  last = messages.last() else return :up
  earlier = after_receiving(messages[..messages.size - 1], channel, pitch)
  if last.channel != channel or last.pitch != pitch { return earlier }
  match earlier {
    :up if last.velocity is not none => :down
    :down if last.velocity is none => :up
    else => :confused
  }
}

spec fn is_played_at(voice: Synthesizer, range: PitchRange, pitch: Int) -> Bool {
  voice is :sounding(written) and 0 <= written <= 127 and range.fit(written) == pitch
}

spec fn has_holder(
  score: [Event],
  list: [Channel],
  range: PitchRange,
  channel: Int,
  pitch: Int,
) -> Bool {
  require list.size > 0

  any voice in 0..max_voices {
    list[voice % list.size] == channel and is_played_at(after_hearing(score, voice), range, pitch)
  }
}

// `held` has the start of each voice's note. `score` is every event that has been mixed so far, and
// `sent` is every message that has been returned.
pub type Mixer {
  channels: Channels,
  range: PitchRange,
  fitted: [Pitch; 128],  // where each pitch is played, which is asked for every pair of notes
  held: List<Event?>,
  pub readonly score: ProofOnly<List<Event>> = proof_only([]),
  pub readonly sent: ProofOnly<List<Message>> = proof_only([]),
}
  claim every pitch: Pitch { @fitted[pitch] == @range.fit(pitch) }
  claim @held.size == max_voices
  claim every voice, held in @held {
    after_hearing(@score, voice) == as_heard(held) and (held is none or held?.voice == voice)
  }

  // No key is ever confused, and each is down exactly when a voice on its channel holds a note
  // that's played at its pitch.
  claim every channel: Int, pitch: Int {
    after_receiving(@sent, channel, pitch)
      == if has_holder(@score, @channels.list, @range, channel, pitch) { :down } else { :up }
  }

  // The instrument is never sent a pitch that it can't play.
  claim every message in @sent { @range.has(message.pitch) }

pub fn Mixer.new(instrument: Instrument) -> Mixer {
  range = instrument.range
  var fitted: [Pitch; 128] = [0; 128]
  for pitch in 0..128 { fitted[pitch] = range.fit(pitch) }
  Mixer {
    channels: instrument.channels,
    range,
    fitted,
    held: List<Event?>.filled(max_voices, none),
  }
}

// Returns the messages for a score's next events. Notes that start together have to come in one
// call.
pub fn Mixer.mix(edit self, events: [Event]) -> List<Message> uses nothing {
  require every event in events { event.voice < max_voices }
  proved require every voice: Int { after_hearing(@score + events, voice) != :confused }
  claim @score == old @score + events and @sent == old @sent + result

  var messages = List<Message>()
  for at, event in events {
    proof confusion_lasts(@score + [event], events[at + 1..], event.voice)
    prove @score + [event] + events[at + 1..] == old @score + events
    messages.append(match event.starts {
      none => @release(event)
      some(note) => @press(event, @loudest(event, note.velocity, events))
    })
  }

  messages
}

proof fn confusion_lasts(earlier: [Event], later: [Event], voice: Int) {
  claim if after_hearing(earlier, voice) == :confused {
    after_hearing(earlier + later, voice) == :confused
  }

  if later.size > 0 { confusion_lasts(earlier, later[..later.size - 1], voice) }
}

fn Mixer.release(edit self, ending: Event) -> List<Message> {
  require ending.voice < @held.size
  proved require ending.starts is none
    and after_hearing(@score, ending.voice) == :sounding(ending.pitch)
  claim @score == old @score + [ending] and @sent == old @sent + result

  messages: List<Message> = if @is_held_by_another(ending) { [] } else { [@message(ending, none)] }
  @held[ending.voice] = none
  @score = proof_only(@score + [ending])
  @sent = proof_only(@sent + messages)
  messages
}

fn Mixer.press(edit self, start: Event, velocity: Velocity) -> List<Message> {
  require start.voice < @held.size
  proved require start.starts is not none and after_hearing(@score, start.voice) == :silent
  claim @score == old @score + [start] and @sent == old @sent + result

  var messages = List<Message>()
  if not @is_just_struck(start) {
    if @is_held_by_another(start) { messages.push(@message(start, none)) }
    messages.push(@message(start, velocity))
  }

  @held[start.voice] = start
  @score = proof_only(@score + [start])
  @sent = proof_only(@sent + messages)
  messages
}

// Returns the highest velocity of the notes in unison with `start`, whose own is `velocity`.
fn Mixer.loudest(self, start: Event, velocity: Velocity, events: [Event]) -> Velocity {
  var highest = velocity
  for other in events {
    if other.starts is some(note) and @are_in_unison(start, other) {
      highest = max(highest, note.velocity)
    }
  }

  highest
}

fn Mixer.is_held_by_another(self, event: Event) -> Bool {
  @held.any(
    held => held is some(other) and other.voice != event.voice and @share_a_key(event, other)
  )
}

fn Mixer.is_just_struck(self, start: Event) -> Bool {
  @held.any(held => held is some(other) and @are_in_unison(start, other))
}

fn Mixer.share_a_key(self, a: Event, b: Event) -> Bool {
  @fitted[a.pitch] == @fitted[b.pitch]
    and @channels.of_voice(a.voice) == @channels.of_voice(b.voice)
}

fn Mixer.are_in_unison(self, a: Event, b: Event) -> Bool { a.step == b.step and @share_a_key(a, b) }

fn Mixer.message(self, event: Event, velocity: Velocity?) -> Message {
  Message {
    step: event.step,
    channel: @channels.of_voice(event.voice),
    pitch: @fitted[event.pitch],
    velocity,
  }
}
