// Turns what each voice wants to play into note events. No other module can make an event, so this
// one alone answers for every note's ending.
import ./music { Degree, Octave, Pitch, Settings, Step, is_in_scale }
import ./readings { Identity }

pub type Velocity = Int where 1 <= it <= 127  // In MIDI, 0 would end the note.

// `player` and `name` say which process plays the note.
pub data Note { octave: Octave, degree: Degree, velocity: Velocity, player: Identity, name: Text }

// What a voice does at one step. With `hold`, its note may ring on.
pub type Cue = strike(Note) | hold | silence

// A note starts, or ends if `starts` is none. Voices count from 0.
pub type Event {
  pub readonly step: Step,
  pub readonly voice: Size,
  pub readonly pitch: Pitch,
  pub readonly starts: Note?,
}

const longest_note = music.steps_per_beat

// What one voice of a synthesizer is doing. It's confused for good if a note starts over another,
// or if one ends that isn't sounding.
pub spec type Synthesizer = silent | sounding(Int) | confused

pub spec fn after_hearing(events: [Event], voice: Int) -> Synthesizer {
  last = events.last() else return :silent
  earlier = after_hearing(events[..events.size - 1], voice)
  if last.voice != voice { return earlier }
  match earlier {
    :silent if last.starts is not none => :sounding(last.pitch)
    :sounding(pitch) if last.starts is none and last.pitch == pitch => :silent
    else => :confused
  }
}

// The event that started a voice's note, if that hasn't ended yet.
pub spec fn ringing(events: [Event], voice: Int) -> Event? {
  last = try events.last()
  if last.voice != voice { return ringing(events[..events.size - 1], voice) }
  if last.starts is none { none } else { last }
}

// Whether each note that has ended rang for a beat at most.
pub spec fn are_brief(events: [Event]) -> Bool {
  last = events.last() else return true
  earlier = events[..events.size - 1]
  are_brief(earlier) and ends_within_a_beat(ringing(earlier, last.voice), last.step)
}

spec fn ends_within_a_beat(start: Event?, end: Int) -> Bool {
  if start is some(event) { end - event.step <= 4 } else { true }
}

// Whether that's so, and would still be if the other notes ended at `step`.
pub spec fn are_brief_until(events: [Event], step: Int) -> Bool {
  are_brief(events) and every voice: Int { ends_within_a_beat(ringing(events, voice), step) }
}

pub spec fn is_playable(settings: Settings, step: Int, event: Event) -> Bool {
  event.step == step and event.voice < settings.voices and is_in_scale(settings, event.pitch)
}

pub spec fn as_heard(held: Event?) -> Synthesizer {
  if held is some(note) { :sounding(note.pitch) } else { :silent }
}

// `held` has the start of each voice's note, and `score` is every event that has been returned so
// far.
pub type Keyboard {
  pub readonly settings: Settings,
  held: List<Event?>,
  pub readonly score: ProofOnly<List<Event>> = proof_only([]),
}
  claim @held.size == @settings.voices
  claim every voice: Int {
    after_hearing(@score, voice)
      == if 0 <= voice < @held.size { as_heard(@held[voice]) } else { :silent }
  }
  claim every voice: Int {
    ringing(@score, voice) == if 0 <= voice < @held.size { @held[voice] } else { none }
  }
  claim every held in @held {
    if held is some(note) { is_in_scale(@settings, note.pitch) }
  }

pub fn Keyboard.new(settings: Settings) -> Keyboard {
  claim result.settings == settings and result.score.size == 0

  Keyboard { settings, held: List<Event?>.filled(settings.voices, none) }
}

pub fn Keyboard.is_silent(self) -> Bool { @held.all(held => held is none) }

// Plays one step, given a cue for each voice.
pub fn Keyboard.play(edit self, step: Step, cues: [Cue]) -> List<Event> {
  require cues.size == @settings.voices
  claim @score == old @score + result and @settings == old @settings
  claim every event in result { is_playable(@settings, step, event) }
  claim if are_brief_until(old @score, step) { are_brief_until(@score, step + 1) }
  claim every event in result {
    if event.starts is some(note) {
      cues[event.voice] == :strike(note)
        and event.pitch == @settings.pitch(note.octave, note.degree)
    }
  }

  claim every voice, cue in cues {
    match cue {
      :strike(note) =>
        after_hearing(@score, voice) == :sounding(@settings.pitch(note.octave, note.degree))
      :silence => after_hearing(@score, voice) == :silent
      :hold => after_hearing(@score, voice) != :confused
    }
  }

  claim every voice, cue in cues {
    now = ringing(@score, voice)
    match cue {
      :strike(note) => now?.starts == note
      :silence => now is none
      :hold => now is none or now == ringing(old @score, voice)
    }
  }

  // Every ending comes first, so that two voices can share a channel and pass a pitch between them.
  var events = List<Event>()
  for voice, cue in cues {
    held = @held[voice] else continue
    if cue is not :hold or step - held.step >= longest_note { @release(step, voice, edit events) }
  }

  for voice, cue in cues {
    if cue is :strike(note) { @press(step, voice, note, edit events) }
  }

  events
}

// Ends every note that's still sounding.
pub fn Keyboard.finish(edit self, step: Step) -> List<Event> {
  claim @score == old @score + result and @settings == old @settings
  claim every event in result { is_playable(@settings, step, event) }
  claim every voice: Int { after_hearing(@score, voice) == :silent }
  claim every voice: Int { ringing(@score, voice) is none }

  @play(step, List<Cue>.filled(@settings.voices, :silence))
}

fn Keyboard.press(edit self, step: Step, voice: Size, note: Note, edit events: List<Event>) {
  proved require voice < @held.size and @held[voice] is none

  pitch = @settings.pitch(note.octave, note.degree)
  event = Event { step, voice, pitch, starts: note }
  @held[voice] = event
  @score = proof_only(@score + [event])
  events.push(event)
}

fn Keyboard.release(edit self, step: Step, voice: Size, edit events: List<Event>) {
  require voice < @held.size

  held = @held[voice].take() else return
  event = Event { step, voice, pitch: held.pitch, starts: none }
  @score = proof_only(@score + [event])
  events.push(event)
}
