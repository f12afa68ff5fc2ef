// Turns readings into note events. It uses no clock, file or random numbers from outside, so a
// performance and its replay get the same events from it.
import ./duets { Duets, Pipes }
import ./family { Family }
import ./folding { Seated }
import ./keyboard {
  Cue, Event, Keyboard, after_hearing, are_brief, are_brief_until, is_playable, ringing,
}
import ./music { Settings, Step, steps_per_bar }
import ./readings { Identity, Reading, Tree }
import ./seating
import ./versions { Version }
import ./voices { Voice }

// `leaders` says who led each voice at the latest reading, and `next_step` is the first that's
// still to be played.
pub type Band {
  pub readonly keys: Keyboard,
  pub readonly version: Version,
  family: Family,
  leaders: List<Identity?>,
  duets: Duets,
  pub readonly next_step: Step,
}
  claim @leaders.size == @keys.settings.voices and @duets.parts.size == @leaders.size
  claim every voice, leader in @leaders {
    if ringing(@keys.score, voice)?.starts is some(note) { leader == note.player }
  }

  // No note rings for more than a beat, however far apart the readings are. For why claims have
  // bare version numbers, see versions.stet.
  claim @version == 1 or are_brief_until(@keys.score, @next_step)

pub fn Band.new(settings: Settings, version: Version = versions.latest) -> Band {
  claim result.keys.settings == settings
    and result.keys.score.size == 0
    and result.version == version

  Band {
    keys: Keyboard.new(settings),
    version,
    family: Family.new(version),
    leaders: List<Identity?>.filled(settings.voices, none),
    duets: Duets.new(settings.voices),
    next_step: 0,
  }
}

// Returns the events at the reading's step, after any endings in the steps that were skipped.
pub fn Band.play(edit self, reading: Reading) -> List<Event> uses nothing {
  require reading.step >= @next_step
  claim @keys.score == old @keys.score + result and @keys.settings == old @keys.settings
  claim @next_step == reading.step + 1 and @version == old @version
  claim every event in result {
    is_playable(@keys.settings, event.step, event)
      and old @next_step <= event.step <= reading.step
      and (event.step == reading.step or event.starts is none)
  }

  claim every at in 1..result.size { result[at - 1].step <= result[at].step }
  claim every voice: Int { after_hearing(@keys.score, voice) != :confused }

  // No note rings past a reading in which its process is gone or, unless it's the shell, stopped.
  claim every voice: Int {
    if ringing(@keys.score, voice)?.starts is some(note) {
      any at, process in reading.processes {
        process.pid == note.player.pid
          and process.started == note.player.started
          and (at == 0 or not process.is_stopped)
      }
    }
  }

  // A note is in its leader's name, and in the register for all that's heard through that leader.
  spec seats = seating.choose_leaders(reading.processes, old @leaders, old @version)
  claim every event in result {
    if event.starts is some(note) {
      event.pitch == @keys.settings.pitch(note.octave, note.degree)
        and seats[event.voice] is some(leader)
        and Seated { processes: reading.processes, members: @family.members, leaders: seats }.gives(
          leader, note,
        )
    }
  }

  // Two voices that take turns keep their bars while they stay joined and have the same leaders.
  claim if @version >= 4 {
    every a in 0..@leaders.size {
      every b in 0..@leaders.size {
        if @leaders[a] == (old @leaders)[a] and @leaders[b] == (old @leaders)[b] {
          @duets.keeps_bars(old @duets, a, b)
        }
      }
    }
  }

  var endings = List<Event>()
  while @needs_rest_before(reading.step) {
    invariant @keys.score == old @keys.score + endings and @keys.settings == old @keys.settings
    invariant old @next_step <= @next_step <= reading.step
    invariant every event in endings {
      is_playable(@keys.settings, event.step, event)
        and old @next_step <= event.step < @next_step
        and event.starts is none
    }

    invariant every at in 1..endings.size { endings[at - 1].step <= endings[at].step }

    endings.append(@rest())
  }

  processes = reading.processes
  @family.update(@keys.settings, reading)
  leaders = seating.choose_leaders(processes, @leaders, @version)
  ensemble = @gather(processes, leaders)
  pipes = ensemble.map(voice => voice?.pipes else Pipes {})
  @duets = if versions.keeps_turns(@version) {
    @duets.next(pipes, is_new: ensemble.map(voice => voice?.is_new == true))
  } else {
    Duets.afresh(pipes)
  }

  cues = cues_at(reading.step, ensemble, @duets)
  @leaders = leaders.map(leader => leader.map(at => processes[at].identity()))
  @next_step = reading.step + 1
  endings + @keys.play(reading.step, cues)
}

pub fn Band.needs_rest_before(self, step: Step) -> Bool {
  versions.ends_notes_between_readings(@version) and @next_step < step and not @keys.is_silent()
}

// Passes a step that has no reading, and returns the endings of the notes whose beat is up.
pub fn Band.rest(edit self) -> List<Event> uses nothing {
  require @next_step < music.last_step
  claim @next_step == old @next_step + 1
  claim @keys.score == old @keys.score + result and @keys.settings == old @keys.settings
  claim every event in result {
    is_playable(@keys.settings, old @next_step, event) and event.starts is none
  }

  events = @keys.play(@next_step, List<Cue>.filled(@leaders.size, :hold))
  @next_step += 1
  events
}

// Ends every note for a pause, at the first step that's still to be played. Version 1 doesn't play
// the steps between its readings, so there it's at `now`.
pub fn Band.pause(edit self, now: Step) -> List<Event> uses nothing {
  require now >= @next_step
  claim @keys.score == old @keys.score + result and @keys.settings == old @keys.settings
  claim @next_step == old @next_step
  claim every event in result {
    is_playable(@keys.settings, if @version == 1 { now } else { @next_step }, event)
      and event.starts is none
  }

  claim every voice: Int { after_hearing(@keys.score, voice) == :silent }

  @keys.finish(if versions.ends_notes_between_readings(@version) { @next_step } else { now })
}

// Ends the performance, at the step after its last reading.
pub fn Band.finish(edit self) -> List<Event> uses nothing {
  claim @keys.score == old @keys.score + result and @keys.settings == old @keys.settings
  claim every event in result { is_playable(@keys.settings, @next_step, event) }
  claim every voice: Int { after_hearing(@keys.score, voice) == :silent }
  claim @version == 1 or are_brief(@keys.score)

  @keys.finish(@next_step)
}

// Returns each voice with its processes added up, or none where it's free.
fn Band.gather(self, processes: Tree, leaders: [Size?]) -> List<Voice?> {
  require leaders.size == @leaders.size and leaders.has(0)
  proved require seating.is_one_voice_each(leaders)
  require processes.size == @family.members.size
  require every leader in leaders {
    if leader is some(at) { at < processes.size }
  }

  claim result.size == leaders.size

  // A voice has the load, memory and pipes of just the running processes that are folded into it.
  spec seated = Seated { processes, members: @family.members, leaders }
  claim every number, leader in leaders {
    match leader {
      none => result[number] is none
      some(at) => result[number] is some(voice)
        and voice.leader == processes[at].identity()
        and voice.is_new == (@leaders[number] != voice.leader)
        and seated.adds_up_to(voice, at, processes.size)
    }
  }

  members = @family.members
  var ensemble = List<Voice?>.filled(leaders.size, none)
  for number, leader in leaders {
    at = leader else continue
    is_new = @leaders[number] != processes[at].identity()
    ensemble[number] = Voice.led_by(processes[at], members[at], is_new)
  }

  for at, number in seating.fold(processes, leaders) {
    invariant ensemble.size == leaders.size
    invariant every seat, leader in leaders {
      match leader {
        none => ensemble[seat] is none
        some(first) => ensemble[seat] is some(gathered)
          and gathered.leader == processes[first].identity()
          and gathered.is_new == (@leaders[seat] != gathered.leader)
          and seated.adds_up_to(gathered, first, at)
      }
    }

    edit voice = ensemble[number] else panic("a process only folds into a voice that has a leader")
    if not processes[at].is_stopped { voice.add(processes[at], members[at]) }
  }

  ensemble
}

fn cues_at(step: Step, ensemble: [Voice?], turns: Duets) -> List<Cue> {
  require turns.parts.size == ensemble.size
  claim result.size == ensemble.size
  claim every number, cue in result {
    match cue {
      :strike(note) => ensemble[number] is some(voice)
        and note.player == voice.leader
        and note.octave == voices.octave_at(voice.memory_kib)
      :hold => ensemble[number] is some(voice) and not voice.is_new
      :silence => true
    }
  }

  (in_bar, is_even_bar) = (step % steps_per_bar, step / steps_per_bar % 2 == 0)
  var cues = List<Cue>.filled(ensemble.size, :silence)
  for number, seat in ensemble {
    voice = seat else continue
    match turns.parts[number] {
      none => cues[number] = voice.solo(in_bar)
      some(part) => if part.has_even_bars == is_even_bar {
        partner = ensemble[part.partner] else panic("a free voice has no pipes")
        cues[number] = voice.answer(in_bar, partner)
      }
    }
  }

  cues
}
