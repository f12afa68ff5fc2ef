// Shares a limited number of voices among the processes. A process that has a voice *leads* it, and
// the others fold into their nearest ancestor that leads one.
//
// Processes are named by their positions in the reading.
import ./readings { Identity, Tree }
import ./versions { Version }

pub spec fn is_one_voice_each(leaders: [Size?]) -> Bool {
  every a in 0..leaders.size {
    every b in 0..leaders.size { a == b or leaders[a] is none or leaders[a] != leaders[b] }
  }
}

spec fn generation(processes: Tree, at: Int) -> Int {
  decreases at
  claim 0 <= result <= max(at, 0)

  if at <= 0 or at >= processes.size { 0 } else { generation(processes, processes[at].parent) + 1 }
}

// Whether `a` has a better right to a free voice than `b`.
spec fn outranks(processes: Tree, a: Size, b: Size) -> Bool {
  if max(a, b) >= processes.size { return false }
  (depth_a, depth_b) = (generation(processes, a), generation(processes, b))
  if depth_a != depth_b { return depth_a < depth_b }
  (start_a, start_b) = (processes[a].started, processes[b].started)
  if start_a != start_b { start_a < start_b } else { a < b }
}

// Whether a voice other than the shell's has just been given to a process.
spec fn is_given(processes: Tree, earlier: [Identity?], leaders: [Size?], voice: Int) -> Bool {
  0 < voice < min(leaders.size, earlier.size)
    and leaders[voice] is some(at)
    and at < processes.size
    and earlier[voice] != processes[at].identity()
}

// Whether the lowest free voices were given out, in order of rank, with nobody passed over.
spec fn is_fair(processes: Tree, earlier: [Identity?], leaders: [Size?]) -> Bool {
  every voice, leader in leaders {
    if leader is some(chosen) and is_given(processes, earlier, leaders, voice) {
      (every at, process in processes {
        if outranks(processes, at, chosen) { process.is_stopped or leaders.has(at) }
      })
        and every lower in 0..voice {
          leaders[lower] is some(ahead)
            and not (is_given(processes, earlier, leaders, lower)
              and outranks(processes, chosen, ahead))
        }
    }
  }
}

// Returns the leader of each voice, given who led it before. The shell always leads the first. A
// process keeps its voice until it stops or exits, and the lowest free voice goes to the next in
// line.
pub fn choose_leaders(processes: Tree, earlier: [Identity?], version: Version) -> List<Size?> {
  require earlier.size > 0
  claim result.size == earlier.size and result[0] == 0
  claim every leader in result {
    if leader is some(at) {
      at < processes.size and (at == 0 or not processes[at].is_stopped)
    }
  }

  claim is_one_voice_each(result)

  // For why claims have bare version numbers, see versions.stet.
  claim version < 4 or is_fair(processes, earlier, result)

  // Nobody is folded while there's a voice to spare.
  claim if result.has(none) {
    every at, process in processes { process.is_stopped or result.has(at) }
  }

  var leaders = List<Size?>.filled(earlier.size, none)
  leaders[0] = 0
  for voice in 1..earlier.size {
    invariant every seat in 0..leaders.size { not is_given(processes, earlier, leaders, seat) }

    identity = earlier[voice] else continue
    at = processes.find_where(process => process.identity() == identity) else continue
    if not processes[at].is_stopped and not leaders.has(at) { leaders[voice] = at }
  }

  for voice in 1..earlier.size {
    invariant every seat in 0..voice { leaders[seat] is not none }

    if leaders[voice] is not none { continue }
    next = next_in_line(processes, leaders, version) else break
    leaders[voice] = next
  }

  leaders
}

// Returns the running process with no voice that's to have the next free one.
fn next_in_line(processes: Tree, leaders: [Size?], version: Version) -> Size? {
  claim if result is some(at) {
    at < processes.size and not (processes[at].is_stopped or leaders.has(at))
  }

  claim every at, process in processes {
    process.is_stopped
      or leaders.has(at)
      or (result is some(next) and (version < 4 or not outranks(processes, at, next)))
  }

  if versions.seats_by_rank(version) {
    first_in_rank(processes, leaders)
  } else {
    first_in_reading(processes, leaders)
  }
}

// The rule until version 4.
fn first_in_reading(processes: Tree, leaders: [Size?]) -> Size? {
  for at, process in processes {
    if not (process.is_stopped or leaders.has(at)) { return at }
  }

  none
}

// Today's rule: the one that's fewest generations from the shell, then the one that started first,
// then the first in the reading.
fn first_in_rank(processes: Tree, leaders: [Size?]) -> Size? {
  depths = generations(processes)
  var best: Size? = none
  for at, process in processes {
    invariant every seen in 0..at {
      processes[seen].is_stopped
        or leaders.has(seen)
        or (best is some(next) and next < at and not outranks(processes, seen, next))
    }

    if process.is_stopped or leaders.has(at) { continue }
    if best is some(other)
        and (depths[other], processes[other].started) <= (depths[at], process.started) {
      continue
    }

    best = at
  }

  best
}

fn generations(processes: Tree) -> List<Size> {
  claim result.size == processes.size
  claim every at, depth in result { depth == generation(processes, at) }

  var depths = List<Size>.filled(processes.size, 0)
  for at in 1..processes.size { depths[at] = depths[processes[at].parent] + 1 }
  depths
}

// The process itself if it leads a voice, and otherwise its nearest ancestor that does.
pub spec fn nearest_sounding(processes: Tree, leaders: [Size?], at: Int) -> Int {
  decreases at

  if at <= 0 or at >= processes.size { return 0 }
  if leaders.has(at) { at } else { nearest_sounding(processes, leaders, processes[at].parent) }
}

// Returns the voice through which each process is heard.
pub fn fold(processes: Tree, leaders: [Size?]) -> List<Size> {
  require leaders.has(0)
  claim result.size == processes.size
  claim every at, voice in result {
    voice < leaders.size and leaders[voice] == nearest_sounding(processes, leaders, at)
  }

  var voices = List<Size>()
  for at, process in processes { voices.push(leaders.find(at) else voices[process.parent]) }
  voices
}
