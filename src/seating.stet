// Shares a limited number of voices among the processes. A process that has a voice *leads* it, and
// the others fold into their nearest ancestor that leads one.
//
// Processes are named by their positions in the reading.
import ./readings { Identity, Tree }

pub spec fn is_one_voice_each(leaders: [Size?]) -> Bool {
  every a in 0..leaders.size {
    every b in 0..leaders.size { a == b or leaders[a] is none or leaders[a] != leaders[b] }
  }
}

spec fn generation(processes: Tree, at: Int) -> Int {
  decreases at
  claim 0 <= result <= max(at, 0)

  if at <= 0 or at >= processes.size { 0 } else { generation(processes, processes[at].parent) + 1 }
}

// Whether `a` has a better right to a free voice than `b`.
spec fn outranks(processes: Tree, a: Size, b: Size) -> Bool {
  if max(a, b) >= processes.size { return false }
  (depth_a, depth_b) = (generation(processes, a), generation(processes, b))
  if depth_a != depth_b { return depth_a < depth_b }
  (start_a, start_b) = (processes[a].started, processes[b].started)
  if start_a != start_b { start_a < start_b } else { a < b }
}

// Whether the process at `at` has kept a voice, or been given one below `voice`.
spec fn is_seated_before(
  processes: Tree,
  earlier: [Identity?],
  leaders: [Size?],
  at: Size,
  voice: Int,
) -> Bool {
  at < processes.size and any other in 0..min(leaders.size, earlier.size) {
    leaders[other] == at and (other < voice or earlier[other] == processes[at].identity())
  }
}

// Whether each voice that has changed hands went to the first in rank of those who were waiting.
spec fn is_fair(processes: Tree, earlier: [Identity?], leaders: [Size?]) -> Bool {
  every voice, leader in leaders {
    if leader is some(chosen) and not is_seated_before(processes, earlier, leaders, chosen, voice) {
      every at, process in processes {
        if outranks(processes, at, chosen) and not process.is_stopped {
          is_seated_before(processes, earlier, leaders, at, voice)
        }
      }
    }
  }
}

// Returns the leader of each voice, given who led it before. The shell always leads the first. A
// process keeps its voice until it stops or exits, and a free voice goes to the first one in the
// reading that has none.
pub fn choose_leaders(processes: Tree, earlier: [Identity?]) -> List<Size?> {
  require earlier.size > 0
  claim result.size == earlier.size and result[0] == 0
  claim every leader in result {
    if leader is some(at) {
      at < processes.size and (at == 0 or not processes[at].is_stopped)
    }
  }

  claim is_one_voice_each(result)
  claim is_fair(processes, earlier, result)

  // Nobody is folded while there's a voice to spare.
  claim if result.has(none) {
    every at, process in processes { process.is_stopped or result.has(at) }
  }

  var leaders = List<Size?>.filled(earlier.size, none)
  leaders[0] = 0
  for voice in 1..earlier.size {
    identity = earlier[voice] else continue
    at = processes.find_where(process => process.identity() == identity) else continue
    if not processes[at].is_stopped and not leaders.has(at) { leaders[voice] = at }
  }

  for at, process in processes {
    if process.is_stopped or leaders.has(at) { continue }
    free = leaders.find(none) else break
    leaders[free] = at
  }

  leaders
}

// The process itself if it leads a voice, and otherwise its nearest ancestor that does.
pub spec fn nearest_sounding(processes: Tree, leaders: [Size?], at: Int) -> Int {
  decreases at

  if at <= 0 or at >= processes.size { return 0 }
  if leaders.has(at) { at } else { nearest_sounding(processes, leaders, processes[at].parent) }
}

// Returns the voice through which each process is heard.
pub fn fold(processes: Tree, leaders: [Size?]) -> List<Size> {
  require leaders.has(0)
  claim result.size == processes.size
  claim every at, voice in result {
    voice < leaders.size and leaders[voice] == nearest_sounding(processes, leaders, at)
  }

  var voices = List<Size>()
  for at, process in processes { voices.push(leaders.find(at) else voices[process.parent]) }
  voices
}
