// Decides who answers whom, among voices that are joined by pipes.

// The pipes that a voice reads and writes, by their inode numbers.
pub data Pipes { reads: Set<Size> = Set(), writes: Set<Size> = Set() }

// A voice plays in either the even bars or the odd ones, and answers a partner who has the others.
pub data Part { partner: Size, has_even_bars: Bool }

fn are_joined(a: Pipes, b: Pipes) -> Bool { a.writes.has_any(b.reads) or b.writes.has_any(a.reads) }

// Each voice's pipes and part at one reading. One that's joined to no other has no part, and plays
// all the time.
pub type Duets { pipes: List<Pipes>, pub readonly parts: List<Part?> }
  claim @parts.size == @pipes.size

  // Each voice answers one that it's joined to, and never plays in that one's bars.
  claim are_answers(@pipes, @parts)

spec fn are_answers(pipes: [Pipes], parts: [Part?]) -> Bool {
  parts.size == pipes.size and every voice, part in parts {
    if part is some(it) {
      it.partner < parts.size
        and are_joined(pipes[voice], pipes[it.partner])
        and parts[it.partner]?.has_even_bars == not it.has_even_bars
    }
  }
}

pub fn Duets.new(voices: Size) -> Duets {
  Duets { pipes: List.filled(voices, Pipes {}), parts: List<Part?>.filled(voices, none) }
}

// Whether two voices are joined and have opposite bars, even if neither answers the other.
fn Duets.take_turns(self, a: Size, b: Size) -> Bool {
  require a < @parts.size and b < @parts.size

  @parts[a] is some(first)
    and @parts[b] is some(second)
    and first.has_even_bars != second.has_even_bars
    and are_joined(@pipes[a], @pipes[b])
}

// Whether `a` has the same bars as `earlier`, if it took turns with `b` and they're still joined.
pub spec fn Duets.keeps_bars(self, earlier: Duets, a: Size, b: Size) -> Bool {
  max(a, b) < min(@parts.size, earlier.parts.size)
    and (not (earlier.take_turns(a, b) and are_joined(@pipes[a], @pipes[b]))
      or @parts[a]?.has_even_bars == earlier.parts[a]?.has_even_bars)
}

// Returns the duets at a reading, as if there had been none before it.
pub fn Duets.afresh(take pipes: List<Pipes>) -> Duets {
  claim identical(result.pipes, pipes)

  Duets { parts: cast(pipes, List<Part?>.filled(pipes.size, none)), pipes }
}

// Returns the duets at the next reading. A voice that `is_new` has just changed its leader, and so
// has no bars to keep.
pub fn Duets.next(self, take pipes: List<Pipes>, is_new: [Bool]) -> Duets {
  require pipes.size == @parts.size and is_new.size == @parts.size
  claim identical(result.pipes, pipes)
  claim every a in 0..pipes.size {
    every b in 0..pipes.size { is_new[a] or is_new[b] or result.keeps_bars(self, a, b) }
  }

  kept = List.filled_by(pipes.size, voice => @kept_part(pipes, is_new, voice))
  Duets { parts: cast(pipes, kept), pipes }
}

fn Duets.are_kept(self, pipes: [Pipes], is_new: [Bool], a: Size, b: Size) -> Bool {
  require max(a, b) < @parts.size and pipes.size == @parts.size and is_new.size == @parts.size

  not (is_new[a] or is_new[b]) and @take_turns(a, b) and are_joined(pipes[a], pipes[b])
}

// A voice answers one that it's kept with: its last partner if it can, and else the lowest.
fn Duets.kept_part(self, pipes: [Pipes], is_new: [Bool], voice: Size) -> Part? {
  require voice < @parts.size and pipes.size == @parts.size and is_new.size == @parts.size
  claim match result {
    some(part) => part.partner < pipes.size
      and @are_kept(pipes, is_new, voice, part.partner)
      and @parts[voice]?.has_even_bars == part.has_even_bars
    none => every other in 0..pipes.size { not @are_kept(pipes, is_new, voice, other) }
  }

  last = try @parts[voice]
  if @are_kept(pipes, is_new, voice, last.partner) { return last }
  for partner in 0..pipes.size {
    if @are_kept(pipes, is_new, voice, partner) { return Part { ..last, partner } }
  }

  none
}

spec fn is_link(voices: [Pipes], link: (Size, Size)) -> Bool {
  max(link.0, link.1) < voices.size
    and are_joined(voices[link.0], voices[link.1])
    and link.0 != link.1
}

// Adds a part for each joined voice that hasn't `kept` one.
fn cast(voices: [Pipes], kept: [Part?]) -> List<Part?> {
  proved require are_answers(voices, kept)
  claim are_answers(voices, result)
  claim every voice, part in kept { part is none or result[voice] == part }

  var links = List<(Size, Size)>()
  for a in 0..voices.size {
    invariant every link in links { is_link(voices, link) }

    for b in 0..a {
      if are_joined(voices[a], voices[b]) { links.append([(b, a), (a, b)]) }
    }
  }

  // Parts spread along the links from those that were kept, or else from a pipeline's first pair,
  // so that it alternates all the way down.
  var parts = copy kept
  loop {
    invariant are_answers(voices, parts)
    invariant every voice, part in kept { part is none or parts[voice] == part }

    if links.first_where(((a, b)) => parts[a] is not none and parts[b] is none) is some((a, b)) {
      parts[b] = Part { partner: a, has_even_bars: parts[a]?.has_even_bars == false }
    } else if links.first_where(((a, b)) => parts[a] is none and parts[b] is none) is some((a, b)) {
      parts[a] = Part { partner: b, has_even_bars: true }
      parts[b] = Part { partner: a, has_even_bars: false }
    } else {
      return parts
    }
  }
}
