// Decides who answers whom, among voices that are joined by pipes.

// The pipes that a voice reads and writes, by their inode numbers.
pub data Pipes { reads: Set<Size> = Set(), writes: Set<Size> = Set() }

// A voice plays in either the even bars or the odd ones, and answers a partner who has the others.
pub data Part { partner: Size, has_even_bars: Bool }

fn are_joined(a: Pipes, b: Pipes) -> Bool { a.writes.has_any(b.reads) or b.writes.has_any(a.reads) }

// Returns each voice's part, or none if it's joined to no other and so plays all the time.
pub fn cast(voices: [Pipes]) -> List<Part?> {
  claim result.size == voices.size
  claim every part in result {
    if part is some(it) { it.partner < voices.size }
  }

  var links = List<(Size, Size)>()
  for a in 0..voices.size {
    for b in 0..a {
      if are_joined(voices[a], voices[b]) { links.append([(b, a), (a, b)]) }
    }
  }

  // Parts spread along the links from one pair, so that a pipeline alternates all the way down.
  var parts = List<Part?>.filled(voices.size, none)
  loop {
    if links.first_where(((a, b)) => parts[a] is not none and parts[b] is none) is some((a, b)) {
      parts[b] = Part { partner: a, has_even_bars: parts[a]?.has_even_bars == false }
    } else if links.first_where(((a, b)) => parts[a] is none and parts[b] is none) is some((a, b)) {
      parts[a] = Part { partner: b, has_even_bars: true }
      parts[b] = Part { partner: a, has_even_bars: false }
    } else {
      return parts
    }
  }
}
