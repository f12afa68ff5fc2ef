fn stage(reads: [Size], writes: [Size]) -> Pipes {
  Pipes { reads: Set.of(reads), writes: Set.of(writes) }
}

fn even(partner: Size) -> Part? { Part { partner, has_even_bars: true } }
fn odd(partner: Size) -> Part? { Part { partner, has_even_bars: false } }

fn afresh(voices: [Pipes]) -> List<Part?> {
  parts = Duets.afresh(voices).parts
  expect parts == Duets.new(voices.size).next(voices, List.filled(voices.size, true)).parts
  parts
}

test "a pipeline alternates, whatever the order of its voices" {
  (a, b, c, d) = (stage([], [1]), stage([1], [2]), stage([2], [3]), stage([3], []))
  expect afresh([a, b, c, d]) == [even(1), odd(0), even(1), odd(2)]
  expect afresh([a, d, b, c]) == [even(2), odd(3), odd(0), even(2)]
}

test "two writers of a pipe that nobody reads aren't joined, and nor is a voice to itself" {
  expect afresh([stage([], [1]), stage([], [1]), stage([2], [2])]) == [none, none, none]
}

type Inode = Size where it < 4

test "each joined voice answers one that it's joined to, in the other bars" (
  ends: List<(Inode?, Inode?)>,
) {
  voices = ends.map(((input, output)) => stage([input else 8], [output else 9]))
  parts = afresh(voices)
  for me, (input, output) in ends {
    var neighbors = List<Int>()
    for other, (its_input, its_output) in ends {
      feeds_me = input is not none and input == its_output
      i_feed = output is not none and output == its_input
      if other != me and (feeds_me or i_feed) { neighbors.push(other) }
    }

    expect (parts[me] is none) == neighbors.is_empty()
    part = parts[me] else continue
    expect neighbors.has(part.partner)
    expect parts[part.partner]?.has_even_bars == not part.has_even_bars
  }
}

test "a voice answers its last partner if it can, and else the lowest that it's kept with" {
  (free, writer, reader) = (Pipes {}, stage([], [1]), stage([1], []))
  staying = [false; 5]
  var duets = Duets.new(5).next([free, free, free, writer, reader], staying)
  for _ in 0..2 {
    duets = duets.next([free, reader, reader, writer, reader], staying)
  }

  expect duets.parts == [none, odd(3), odd(3), even(4), odd(3)]
  expect duets.next([reader, reader, reader, writer, free], staying).parts
    == [odd(3), odd(3), odd(3), even(1), none]
}

test "a newcomer answers its lowest neighbor that has bars, even another newcomer" {
  (free, writer, reader) = (Pipes {}, stage([], [1]), stage([1], []))
  duets = Duets.new(4).next([free, free, writer, reader], [true; 4])
  expect duets.next(
    [stage([1], [2]), stage([1, 2], []), writer, reader],
    [true, true, false, false],
  ).parts == [odd(2), even(0), even(3), odd(2)]
}

fn feeds(from: (Inode?, Inode?), to: (Inode?, Inode?)) -> Bool {
  from.1 is not none and from.1 == to.0
}

test "as pipes and leaders change, just the pairs that stay joined keep their parts" (
  moments: [([(Inode?, Inode?); 6], u8); 8],
) {
  var duets = Duets.new(6), turn_takers = Set<(Int, Int)>()
  numbers = List.filled_by(6, at => Size(at))
  for (ends, replaced) in moments {
    voices = ends.map(((input, output)) => stage([input else 8], [output else 9]))
    is_new = numbers.map(voice => voice == replaced % 12)
    neighbors =
      numbers.map(a => numbers.filter(b => feeds(ends[a], ends[b]) or feeds(ends[b], ends[a])))
    var kept = List<Part?>.filled(6, none)
    for a in numbers {
      partners =
        neighbors[a].filter(b => turn_takers.has((a, b)) and not is_new[a] and not is_new[b])
      lowest = partners.min() else continue
      last = duets.parts[a] else panic("it took turns")
      kept[a] = if partners.has(last.partner) { last } else { Part { ..last, partner: lowest } }
    }

    duets = duets.next(voices, is_new)
    expect duets.parts == cast(voices, kept)
    turn_takers.clear()
    for a in numbers {
      for b in neighbors[a] {
        if duets.parts[a]?.has_even_bars != duets.parts[b]?.has_even_bars {
          turn_takers.add((a, b))
        }
      }
    }
  }
}
