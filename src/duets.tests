fn stage(reads: [Size], writes: [Size]) -> Pipes {
  Pipes { reads: Set.of(reads), writes: Set.of(writes) }
}

fn even(partner: Size) -> Part? { Part { partner, has_even_bars: true } }
fn odd(partner: Size) -> Part? { Part { partner, has_even_bars: false } }

test "a pipeline alternates, whatever the order of its voices" {
  (a, b, c, d) = (stage([], [1]), stage([1], [2]), stage([2], [3]), stage([3], []))
  expect cast([a, b, c, d]) == [even(1), odd(0), even(1), odd(2)]
  expect cast([a, d, b, c]) == [even(2), odd(3), odd(0), even(2)]
}

test "two writers of a pipe that nobody reads aren't joined, and nor is a voice to itself" {
  expect cast([stage([], [1]), stage([], [1]), stage([2], [2])]) == [none, none, none]
}

type Inode = Size where it < 4

test "each joined voice answers one that it's joined to, in the other bars" (
  ends: List<(Inode?, Inode?)>,
) {
  voices = ends.map(((input, output)) => stage([input else 8], [output else 9]))
  parts = cast(voices)
  for me, (input, output) in ends {
    var neighbors = List<Int>()
    for other, (its_input, its_output) in ends {
      feeds_me = input is not none and input == its_output
      i_feed = output is not none and output == its_input
      if other != me and (feeds_me or i_feed) { neighbors.push(other) }
    }

    expect (parts[me] is none) == neighbors.is_empty()
    part = parts[me] else continue
    expect neighbors.has(part.partner)
    expect parts[part.partner]?.has_even_bars == not part.has_even_bars
  }
}
