import ./phrases { theme }
import ./samples { Few, Sighting, c_major, descendants_of, process, reading }

fn Family.phrases(self) -> List<Phrase> { @members.map(member => member.phrase) }

test "each phrase is derived from the parent's" {
  var family = Family.new(versions.latest)
  family.update(c_major, reading(0, [process(2, "make"), process(3, "cc", parent: 1)]))
  make = theme.varied("make", 0)
  expect family.phrases() == [theme, make, make.varied("cc", 0)]
}

test "twins differ, and each keeps its phrase when the other exits" {
  var family = Family.new(versions.latest)
  family.update(c_major, reading(0, [process(2, "yes"), process(3, "yes")]))
  expect family.phrases() == [theme, theme.varied("yes", 0), theme.varied("yes", 1)]
  family.update(c_major, reading(1, [process(3, "yes"), process(4, "yes")]))
  expect family.phrases() == [theme, theme.varied("yes", 1), theme.varied("yes", 2)]
  family.update(c_major, reading(2, [process(5, "yes")]))
  expect family.phrases() == [theme, theme.varied("yes", 0)]
}

test "a process that becomes another program takes that program's phrase" {
  var family = Family.new(versions.latest)
  family.update(c_major, reading(0, [process(2, "sh")]))
  family.update(c_major, reading(1, [process(2, "yes")]))
  expect family.phrases() == [theme, theme.varied("yes", 0)]
}

test "a child follows its parent, when that becomes another program" {
  var family = Family.new(versions.latest)
  family.update(c_major, reading(0, [process(2, "bash"), process(3, "sleep", parent: 1)]))
  family.update(c_major, reading(1, [process(2, "cat"), process(3, "sleep", parent: 1)]))
  cat = theme.varied("cat", 0)
  expect family.phrases() == [theme, cat, cat.varied("sleep", 0)]
}

test "an older sibling that takes a younger one's name doesn't take its phrase too" {
  (version, twin) = each((1, 0), (2, 1))
  var family = Family.new(version)
  family.update(c_major, reading(0, [process(2, "sh"), process(3, "yes")]))
  family.update(c_major, reading(1, [process(2, "yes"), process(3, "yes")]))
  expect family.phrases() == [theme, theme.varied("yes", twin), theme.varied("yes", 0)]
}

// Each of three children is absent, or has one of two names.
test "no two siblings with one name are ever the same twin" (moments: List<[Bool?; 3]>) {
  var family = Family.new(versions.latest)
  for step, names in moments {
    var children = List<Process>()
    for at, name in names {
      if name is some(is_yes) {
        children.push(process(at + 2, if is_yes { "yes" } else { "sh" }))
      }
    }

    family.update(c_major, reading(step, children))
    twins = family.members[1..].map(member => (copy member.name, member.twin))
    expect Set.of(twins).size == children.size
  }
}

test "whoever is renamed or adopted, each child varies its parent's phrase in its own way" (
  moments: List<[Sighting; 5]>,
) {
  var family = Family.new(versions.latest)
  for step, sightings in moments {
    descendants = descendants_of(sightings, pids: 4, names: 2)
    family.update(c_major, reading(step, descendants))
    var variations = Set<(Size, Text, Size)>()
    for at, child in descendants {
      member = family.members[at + 1]
      expect member.phrase == family.members[child.parent].phrase.varied(child.name, member.twin)
      expect variations.add((child.parent, child.name, member.twin))
    }
  }
}

test "a renamed process's branch sounds as if it had always had that name" (
  sightings: [Sighting; 5],
  choice: Few,
) {
  before = descendants_of(sightings, pids: 4, names: 2)
  var after = copy before
  after[choice % after.size].name = "cat"
  var renamed = Family.new(versions.latest), always = Family.new(versions.latest)
  renamed.update(c_major, reading(0, before))
  renamed.update(c_major, reading(1, after))
  always.update(c_major, reading(1, after))

  var branch = Set<Int>()
  for at, child in after {
    if child.name == "cat" or branch.has(child.parent) {
      branch.add(at + 1)
      expect renamed.phrases()[at + 1] == always.phrases()[at + 1]
    }
  }
}

test "the load follows recent processor use" {
  var family = Family.new(versions.latest)
  for step in 0..32 {
    half = Process { ..process(2, "half"), cpu_ms: 9000 + step * 125 / 2 }
    threads = Process { ..process(3, "threads"), cpu_ms: step * 500 }
    finished = Process { ..process(4, "finished"), cpu_ms: min(step, 4) * 125 }
    family.update(c_major, reading(step, [half, threads, finished]))
  }

  // The average rounds down, so it settles 3 short.
  expect family.members.map(member => member.load) == [0, 497, 997, 0]
}

test "a reused pid is a new process" {
  var family = Family.new(versions.latest)
  family.update(c_major, reading(0, [process(2, "yes")]))
  family.update(c_major, reading(1, [Process { ..process(2, "yes"), started: 9, cpu_ms: 100 }]))
  expect family.members[1].load == 0
}
