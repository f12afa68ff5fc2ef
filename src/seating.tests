import ./readings { Process }
import ./samples { process, reading }

fn tree(descendants: [Process]) -> Tree { reading(0, descendants).processes }
fn id(pid: Size) -> Identity? { process(pid, "").identity() }

test "free voices go to the first processes, and the rest fold into their ancestors" (
  version: Version,
) {
  processes = tree([
    process(2, "make"),
    process(3, "vim"),
    process(4, "top"),
    process(5, "cc", parent: 1),
    process(6, "as", parent: 4),
  ])
  leaders = choose_leaders(processes, [none, none, none], version)
  expect leaders == [0, 1, 2]
  expect fold(processes, leaders) == [0, 1, 2, 0, 1, 1]
}

test "a newcomer doesn't take a voice away, even from a lower generation" (version: Version) {
  processes = tree([process(2, "make"), process(9, "new"), process(5, "cc", parent: 1)])
  expect choose_leaders(processes, [id(1), id(5), id(2)], version) == [0, 3, 1]
}

test "the voice of a process that exits goes to one that was folded" (version: Version) {
  processes = tree([process(3, "vim"), process(4, "top")])
  expect choose_leaders(processes, [id(1), id(2), id(3)], version) == [0, 2, 1]
}

test "a stopped process gives up its voice, and folding passes over it" (version: Version) {
  processes = tree([
    Process { ..process(2, "make"), is_stopped: true },
    process(3, "vim"),
    process(5, "cc", parent: 1),
  ])
  leaders = choose_leaders(processes, [id(1), id(2)], version)
  expect leaders == [0, 2]
  expect fold(processes, leaders) == [0, 0, 1, 0]
}

test "free voices go by generation, then by start, then by place in the reading" {
  processes = tree([
    Process { ..process(2, "make"), is_stopped: true },
    Process { ..process(3, "young", parent: 1), started: 8 },
    Process { ..process(7, "twin", parent: 1), started: 5 },
    Process { ..process(6, "twin", parent: 1), started: 5 },
    Process { ..process(9, "child"), started: 9 },
  ])
  expect choose_leaders(processes, [none; 6], 4) == [0, 5, 3, 4, 2, none]
  expect choose_leaders(processes, [none; 6], 3) == [0, 2, 3, 4, 5, none]
}
