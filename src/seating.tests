import ./readings { Process }
import ./samples { process, reading }

fn tree(descendants: [Process]) -> Tree { reading(0, descendants).processes }
fn id(pid: Size) -> Identity? { process(pid, "").identity() }

test "free voices go to the first processes, and the rest fold into their ancestors" {
  processes = tree([
    process(2, "make"),
    process(3, "vim"),
    process(4, "top"),
    process(5, "cc", parent: 1),
    process(6, "as", parent: 4),
  ])
  leaders = choose_leaders(processes, [none, none, none])
  expect leaders == [0, 1, 2]
  expect fold(processes, leaders) == [0, 1, 2, 0, 1, 1]
}

test "a newcomer doesn't take a voice away, even from a lower generation" {
  processes = tree([process(2, "make"), process(9, "new"), process(5, "cc", parent: 1)])
  expect choose_leaders(processes, [id(1), id(5), id(2)]) == [0, 3, 1]
}

test "the voice of a process that exits goes to one that was folded" {
  processes = tree([process(3, "vim"), process(4, "top")])
  expect choose_leaders(processes, [id(1), id(2), id(3)]) == [0, 2, 1]
}

test "a stopped process gives up its voice, and folding passes over it" {
  processes = tree([
    Process { ..process(2, "make"), is_stopped: true },
    process(3, "vim"),
    process(5, "cc", parent: 1),
  ])
  leaders = choose_leaders(processes, [id(1), id(2)])
  expect leaders == [0, 2]
  expect fold(processes, leaders) == [0, 0, 1, 0]
}
