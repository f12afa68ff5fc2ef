import ./samples { process }

fn shell(waited_ms: Size) -> Process { Process { ..process(1, "sh"), waited_ms } }

fn child(pid: Size, cpu_ms: Size, parent: Size = 0) -> Process {
  Process { ..process(pid, "yes", parent), cpu_ms }
}

test "a child that works, sleeps and exits leaves just what it used before it was first seen" {
  var ledger = Ledger.new()
  expect ledger.update([shell(500), child(2, 40)], 3) == [0, 0]
  expect ledger.update([shell(500), child(2, 2000)], 3) == [0, 1960]
  expect ledger.update([shell(500), child(2, 2000)], 3) == [0, 0]
  expect ledger.update([shell(2500)], 3) == [40]
}

test "time isn't heard again if a parent was read just before it waited" {
  var ledger = Ledger.new()
  _ = ledger.update([shell(0), child(2, 0)], 3)
  _ = ledger.update([shell(0), child(2, 2000)], 3)
  expect ledger.update([shell(0)], 3) == [0]
  expect ledger.update([shell(2030)], 3) == [30]
}

test "what was heard of a grandchild is remembered, however its parent goes" {
  var ledger = Ledger.new()
  middle = child(2, 0)
  _ = ledger.update([shell(0), middle, child(3, 0, parent: 1)], 3)
  _ = ledger.update([shell(0), middle, child(3, 900, parent: 1)], 3)
  between: Tree = match each("alive", "zombie", "gone") {
    "alive" => [shell(0), middle]
    "zombie" => [Process { ..shell(0), zombies: [middle.identity()] }]
    else => [shell(0)]
  }

  expect ledger.update(between, 3).sum() == 0
  expect ledger.update([shell(910)], 3) == [10]
}

test "a busy orphan hides its ancestor's brief commands for only two readings" {
  var ledger = Ledger.new()
  _ = ledger.update([shell(0), child(2, 0), child(3, 0, parent: 1)], 3)
  _ = ledger.update([shell(0), child(2, 0), child(3, 60_000, parent: 1)], 3)
  expect [100, 200, 300].map(waited_ms => ledger.update([shell(waited_ms)], 3)[0]) == [0, 0, 100]
}

test "an adopted child's time is settled with its new parent, alive or as a zombie" {
  var ledger = Ledger.new()
  middle = child(2, 0)
  _ = ledger.update([shell(0), middle, child(3, 0, parent: 1), child(4, 0, parent: 2)], 3)
  _ = ledger.update([shell(0), middle, child(3, 0, parent: 1), child(4, 900, parent: 2)], 3)
  adopted: Tree = if each(false, true) {
    [Process { ..shell(0), zombies: [child(4, 900).identity()] }, middle]
  } else {
    [shell(0), middle, child(4, 900)]
  }

  for _ in 0..3 { expect ledger.update(adopted, 3).sum() == 0 }
  expect ledger.update([shell(910), middle], 3) == [10, 0]
}

// This is one of README.md's limits.
test "time is heard again if a subreaper above a living grandparent collects it" {
  var ledger = Ledger.new()
  (grandparent, parent, busy) = (child(2, 0), child(3, 0, parent: 1), child(4, 900, parent: 2))
  _ = ledger.update([shell(0), grandparent, parent, Process { ..busy, cpu_ms: 0 }], 4)
  expect ledger.update([shell(0), grandparent, parent, busy], 4) == [0, 0, 0, 900]
  _ = ledger.update([shell(0), grandparent, Process { ..parent, zombies: [busy.identity()] }], 4)
  expect ledger.update([shell(900), grandparent], 4) == [900, 0]
}

test "before version 3, only a process's own time is heard" {
  version = each(1, 2)
  var ledger = Ledger.new()
  _ = ledger.update([shell(0)], version)
  expect ledger.update([Process { ..shell(100), cpu_ms: 10 }], version) == [10]
}
