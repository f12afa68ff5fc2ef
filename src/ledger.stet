// Works out the processor time to be heard through each process at a reading.
//
// When a process waits for a child, Linux adds all that the child ever used to the parent's
// `waited_ms`. Some of that may have been heard while the child lived, and isn't heard again.
import ./readings { Identity, Process, Tree, parent_of }
import ./versions { Version }

type Account {
  identity: Identity,
  parent: Identity?,
  cpu_ms: Size,
  waited_ms: Size,
  heard_ms: Size = 0,  // how much those two have grown since it was first seen
  due_ms: Size = 0,    // heard of descendants that have just gone, and not yet in `waited_ms`
}

// A parent's account comes before its children's. A zombie's stays until it has been waited for.
pub type Ledger { accounts: List<Account> }

pub fn Ledger.new() -> Ledger { Ledger { accounts: [] } }

// Returns the milliseconds to be heard through each process. A newcomer has none yet.
pub fn Ledger.update(edit self, processes: Tree, version: Version) -> List<Size> {
  claim result.size == processes.size

  known = Map.of(@accounts, account => (account.identity, account))
  departed = @heard_of_departed(processes)
  var accounts = List<Account>(), unheard = List<Size>()
  accounts.reserve(processes.size)
  for at, process in processes {
    identity = process.identity()
    waited_ms = if versions.hears_waited_time(version) { process.waited_ms } else { 0 }
    var account = Account {
      identity,
      parent: parent_of(processes, at),
      cpu_ms: process.cpu_ms,
      waited_ms,
    }

    unheard.push(
      if known.get(identity) is some(earlier) {
        account.carry_on_from(earlier, departed.get(identity) else 0)
      } else {
        0
      }
    )

    accounts.push(account)
    for zombie in process.zombies {
      earlier = known.get(zombie) else continue
      heard_ms = plus(earlier.heard_ms, departed.get(zombie) else 0)
      accounts.push(Account { ..earlier, parent: identity, heard_ms })
    }
  }

  @accounts = accounts
  unheard
}

// Adds up what was heard of the processes that have gone, for the nearest ancestor that's left.
fn Ledger.heard_of_departed(self, processes: Tree) -> Map<Identity, Size> {
  var present = Set<Identity>(), totals = Map<Identity, Size>()
  for process in processes {
    present.add(process.identity())
    present.extend(process.zombies)
  }

  for account in reverse @accounts {
    if present.has(account.identity) { continue }
    parent = account.parent else continue
    branch_ms = plus(plus(account.heard_ms, account.due_ms), totals.get(account.identity) else 0)
    totals[parent] = plus(totals.get(parent) else 0, branch_ms)
  }

  totals
}

// Returns the time since `earlier` that hasn't been heard, given what was heard of the descendants
// that have gone since.
fn Account.carry_on_from(edit self, earlier: Account, departed_ms: Size) -> Size {
  own_ms = max(@cpu_ms - earlier.cpu_ms, 0)
  gained_ms = max(@waited_ms - earlier.waited_ms, 0)
  @heard_ms = plus(earlier.heard_ms, plus(own_ms, gained_ms))

  // A parent may have been read just before its wait, so what it lacks is due at the next reading.
  // After that it's forgotten, since an orphan's time never comes.
  rest_ms = max(gained_ms - earlier.due_ms, 0)
  @due_ms = max(departed_ms - rest_ms, 0)
  plus(own_ms, max(rest_ms - departed_ms, 0))
}

// No reading can show more time than a Size holds, so a larger total would sound no different.
fn plus(a: Size, b: Size) -> Size { min(a + b, Size.largest()) }
