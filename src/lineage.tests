import ./helpers { id_of }

const own_pid = 10

// A process for each pair of a pid and its parent.
fn stats(pairs: [(Int, Int)]) -> List<Stat> {
  pairs.map(((pid, parent)) => Stat { id: id_of(pid), name: "", parent })
}

// A listing that also has this program, and the machine's first process.
fn listing(pairs: [(Int, Int)]) -> List<Stat> { stats([(1, 0), (own_pid, 1)] + pairs) }

fn Lineage.member_pids(edit self, processes: [Stat]) -> List<Int> {
  @find_members(processes).map(process => process.id.pid)
}

test "the tree has the command, its descendants and their orphans" {
  var lineage = Lineage(own_pid, listing([(5, 1)]))
  expect lineage.member_pids(listing([(13, 12), (5, 1), (11, 10), (12, 11), (14, 5), (15, 10)]))
    == [11, 12, 13, 15]
}

test "children from before the command stay outside, and so do their orphans" {
  var lineage = Lineage(own_pid, listing([(11, 10)]))
  expect lineage.member_pids(listing([(11, 10), (12, 10), (13, 11)])) == [12]
  expect lineage.member_pids(listing([(12, 10), (13, 10), (14, 13)])) == [12]
}

test "an outsider stays one after a listing that misses it" {
  var lineage = Lineage(own_pid, listing([(11, 10)]))
  expect lineage.member_pids(listing([(11, 10), (12, 10), (13, 11)])) == [12]
  expect lineage.member_pids(listing([(12, 10)])) == [12]
  expect lineage.member_pids(listing([(11, 10), (12, 10), (13, 10)])) == [12]
}

test "a process from before the command stays outside, even if its parent wasn't listed" {
  var lineage = Lineage(own_pid, listing([(12, 11)]))
  expect lineage.member_pids(listing([(12, 10), (13, 10), (14, 12)])) == [13]
}

test "as a container's first process, it doesn't take in the orphans of a visitor" {
  var lineage = Lineage(1, stats([(1, 0)]))
  expect lineage.member_pids(stats([(1, 0), (2, 1), (3, 0), (4, 3)])) == [2]
  expect lineage.member_pids(stats([(1, 0), (2, 1), (4, 1), (5, 4)])) == [2]
}

test "a member stays one when its parent ends during the listing" {
  var lineage = Lineage(own_pid, listing([]))
  _ = lineage.find_members(listing([(11, 10), (12, 11), (13, 12)]))
  expect lineage.member_pids(listing([(11, 10), (13, 12)])) == [11, 13]
}

test "a reused pid doesn't bring a stranger into the tree" {
  var lineage = Lineage(own_pid, listing([]))
  expect lineage.member_pids(listing([(11, 10), (5, 11)])) == [11]

  stranger = Stat { id: ProcessId { pid: 11, start_time: 99 }, name: "", parent: 1 }
  expect lineage.member_pids([stranger]).is_empty()
}

type Step = fork(u8) | exit(u8)
data Born { pid: Int, parent: Int, is_member: Bool }

test "through any forks and exits, the tree is what the command started" (steps: List<Step>) {
  var lineage = Lineage(own_pid, listing([(11, 10)]))
  var alive: List<Born> = [
    Born { pid: 11, parent: own_pid, is_member: false },
    Born { pid: 12, parent: own_pid, is_member: true },
  ]

  for count, step in steps {
    if alive.is_empty() { return }
    match step {
      :fork(choice) => {
        parent = alive[Int(choice) % alive.size]
        alive.push(Born { ..parent, pid: 13 + count, parent: parent.pid })
      }
      :exit(choice) => {
        ended = alive.remove(Int(choice) % alive.size)
        for edit process in alive {
          if process.parent == ended.pid { process.parent = own_pid }
        }
      }
    }

    processes = listing(alive.map(process => (process.pid, process.parent))).reversed()
    expect lineage.member_pids(processes)
      == alive.filter(process => process.is_member).map(process => process.pid)
  }
}
