import ./helpers { id_of }

const own_pid = 10

// A process for each pair of a pid and its parent.
fn stats(pairs: [(Int, Int)]) -> List<Stat> {
  pairs.map(((pid, parent)) => Stat { id: id_of(pid), name: "", parent })
}

// A listing that also has this program, and the machine's first process.
fn listing(pairs: [(Int, Int)]) -> List<Stat> { stats([(1, 0), (own_pid, 1)] + pairs) }

fn Lineage.member_pids(edit self, processes: [Stat]) -> List<Int> {
  @find_members(processes).map(process => process.id.pid)
}

test "the tree has the command, its descendants and their orphans" {
  var lineage = Lineage(own_pid)
  expect lineage.member_pids(listing([(13, 12), (5, 1), (11, 10), (12, 11), (14, 5), (15, 10)]))
    == [11, 12, 13, 15]
}

test "a member stays one when its parent ends during the listing" {
  var lineage = Lineage(own_pid)
  _ = lineage.find_members(listing([(11, 10), (12, 11), (13, 12)]))
  expect lineage.member_pids(listing([(11, 10), (13, 12)])) == [11, 13]
}

test "a reused pid doesn't bring a stranger into the tree" {
  var lineage = Lineage(own_pid)
  expect lineage.member_pids(listing([(11, 10), (5, 11)])) == [11]

  stranger = Stat { id: ProcessId { pid: 11, start_time: 99 }, name: "", parent: 1 }
  expect lineage.member_pids([stranger]).is_empty()
}

type Step = fork(u8) | exit(u8)
data Born { pid: Int, parent: Int, is_member: Bool }

test "through any forks and exits, the tree is what the command started" (steps: List<Step>) {
  var lineage = Lineage(own_pid)
  var alive: List<Born> = [
    Born { pid: 11, parent: 1, is_member: false },
    Born { pid: 12, parent: own_pid, is_member: true },
  ]

  for count, step in steps {
    if alive.is_empty() { return }
    match step {
      :fork(choice) => {
        parent = alive[Int(choice) % alive.size]
        alive.push(Born { ..parent, pid: 13 + count, parent: parent.pid })
      }
      :exit(choice) => {
        ended = alive.remove(Int(choice) % alive.size)
        for edit process in alive {
          if process.parent == ended.pid {
            process.parent = if ended.is_member { own_pid } else { 1 }
          }
        }
      }
    }

    processes = listing(alive.map(process => (process.pid, process.parent))).reversed()
    expect lineage.member_pids(processes)
      == alive.filter(process => process.is_member).map(process => process.pid)
  }
}
