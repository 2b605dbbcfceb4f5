// Works out which of the machine's processes belong to the command's tree.
//
// This program adopts the tree's orphans, so the tree is all of its descendants. The exception is
// the children that it had before it started the command, as a shell leaves it with `2> >(tee
// log)`. They and their own descendants are outsiders.
import ./procfs { Stat }
import ./sample { ProcessId }

// Members are remembered as well as outsiders, because a listing isn't atomic, and may show a
// process under a parent that has just ended.
pub type Lineage { own_pid: Int, members: Set<ProcessId>, outsiders: Set<ProcessId> }

// `processes` has to be listed before the command starts.
pub fn Lineage.new(own_pid: Int, processes: [Stat]) -> Lineage {
  outsiders = families(processes, process => process.parent == own_pid)
  Lineage { own_pid, members: Set(), outsiders }
}

// Returns the tree's processes, oldest first.
pub fn Lineage.find_members(edit self, processes: [Stat]) -> List<Stat> {
  @outsiders = families(processes, process => @outsiders.has(process.id))
  @members = families(processes, process => {
    @members.has(process.id) or (process.parent == @own_pid and not @outsiders.has(process.id))
  })

  members = processes.filter(process => @members.has(process.id))
  members.sorted_by(process => (process.id.start_time, process.id.pid))
}

// Returns the processes that `is_root` picks, and all of their descendants.
fn families(processes: [Stat], is_root: fn(Stat) -> Bool) -> Set<ProcessId> {
  var children = Map<Int, List<ProcessId>>(), pending = List<ProcessId>()
  for process in processes {
    children.get_or_insert(process.parent, []).push(process.id)
    if is_root(process) { pending.push(process.id) }
  }

  var found = Set<ProcessId>()
  while pending.pop() is some(parent) {
    found.add(parent)
    listed = children.swap_remove(parent.pid) else continue

    // A child that's older than its parent belonged to an earlier process with the same pid.
    pending.append(listed.filter(child => child.start_time >= parent.start_time))
  }

  found
}
