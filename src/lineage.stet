// Works out which of the machine's processes belong to the command's tree.
//
// This program adopts the tree's orphans, so the tree is all of its descendants, except for the
// strangers that Linux hands it too. Those are the children that it had before it started the
// command, as a shell leaves it with `2> >(tee log)`, and their descendants. As a container's first
// process, it also gets the orphans of whatever enters from outside, as `docker exec` does.
import ./procfs { Stat }
import ./sample { ProcessId }

// A listing isn't atomic, so it may miss a process, or show one under a parent that has just ended.
// That's why members are remembered, and outsiders are never forgotten.
pub type Lineage {
  own_pid: Int,
  elders: Set<ProcessId>,     // all that was running before the command
  outsiders: Set<ProcessId>,  // the families whose orphans would be handed to this program
  members: Set<ProcessId>,
}

// `processes` has to be listed before the command starts.
pub fn Lineage.new(own_pid: Int, processes: [Stat]) -> Lineage {
  Lineage {
    own_pid,
    elders: Set.of(processes.map(process => process.id)),
    outsiders: families(processes, process => process.parent == own_pid),
    members: Set(),
  }
}

// Returns the tree's processes, oldest first.
pub fn Lineage.find_members(edit self, processes: [Stat]) -> List<Stat> {
  @outsiders.add_all(families(processes, process => @heads_outsiders(process)))
  candidates = processes.filter(process => not @is_stranger(process.id))
  @members = families(candidates, process => @members.has(process.id) or process.parent == @own_pid)

  members = candidates.filter(process => @members.has(process.id))
  members.sorted_by(process => (process.id.start_time, process.id.pid))
}

fn Lineage.is_stranger(self, id: ProcessId) -> Bool { @elders.has(id) or @outsiders.has(id) }

// Whether a process is a stranger whose orphans would be handed to this program. Inside a
// container, a parent that's outside it shows as 0.
fn Lineage.heads_outsiders(self, process: Stat) -> Bool {
  @outsiders.has(process.id)
    or (@elders.has(process.id) and process.parent == @own_pid)
    or (@own_pid == 1 and process.parent == 0 and process.id.pid != 1)
}

// Returns the processes that `is_root` picks, and all of their descendants.
fn families(processes: [Stat], is_root: fn(Stat) -> Bool) -> Set<ProcessId> {
  var children = Map<Int, List<ProcessId>>(), pending = List<ProcessId>()
  for process in processes {
    children.get_or_insert(process.parent, []).push(process.id)
    if is_root(process) { pending.push(process.id) }
  }

  var found = Set<ProcessId>()
  while pending.pop() is some(parent) {
    found.add(parent)
    listed = children.swap_remove(parent.pid) else continue

    // A child that's older than its parent belonged to an earlier process with the same pid.
    pending.append(listed.filter(child => child.start_time >= parent.start_time))
  }

  found
}
