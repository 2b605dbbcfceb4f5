// Works out which of the machine's processes belong to the command's tree.
//
// This program adopts the tree's orphans, so the tree is all of its descendants, except for the
// strangers that Linux hands it too. Those are the children that it had before it started the
// command, as a shell leaves it with `2> >(tee log)`, and their descendants. As a container's first
// process, it also gets the orphans of whatever enters from outside, as `docker exec` does.
import ./procfs { Stat }
import ./sample { ProcessId }

// A listing isn't atomic, so it may miss a process, or show one under a parent that has just ended.
// That's why members are remembered, and outsiders are never forgotten.
pub type Lineage {
  own_pid: Int,
  elders: Set<ProcessId>,     // all that was running before the command
  outsiders: Set<ProcessId>,  // the families whose orphans would be handed to this program
  members: Set<ProcessId>,
}

// `processes` has to be listed before the command starts.
pub fn Lineage.new(own_pid: Int, processes: [Stat]) -> Lineage {
  claim result.own_pid == own_pid and result.members.is_empty()
  claim every process in processes { result.elders.has(process.id) }

  Lineage {
    own_pid,
    elders: Set.of(processes.map(process => process.id)),
    outsiders: families(processes, processes.filter(process => process.parent == own_pid)),
    members: Set(),
  }
}

// Returns the tree's processes, oldest first.
pub fn Lineage.find_members(edit self, processes: [Stat]) -> List<Stat> {
  // A stranger is never a member. It stays a stranger, and so do an outsider's children.
  claim every member in result { not @elders.has(member.id) and not @outsiders.has(member.id) }
  claim @own_pid == old @own_pid and identical(@elders, old @elders)
  claim every id in old @outsiders { @outsiders.has(id) }
  claim every parent in processes {
    every child in processes {
      if @outsiders.has(parent.id) and is_child_of(child, parent.id) { @outsiders.has(child.id) }
    }
  }

  // Nobody becomes an outsider without descending from one.
  claim every id in @outsiders {
    (old @outsiders).has(id)
      or descends_from(
        id,
        processes.filter(process => (old self).heads_outsiders(process)),
        processes,
      )
  }

  // Every member descends from an earlier one, or from a child of this program that's no stranger.
  claim every id in @members { descends_from(id, (old self).founders(processes), processes) }
  claim every member in result { processes.has(member) and @members.has(member.id) }

  // Only a stranger is left out of those.
  claim every process in processes {
    if (old @members).has(process.id)
        or process.parent == @own_pid
        or result.any(member => is_child_of(process, member.id)) {
      result.has(process) or @is_stranger(process.id)
    }
  }

  heads = processes.filter(process => @heads_outsiders(process))
  @outsiders.add_all(families(processes, heads))

  candidates = processes.filter(process => not @is_stranger(process.id))
  roots = candidates.filter(process => @members.has(process.id) or process.parent == @own_pid)
  @members = families(candidates, roots)

  members = candidates.filter(process => @members.has(process.id))
  prove every process in processes { @is_stranger(process.id) or candidates.has(process) }
  prove every process in candidates {
    if (old @members).has(process.id) or process.parent == @own_pid { roots.has(process) }
  }

  prove every process in candidates {
    if @members.has(process.id) { members.has(process) }
  }

  sorted = members.sorted_by(process => (process.id.start_time, process.id.pid))
  prove every process in candidates {
    if @members.has(process.id) { sorted.has(process) }
  }

  prove every process in candidates {
    if sorted.any(member => is_child_of(process, member.id)) { @members.has(process.id) }
  }

  sorted
}

fn Lineage.is_stranger(self, id: ProcessId) -> Bool { @elders.has(id) or @outsiders.has(id) }

// Whether a process is a stranger whose orphans would be handed to this program. Inside a
// container, a parent that's outside it shows as 0.
fn Lineage.heads_outsiders(self, process: Stat) -> Bool {
  @outsiders.has(process.id)
    or (@elders.has(process.id) and process.parent == @own_pid)
    or (@own_pid == 1 and process.parent == 0 and process.id.pid != 1)
}

// Returns the processes in `roots`, and all of their descendants.
fn families(processes: [Stat], roots: [Stat]) -> Set<ProcessId> {
  claim every root in roots { result.has(root.id) }
  claim has_all_children(result, processes)
  claim every id in result { descends_from(id, roots, processes) }

  children = children_by_parent(processes)
  var found = Set<ProcessId>(), pending = roots.map(root => root.id)
  while pending.pop() is some(parent) {
    invariant every root in roots { found.has(root.id) or pending.has(root.id) }
    invariant every id in found {
      every child in processes {
        if is_child_of(child, id) { found.has(child.id) or pending.has(child.id) }
      }
    }

    invariant every id in found { descends_from(id, roots, processes) }
    invariant every id in pending { descends_from(id, roots, processes) }

    if not found.add(parent) { continue }
    listed = children.get(parent.pid) else continue
    pending.append(listed.filter(child => child.start_time >= parent.start_time))
  }

  found
}

fn children_by_parent(processes: [Stat]) -> Map<Int, List<ProcessId>> {
  claim every child in processes { result.get(child.parent) is some(ids) and ids.has(child.id) }
  claim every pid, ids in result {
    every id in ids {
      processes.any(child => child.id == id and child.parent == pid)
    }
  }

  var children = Map<Int, List<ProcessId>>()
  for process in processes { children.get_or_insert(process.parent, []).push(process.id) }
  children
}

spec fn Lineage.founders(self, processes: [Stat]) -> [Stat] {
  processes.filter(process => {
    @members.has(process.id) or (process.parent == @own_pid and not @is_stranger(process.id))
  })
}

// A child that's older than its parent belonged to an earlier process with the same pid.
spec fn is_child_of(child: Stat, parent: ProcessId) -> Bool {
  child.parent == parent.pid and child.id.start_time >= parent.start_time
}

spec fn has_all_children(family: Set<ProcessId>, processes: [Stat]) -> Bool {
  every parent in family {
    every child in processes {
      if is_child_of(child, parent) { family.has(child.id) }
    }
  }
}

// Whether a chain of parents leads from the process to one of `roots`. If so, it's in any family
// that has the roots and all of its own children.
spec fn descends_from(id: ProcessId, roots: [Stat], processes: [Stat]) -> Bool {
  every family: Set<ProcessId> {
    if roots.all(root => family.has(root.id)) and has_all_children(family, processes) {
      family.has(id)
    }
  }
}
