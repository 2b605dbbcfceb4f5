// Works out which of the machine's processes belong to the command's tree.
//
// This program adopts the tree's orphans, and src/main.stet sees to it that it has no other
// children but the witness, which the sampler leaves out. So the tree is all of its descendants.
import ./procfs { Stat }
import ./sample { ProcessId }

// A listing isn't atomic, so it may show a process under a parent that has just ended. That's why
// members are remembered.
pub type Lineage { own_pid: Int, members: Set<ProcessId> }

pub fn Lineage.new(own_pid: Int) -> Lineage {
  claim result.own_pid == own_pid and result.members.is_empty()

  Lineage { own_pid, members: Set() }
}

// Returns the tree's processes, oldest first.
pub fn Lineage.find_members(edit self, processes: [Stat]) -> List<Stat> {
  claim @own_pid == old @own_pid

  // Every member descends from an earlier one, or from a child of this program.
  claim every id in @members { descends_from(id, (old self).founders(processes), processes) }
  claim every member in result { processes.has(member) and @members.has(member.id) }

  // None of those is left out.
  claim every process in processes {
    if (old @members).has(process.id)
        or process.parent == @own_pid
        or result.any(member => is_child_of(process, member.id)) {
      result.has(process)
    }
  }

  roots = processes.filter(process => @members.has(process.id) or process.parent == @own_pid)
  @members = families(processes, roots)
  members = processes.filter(process => @members.has(process.id))
  members.sorted_by(process => (process.id.start_time, process.id.pid))
}

// Returns the processes in `roots`, and all of their descendants.
fn families(processes: [Stat], roots: [Stat]) -> Set<ProcessId> {
  claim every root in roots { result.has(root.id) }
  claim has_all_children(result, processes)
  claim every id in result { descends_from(id, roots, processes) }

  children = children_by_parent(processes)
  var found = Set<ProcessId>(), pending = roots.map(root => root.id)
  while pending.pop() is some(parent) {
    invariant every root in roots { found.has(root.id) or pending.has(root.id) }
    invariant every id in found {
      every child in processes {
        if is_child_of(child, id) { found.has(child.id) or pending.has(child.id) }
      }
    }

    invariant every id in found { descends_from(id, roots, processes) }
    invariant every id in pending { descends_from(id, roots, processes) }

    if not found.add(parent) { continue }
    listed = children.get(parent.pid) else continue
    pending.append(listed.filter(child => child.start_time >= parent.start_time))
  }

  found
}

fn children_by_parent(processes: [Stat]) -> Map<Int, List<ProcessId>> {
  claim every child in processes { result.get(child.parent) is some(ids) and ids.has(child.id) }
  claim every pid, ids in result {
    every id in ids {
      processes.any(child => child.id == id and child.parent == pid)
    }
  }

  var children = Map<Int, List<ProcessId>>()
  for process in processes { children.get_or_insert(process.parent, []).push(process.id) }
  children
}

spec fn Lineage.founders(self, processes: [Stat]) -> [Stat] {
  processes.filter(process => @members.has(process.id) or process.parent == @own_pid)
}

// A child that's older than its parent belonged to an earlier process with the same pid.
spec fn is_child_of(child: Stat, parent: ProcessId) -> Bool {
  child.parent == parent.pid and child.id.start_time >= parent.start_time
}

spec fn has_all_children(family: Set<ProcessId>, processes: [Stat]) -> Bool {
  every parent in family {
    every child in processes {
      if is_child_of(child, parent) { family.has(child.id) }
    }
  }
}

// Whether a chain of parents leads from the process to one of `roots`. If so, it's in any family
// that has the roots and all of its own children.
spec fn descends_from(id: ProcessId, roots: [Stat], processes: [Stat]) -> Bool {
  every family: Set<ProcessId> {
    if roots.all(root => family.has(root.id)) and has_all_children(family, processes) {
      family.has(id)
    }
  }
}
