// Measures the tree, so that each page is counted once however many processes use it.
import io
import ./charge { Charge, make_up_for_missed_forks }
import ./lineage { Lineage }
import ./procfs { Malformed, Stat, Usage }
import ./ranking { Ranking }
import ./sample { Kib, Member, ProcessId, Role, Sample }

pub type Sampler {
  lineage: Lineage,
  page_bytes: Int,
  own_session: Int,
  ranking: Ranking,
  command_lines: Map<ProcessId, List<Text>> = Map(),  // of the helpers in the last sample
  inherited: Map<ProcessId, Kib> = Map(),  // the least that each process has been seen to share
}

// With another PID namespace's /proc, a stranger's descendants would be taken for the tree.
pub data ForeignProc {}

pub ForeignProc is Shown {
  fn text(self) -> LogLine { "/proc belongs to another PID namespace" }
}

// Fails if /proc can't be listed, or doesn't give proportional sizes.
pub fn Sampler.new(
  own_pid: Int,
  page_bytes: Int,
  take ranking: Ranking,
  own_session: Int = 0,
) -> Sampler {
  claim if succeeds { result.ranking == old ranking }

  if procfs.own_pid() != own_pid { fail ForeignProc {} }
  _ = io.read("/proc/{own_pid}/smaps_rollup")
  _ = procfs.processes()
  Sampler { lineage: Lineage(own_pid), page_bytes, own_session, ranking }
}

// `main_pid` is none once the main process has ended. The witness is left out.
pub fn Sampler.measure(edit self, main_pid: Int?, witness_pid: Int? = none) -> Sample {
  claim if succeeds {
    any Lineage.find_members(_, _) returned found {
      result.members.map(member => member.id) == found.map(process => process.id)
    }
  }

  claim if succeeds {
    every member in result.members { (member.role is :main) == (member.id.pid == main_pid) }
  }

  // However its forks come and go, the tree has at least what any one process holds.
  claim if succeeds {
    every holder in result.members {
      holder.anonymous_kib <= result.members.sum(member => member.kib)
    }
  }

  // Every other role is the one that the user's ranking gives.
  claim @ranking == old @ranking
  claim if succeeds {
    every member in result.members {
      member.role is :main
        or any Sampler.arguments_of(_, id) returned arguments {
          id == member.id and member.role == @ranking.role_of(member.name, arguments)
        }
    }
  }

  processes =
    @lineage.find_members(procfs.processes().filter(process => process.id.pid != witness_pid))
  charges = @charges_for(processes)

  var members = List<Member>(), command_lines = Map<ProcessId, List<Text>>()
  for at, process in processes {
    charge = charges[at]
    role: Role = if process.id.pid == main_pid {
      :main
    } else {
      arguments = @arguments_of(process.id)
      command_lines[process.id] = arguments
      @ranking.role_of(process.name, arguments)
    }

    members.push(Member {
      id: process.id,
      name: process.name,
      role,
      kib: charge.kib,
      anonymous_kib: charge.anonymous_kib,
      is_estimate: charge.is_estimate,
      parent: process.parent,
      is_suspended: procfs.is_suspended(process),
      // A session's first group is orphaned from the start, and so never becomes so.
      could_be_orphaned: process.session != @own_session and process.group != process.session,
    })
  }

  @command_lines = command_lines
  Sample { members }
}

// A process has no command line while it calls exec or exits, so its last one stands in.
fn Sampler.arguments_of(self, id: ProcessId) -> List<Text> {
  shown = procfs.arguments(id.pid)
  if shown.is_empty() and @command_lines.get(id) is some(earlier) { earlier } else { shown }
}

fn Sampler.charges_for(edit self, processes: [Stat]) -> List<Charge> {
  claim @ranking == old @ranking
  claim if succeeds {
    result.size == processes.size
      and every holder in result { holder.anonymous_kib <= result.sum(charge => charge.kib) }
  }

  readings = processes.map(process => @charge_for(process))
  var charges = List<Charge>(), inherited = Map<ProcessId, Kib>()
  for at, process in processes {
    charges.push(@confirm(process, readings[at]))
    if readings[at].inherited_kib is some(kib) { inherited[process.id] = kib }
  }

  @inherited = inherited
  make_up_for_missed_forks(edit charges)
  charges
}

fn Sampler.charge_for(self, process: Stat) -> Charge {
  if borrows_parents_memory(process) { return Charge { kib: 0 } }
  measured = procfs.usage(process.id.pid) catch io.Error { reason: :denied, .. } {
    kib = Kib.of(process.resident_pages * @page_bytes / 1024)
      else fail Malformed { pid: process.id.pid, file: "stat" }
    return Charge { kib, is_estimate: true }
  }

  // A process that is exiting has no address space, but stays in the tree until its pages are
  // freed.
  usage = measured else return Charge { kib: 0 }
  Charge {
    kib: usage.proportional_kib,
    anonymous_kib: usage.anonymous_kib,
    inherited_kib: @most_inherited_by(process, usage),
  }
}

// A process gets its parent's pages only as it's forked, and gives them all up at exec. One that it
// has since been seen to have to itself is its own, whoever shares it now.
fn Sampler.most_inherited_by(self, process: Stat, usage: Usage) -> Kib {
  if process.has_called_exec { return 0 }
  min(usage.shared_anonymous_kib, @inherited.get(process.id) else usage.shared_anonymous_kib)
}

// Processes are read one at a time, so one that lets go of shared pages after it was read leaves
// them to be counted again for the others. Once all have been read, each that has shrunk since the
// listing is therefore charged for no more than it still has.
fn Sampler.confirm(self, listed: Stat, reading: Charge) -> Charge {
  current = procfs.running_process(listed.id.pid) else return Charge { kib: 0 }
  if current.id != listed.id { return Charge { kib: 0 } }

  // A count of 0 says nothing, since it's also what shows once the first thread has exited.
  if 0 < listed.resident_pages <= current.resident_pages { return reading }
  second = @charge_for(current)
  smaller = if second.kib < reading.kib { second } else { reading }
  Charge {
    ..smaller,
    anonymous_kib: min(reading.anonymous_kib, second.anonymous_kib),
    inherited_kib: reading.inherited_kib,
  }
}

// A child may run in its parent's address space, and /proc then reports the whole of it for both.
// One does between vfork (or posix_spawn) and exec, when it has no OOM score. So does a sanitizer's
// leak check, which is cloned to exit without SIGCHLD. Either must also have its parent's page
// counts. Those aren't enough alone: forked workers that run the same code have the same counts.
fn borrows_parents_memory(process: Stat) -> Bool {
  if process.has_called_exec { return false }
  if process.exits_with_sigchld {
    return procfs.has_no_oom_score(process.id.pid) and has_parents_page_counts(process)
  }

  // A leak check maps and unmaps as it goes, so its counts can rise and fall between the reads.
  for _ in 0..10 {
    if has_parents_page_counts(process) { return true }
  }

  false
}

// The parent's are read before and after, as other threads may be changing them.
fn has_parents_page_counts(process: Stat) -> Bool {
  before = procfs.page_counts(process.parent) else return false
  own = procfs.page_counts(process.id.pid) else return false
  after = procfs.page_counts(process.parent) else return false
  for at, count in own {
    if not (min(before[at], after[at]) <= count <= max(before[at], after[at])) { return false }
  }

  true
}
