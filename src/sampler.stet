// Takes a sample of the tree: who is in it, and in what role. src/charge.stet says what each
// process is charged.
import io
import ./anchor
import ./charge { Charger }
import ./lineage { Lineage }
import ./procfs
import ./ranking { Ranking }
import ./sample { Member, ProcessId, Role, Sample }

pub type Sampler {
  lineage: Lineage,
  charger: Charger,
  own_session: Int,
  ranking: Ranking,
  command_lines: Map<ProcessId, List<Text>> = Map(),  // of the helpers in the last sample
}

// With another PID namespace's /proc, a stranger's descendants would be taken for the tree.
pub data ForeignProc {}

pub ForeignProc is Shown {
  fn text(self) -> LogLine { "/proc belongs to another PID namespace" }
}

// Fails if /proc can't be listed, or doesn't give proportional sizes.
pub fn Sampler.new(
  own_pid: Int,
  page_bytes: Int,
  take ranking: Ranking,
  own_session: Int,
) -> Sampler {
  claim if succeeds { result.ranking == old ranking }

  if procfs.own_pid() != own_pid { fail ForeignProc {} }
  _ = io.read("/proc/{own_pid}/smaps_rollup")
  _ = procfs.processes()
  Sampler { lineage: Lineage(own_pid), charger: Charger(page_bytes), own_session, ranking }
}

// `main_pid` is none once the main process has ended. The witness is left out.
pub fn Sampler.measure(edit self, main_pid: Int?, witness_pid: Int?) -> Sample {
  claim if succeeds {
    any Lineage.find_members(_, _) returned found {
      result.members.map(member => member.id) == found.map(process => process.id)
    }
  }

  claim if succeeds {
    every member in result.members { (member.role is :main) == (member.id.pid == main_pid) }
  }

  // However its forks come and go, the tree has at least what any one process holds.
  claim if succeeds {
    every holder in result.members {
      holder.anonymous_kib <= result.members.sum(member => member.kib)
    }
  }

  // Every other role is the one that the user's ranking gives.
  claim @ranking == old @ranking
  claim if succeeds {
    every member in result.members {
      member.role is :main
        or any Sampler.arguments_of(_, id) returned arguments {
          id == member.id and member.role == @ranking.role_of(member.name, arguments)
        }
    }
  }

  processes =
    @lineage.find_members(procfs.processes().filter(process => process.id.pid != witness_pid))
  charges = @charger.charges_for(processes)

  var members = List<Member>(), command_lines = Map<ProcessId, List<Text>>()
  for at, process in processes {
    charge = charges[at]
    role: Role = if process.id.pid == main_pid {
      :main
    } else {
      arguments = @arguments_of(process.id)
      command_lines[process.id] = arguments
      @ranking.role_of(process.name, arguments)
    }

    members.push(Member {
      id: process.id,
      name: process.name,
      role,
      kib: charge.kib,
      anonymous_kib: charge.anonymous_kib,
      is_estimate: charge.is_estimate,
      parent: process.parent,
      is_suspended: procfs.is_suspended(process),
      could_be_hung_up: anchor.could_be_hung_up(process, @own_session),
    })
  }

  @command_lines = command_lines
  Sample { members }
}

// A process has no command line while it calls exec or exits, so its last one stands in.
fn Sampler.arguments_of(self, id: ProcessId) -> List<Text> {
  shown = procfs.arguments(id.pid)
  if shown.is_empty() and @command_lines.get(id) is some(earlier) { earlier } else { shown }
}
