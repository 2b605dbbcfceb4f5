// What each process is charged in a sample, so that each page is counted once however many
// processes use it.
import io
import ./procfs { Malformed, Stat, Usage }
import ./sample { Kib, ProcessId }

pub data Charge {
  kib: Kib,
  anonymous_kib: Kib = 0,
  is_estimate: Bool = false,
  // At most this much of its anonymous memory came from its parent. It's none if that's unknown.
  inherited_kib: Kib? = none,
}

// The anonymous memory that it took for itself. No page is in this amount for two processes.
fn Charge.made_kib(self) -> Int {
  max(@anonymous_kib - (@inherited_kib else @anonymous_kib), 0)
}

// The most of the charge that can be for anonymous memory.
fn Charge.anonymous_share(self) -> Kib {
  if @is_estimate { @kib } else { min(@kib, @anonymous_kib) }
}

pub type Charger {
  page_bytes: Int,
  inherited: Map<ProcessId, Kib> = Map(),  // the least that each process has been seen to share
}

pub fn Charger.new(page_bytes: Int) -> Charger { Charger { page_bytes } }

// Returns a charge for each of the processes, in their order.
pub fn Charger.charges_for(edit self, processes: [Stat]) -> List<Charge> {
  claim if succeeds {
    result.size == processes.size
      and every holder in result { holder.anonymous_kib <= result.sum(charge => charge.kib) }
  }

  readings = processes.map(process => @charge_for(process))
  var charges = List<Charge>(), inherited = Map<ProcessId, Kib>()
  for at, process in processes {
    charges.push(@confirm(process, readings[at]))
    if readings[at].inherited_kib is some(kib) { inherited[process.id] = kib }
  }

  @inherited = inherited
  make_up_for_missed_forks(edit charges)
  charges
}

fn Charger.charge_for(self, process: Stat) -> Charge {
  if borrows_parents_memory(process) { return Charge { kib: 0 } }
  measured = procfs.usage(process.id.pid) catch io.Error { reason: :denied, .. } {
    kib = Kib.of(process.resident_pages * @page_bytes / 1024)
      else fail Malformed { pid: process.id.pid, file: "stat" }
    return Charge { kib, is_estimate: true }
  }

  // A process that is exiting has no address space, but stays in the tree until its pages are
  // freed.
  usage = measured else return Charge { kib: 0 }
  Charge {
    kib: usage.proportional_kib,
    anonymous_kib: usage.anonymous_kib,
    inherited_kib: @most_inherited_by(process, usage),
  }
}

// A process gets its parent's pages only as it's forked, and gives them all up at exec. One that it
// has since been seen to have to itself is its own, whoever shares it now.
fn Charger.most_inherited_by(self, process: Stat, usage: Usage) -> Kib {
  if process.has_called_exec { return 0 }
  min(usage.shared_anonymous_kib, @inherited.get(process.id) else usage.shared_anonymous_kib)
}

// Processes are read one at a time, so one that lets go of shared pages after it was read leaves
// them to be counted again for the others. Once all have been read, each that has shrunk since the
// listing is therefore charged for no more than it still has.
fn Charger.confirm(self, listed: Stat, reading: Charge) -> Charge {
  current = procfs.running_process(listed.id.pid) else return Charge { kib: 0 }
  if current.id != listed.id { return Charge { kib: 0 } }

  // A count of 0 says nothing, since it's also what shows once the first thread has exited.
  if 0 < listed.resident_pages <= current.resident_pages { return reading }
  second = @charge_for(current)
  smaller = if second.kib < reading.kib { second } else { reading }
  Charge {
    ..smaller,
    anonymous_kib: min(reading.anonymous_kib, second.anonymous_kib),
    inherited_kib: reading.inherited_kib,
  }
}

// A child may run in its parent's address space, and /proc then reports the whole of it for both.
// One does between vfork (or posix_spawn) and exec, when it has no OOM score. So does a sanitizer's
// leak check, which is cloned to exit without SIGCHLD. Either must also have its parent's page
// counts. Those aren't enough alone: forked workers that run the same code have the same counts.
fn borrows_parents_memory(process: Stat) -> Bool {
  if process.has_called_exec { return false }
  if process.exits_with_sigchld {
    return procfs.has_no_oom_score(process.id.pid) and has_parents_page_counts(process)
  }

  // A leak check maps and unmaps as it goes, so its counts can rise and fall between the reads.
  for _ in 0..10 {
    if has_parents_page_counts(process) { return true }
  }

  false
}

// The parent's are read before and after, as other threads may be changing them.
fn has_parents_page_counts(process: Stat) -> Bool {
  before = procfs.page_counts(process.parent) else return false
  own = procfs.page_counts(process.id.pid) else return false
  after = procfs.page_counts(process.parent) else return false
  for at, count in own {
    if not (min(before[at], after[at]) <= count <= max(before[at], after[at])) { return false }
  }

  true
}

// A fork that begins or ends during a sample takes a share of its parent's pages, and is charged
// nothing. But the tree has at least the anonymous memory that its processes made, and at least all
// that any one of them holds. What the charges lack of either goes to those that hold it.
fn make_up_for_missed_forks(edit charges: List<Charge>) {
  claim charges.size == (old charges).size
  claim every holder in charges { holder.anonymous_kib <= charges.sum(charge => charge.kib) }

  cover_what_was_made(edit charges)
  largest = charges.find_max_by(charge => charge.anonymous_kib) else return
  lacking = charges[largest].anonymous_kib - charges.sum(charge => charge.anonymous_share())
  if lacking > 0 { charges[largest].kib += lacking }
}

// The largest maker comes first, so that it stays the likeliest victim.
fn cover_what_was_made(edit charges: List<Charge>) {
  var lacking = charges.sum(charge => charge.made_kib() - charge.anonymous_share())
  positions = List.filled_by(charges.size, at => at)
  for at in positions.sorted_by(at => -charges[at].made_kib()) {
    extra = min(charges[at].made_kib() - charges[at].anonymous_share(), lacking)
    if extra > 0 {
      charges[at].kib += extra
      lacking -= extra
    }
  }
}
