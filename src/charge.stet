// What each process is charged in a sample, so that each page is counted once however many
// processes use it.
import io
import ./procfs { Malformed, Stat, Usage }
import ./sample { Kib, ProcessId }

// Anonymous memory, such as a heap, is shared only through fork. So each anonymous page that a
// process holds was either inherited from its parent or allocated by the process itself. /proc
// doesn't say which, so those two amounts are known only as bounds.
pub data Charge {
  kib: Kib,                // what it adds to the tree's total
  anonymous_kib: Kib = 0,  // all the anonymous memory that it holds, whoever shares it
  // The most of `anonymous_kib` that it can have inherited. It's none if that's unknown.
  max_inherited_kib: Kib? = none,
  is_estimate: Bool = false,  // It can't be inspected, so `kib` has all of its resident pages.
}

// The least of `anonymous_kib` that it allocated itself. No page is in this amount for two
// processes.
fn Charge.min_self_allocated_kib(self) -> Int {
  max(@anonymous_kib - (@max_inherited_kib else @anonymous_kib), 0)
}

// The part of `kib` that's taken to be for anonymous memory, which is the most that can be.
fn Charge.charged_anonymous_kib(self) -> Kib {
  if @is_estimate { @kib } else { min(@kib, @anonymous_kib) }
}

pub type Charger {
  page_bytes: Int,
  max_inherited: Map<ProcessId, Kib> = Map(),  // as the last sample found it for each process
}

pub fn Charger.new(page_bytes: Int) -> Charger { Charger { page_bytes } }

// Returns a charge for each of the processes, in their order.
pub fn Charger.charges_for(edit self, processes: [Stat]) -> List<Charge> {
  claim if succeeds {
    result.size == processes.size
      and every holder in result { holder.anonymous_kib <= result.sum(charge => charge.kib) }
  }

  readings = processes.map(process => @charge_for(process))
  var charges = List<Charge>(), max_inherited = Map<ProcessId, Kib>()
  for at, process in processes {
    charges.push(@confirm(process, readings[at]))
    if readings[at].max_inherited_kib is some(kib) { max_inherited[process.id] = kib }
  }

  @max_inherited = max_inherited
  make_up_for_missed_forks(edit charges)
  charges
}

fn Charger.charge_for(self, process: Stat) -> Charge {
  if borrows_parents_memory(process) { return Charge { kib: 0 } }
  measured = procfs.usage(process.id.pid) catch io.Error { reason: :denied, .. } {
    kib = Kib.of(process.resident_pages * @page_bytes / 1024)
      else fail Malformed { pid: process.id.pid, file: "stat" }
    return Charge { kib, is_estimate: true }
  }

  // A process that is exiting has no address space, but stays in the tree until its pages are
  // freed.
  usage = measured else return Charge { kib: 0 }
  Charge {
    kib: usage.proportional_kib,
    anonymous_kib: usage.anonymous_kib,
    max_inherited_kib: @max_inherited_by(process, usage),
  }
}

// A process gets its parent's pages only as it's forked, and gives them all up at exec. One that it
// has since been seen to have to itself is its own, whoever shares it now.
fn Charger.max_inherited_by(self, process: Stat, usage: Usage) -> Kib {
  if process.has_called_exec { return 0 }
  shared_kib = usage.max_shared_anonymous_kib
  min(shared_kib, @max_inherited.get(process.id) else shared_kib)
}

// Processes are read one at a time, so one that lets go of shared pages after it was read leaves
// them to be counted again for the others. Once all have been read, each that has shrunk since the
// listing is therefore charged for no more than it still has.
fn Charger.confirm(self, listed: Stat, reading: Charge) -> Charge {
  current = procfs.running_process(listed.id.pid) else return Charge { kib: 0 }
  if current.id != listed.id { return Charge { kib: 0 } }

  // A count of 0 says nothing, since it's also what shows once the first thread has exited.
  if 0 < listed.resident_pages <= current.resident_pages { return reading }
  second = @charge_for(current)
  smaller = if second.kib < reading.kib { second } else { reading }
  Charge {
    ..smaller,
    anonymous_kib: min(reading.anonymous_kib, second.anonymous_kib),
    max_inherited_kib: reading.max_inherited_kib,
  }
}

// A child may run in its parent's address space, and /proc then reports the whole of it for both.
// One does between vfork (or posix_spawn) and exec, when it has no OOM score. So does a sanitizer's
// leak check, which is cloned to exit without SIGCHLD. Either must also have its parent's page
// counts. Those aren't enough alone: forked workers that run the same code have the same counts.
fn borrows_parents_memory(process: Stat) -> Bool {
  if process.has_called_exec { return false }
  if process.exits_with_sigchld {
    return procfs.has_no_oom_score(process.id.pid) and has_parents_page_counts(process)
  }

  // A leak check maps and unmaps as it goes, so its counts can rise and fall between the reads.
  for _ in 0..10 {
    if has_parents_page_counts(process) { return true }
  }

  false
}

// The parent's are read before and after, as other threads may be changing them.
fn has_parents_page_counts(process: Stat) -> Bool {
  before = procfs.page_counts(process.parent) else return false
  own = procfs.page_counts(process.id.pid) else return false
  after = procfs.page_counts(process.parent) else return false
  for at, count in own {
    if not (min(before[at], after[at]) <= count <= max(before[at], after[at])) { return false }
  }

  true
}

// A fork that begins or ends during a sample takes a share of its parent's pages, and is charged
// nothing. But the tree has at least the anonymous memory that its processes allocated, and at
// least all that any one of them holds. What the charges lack of either goes to those that hold it.
fn make_up_for_missed_forks(edit charges: List<Charge>) {
  claim charges.size == (old charges).size
  claim every holder in charges { holder.anonymous_kib <= charges.sum(charge => charge.kib) }

  cover_self_allocated(edit charges)
  largest = charges.find_max_by(charge => charge.anonymous_kib) else return
  lacking = charges[largest].anonymous_kib - charges.sum(charge => charge.charged_anonymous_kib())
  if lacking > 0 { charges[largest].kib += lacking }
}

// The one that allocated the most comes first, so that it stays the likeliest victim.
fn cover_self_allocated(edit charges: List<Charge>) {
  var lacking =
    charges.sum(charge => charge.min_self_allocated_kib() - charge.charged_anonymous_kib())
  positions = List.filled_by(charges.size, at => at)
  for at in positions.sorted_by(at => -charges[at].min_self_allocated_kib()) {
    extra = min(charges[at].min_self_allocated_kib() - charges[at].charged_anonymous_kib(), lacking)
    if extra > 0 {
      charges[at].kib += extra
      lacking -= extra
    }
  }
}
