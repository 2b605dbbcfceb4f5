// Reads what Linux says about processes in /proc. Any process may end between two reads, so that
// is never a failure here.
import io
import unix { FileInfo, SignalKind }
import ./sample { Kib, ProcessId }

const forked_without_exec = 0x40  // PF_FORKNOEXEC, among a process's flags
const killed_by_signal = 0x400    // PF_SIGNALED

// A process is `headless` if its first thread has exited while others live on.
pub type State = running | suspended | headless | ended

// The parts of /proc/PID/stat that this program uses.
pub data Stat {
  id: ProcessId,
  name: Text,
  parent: Int,
  group: Int = 0,  // its process group
  session: Int = 0,
  state: State = :running,
  has_called_exec: Bool = true,
  exits_with_sigchld: Bool = true,  // as every child of fork or vfork does
  is_in_foreground: Bool = false,   // Its terminal sends it Ctrl-C.
  is_dying: Bool = false,           // A signal is killing it, which lasts until its memory is free.
  resident_pages: Int = 0,
  handled_signals: Int = 0,  // a bit for each of the signals 1 to 31
}

pub fn Stat.handles(self, signal: SignalKind) -> Bool { has_signal(@handled_signals, signal) }

fn has_signal(bits: Int, signal: SignalKind) -> Bool { ((bits >> (signal.number - 1)) & 1) == 1 }

pub data Malformed { pid: Int, file: Text }

pub Malformed is Shown {
  fn text(self) -> LogLine { "/proc/{@pid}/{@file} isn't in the expected format" }
}

// Lists every running process that this user can see.
pub fn processes() -> List<Stat> {
  var running = List<Stat>()
  for name in io.list_names("/proc") {
    pid = name.to_int() else continue
    if running_process(pid) is some(process) { running.push(process) }
  }

  running
}

// Returns none if the process has ended, or if this user can't see it.
pub fn running_process(pid: Int) -> Stat? {
  // The mount option hidepid=1 lists other users' processes, but denies their files.
  found = stat(pid) catch io.Error { reason: :denied, .. } { return none }
  if found is some(process) and process.state is not :ended { process } else { none }
}

pub fn stat(pid: Int) -> Stat? {
  line = try read_unless_gone("/proc/{pid}/stat")
  parse_stat(pid, line) else fail Malformed { pid, file: "stat" }
}

// Whether a signal such as SIGSTOP, or a debugger, has suspended the process. A first thread that
// has exited doesn't show that, so the others are asked.
pub fn is_suspended(process: Stat) -> Bool {
  if process.state is not :headless { return process.state is :suspended }
  pid = process.id.pid
  for thread in threads_of(pid) {
    line = read_unless_gone("/proc/{pid}/task/{thread}/stat") else continue
    found = parse_stat(pid, line) else fail Malformed { pid, file: "task/{thread}/stat" }
    if found.state is :suspended { return true }
  }

  false
}

// Returns this program's pid as /proc numbers it.
pub fn own_pid() -> Int? { io.read("/proc/self/stat").cut(' ').0.to_int() }

// Returns a process's command line, which is empty while it calls exec or exits.
pub fn arguments(pid: Int) -> List<Text> {
  line = read_from_any_thread(pid, :cmdline) else return []
  line.utf8_lossy().trim_suffix("\0").split('\0').map(argument => copy argument)
}

// The memory that a process uses, in RAM and in swap.
pub data Usage {
  // Its share of every page, in either place.
  proportional_kib: Kib,
  // The whole of each anonymous page that it has in RAM, and its share of those in swap.
  anonymous_kib: Kib,
  // The most anonymous memory that another process can have too. All that it has in swap counts.
  max_shared_anonymous_kib: Kib,
}

// Returns none if the process has let go of its memory. Fails with :denied if this user may not
// inspect it.
pub fn usage(pid: Int) -> Usage? {
  rollup = try read_from_any_thread(pid, :smaps_rollup)
  parse_rollup(rollup.utf8_lossy()) else fail Malformed { pid, file: "smaps_rollup" }
}

// The sizes of the parts of an address space, in pages.
pub type PageCounts = List<Int> where it.size == 7

// Returns none if the mount option hidepid hides the counts, or if the first thread has exited,
// when they all read as 0.
pub fn page_counts(pid: Int) -> PageCounts? {
  found = read_unless_gone("/proc/{pid}/statm") catch io.Error { reason: :denied, .. } {
    return none
  }

  line = try found
  counts = line.words().map(word => word.to_int() else fail Malformed { pid, file: "statm" })
  if counts.size != 7 { fail Malformed { pid, file: "statm" } }
  if counts.all(count => count == 0) { none } else { counts }
}

// Whether the OOM killer would gain nothing from a process. That's so for one between vfork and
// exec, for one that it's told to spare, and before Linux 5.9 for any with under 0.1% of the RAM.
pub fn has_no_oom_score(pid: Int) -> Bool {
  found = read_unless_gone("/proc/{pid}/oom_score") catch io.Error { reason: :denied, .. } {
    return false
  }

  found is some(score) and score.trim() == "0"
}

// Each path is spelled out, so that `stet review` can name the files that are read. A name that was
// filled in would reach `environ` and `mem` too.
type ThreadFile = cmdline | smaps_rollup

fn ThreadFile.read_from_process(self, pid: Int) -> List<u8>? {
  match self {
    :cmdline => read_unless_gone("/proc/{pid}/cmdline")
    :smaps_rollup => read_unless_gone("/proc/{pid}/smaps_rollup")
  }
}

fn ThreadFile.read_from_thread(self, pid: Int, thread: Str) -> List<u8>? {
  match self {
    :cmdline => read_unless_gone("/proc/{pid}/task/{thread}/cmdline")
    :smaps_rollup => read_unless_gone("/proc/{pid}/task/{thread}/smaps_rollup")
  }
}

// Once a process's first thread has exited, its memory and its command line show only under its
// other threads.
fn read_from_any_thread(pid: Int, file: ThreadFile) -> List<u8>? {
  if file.read_from_process(pid) is some(contents) and not contents.is_empty() { return contents }

  for thread in threads_of(pid) {
    contents = file.read_from_thread(pid, thread) else continue
    if not contents.is_empty() { return contents }
  }

  none
}

fn threads_of(pid: Int) -> List<Text> {
  io.list_names("/proc/{pid}/task") catch e {
    if means_gone(e) { return [] }
    fail e
  }
}

fn read_unless_gone(path: Path) -> List<u8>? {
  io.read(path) catch e {
    if means_gone(e) { return none }
    fail e
  }
}

fn means_gone(failure: io.Error) -> Bool {
  if failure.reason is :missing { return true }
  cause = FileInfo.take_cause(failure.reason) else return false
  cause.name() == "ESRCH"
}

// The name is in parentheses, and may hold any bytes, including parentheses and spaces.
fn parse_stat(pid: Int, line: [u8]) -> Stat? {
  (head, some(tail)) = line.cut_last(')') else return none
  (_, some(name)) = head.cut('(') else return none
  fields = tail.words().list()
  state = try fields.first()
  threads = try number_field(fields, 20)
  flags = try number_field(fields, 9)
  Stat {
    id: ProcessId { pid, start_time: try number_field(fields, 22) },
    name: name.utf8_lossy(),
    parent: try number_field(fields, 4),
    group: try number_field(fields, 5),
    session: try number_field(fields, 6),
    state: match state[0] {
      'T' | 't' => :suspended
      'Z' | 'X' => if threads <= 1 { :ended } else { :headless }
      else => :running
    },
    has_called_exec: (flags & forked_without_exec) == 0,
    exits_with_sigchld: (try number_field(fields, 38)) == SignalKind.chld.number,
    is_in_foreground: (try number_field(fields, 5)) == (try number_field(fields, 8)),
    is_dying: (flags & killed_by_signal) != 0 or has_signal(try number_field(fields, 31), :kill),
    resident_pages: try number_field(fields, 24),
    handled_signals: try number_field(fields, 34),
  }
}

// `position` is the field's number in proc(5), where the first field after the name is 3.
fn number_field(fields: [[u8]], position: Int) -> Int? { (try fields.get(position - 3)).to_int() }

fn parse_rollup(rollup: Str) -> Usage? {
  swapped = try rollup_field(rollup, "SwapPss:")
  anonymous = try rollup_field(rollup, "Anonymous:")
  shared = (try rollup_field(rollup, "Shared_Clean:")) + (try rollup_field(rollup, "Shared_Dirty:"))
  Usage {
    proportional_kib: try Kib.of((try rollup_field(rollup, "Pss:")) + swapped),
    anonymous_kib: try Kib.of(anonymous + swapped),
    max_shared_anonymous_kib: try Kib.of(
      min(shared, anonymous) + (try rollup_field(rollup, "Swap:"))
    ),
  }
}

fn rollup_field(rollup: Str, label: Str) -> Kib? {
  for line in rollup.lines() {
    amount = line.strip_prefix(label) else continue
    return Kib.of(try (try amount.strip_suffix(" kB")).trim().to_int())
  }

  none
}
