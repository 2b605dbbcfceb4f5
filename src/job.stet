// Runs the user's command as a shell would: with this program's streams, terminal and signals.
import exec { Exec }
import system { FsError }
import tasks
import unix { Process, SignalKind }
import ./inbox { Inbox }
import ./procfs
import ./witness { Witness }

// How long a signal is held back to see whether the process group gets it too, as it does when
// timeout(1) signals its child and then its group.
const hold_back = 50ms

// How the main process ended.
pub type Ending = exited(code: u8) | killed(signal: u8)

pub fn Ending.exit_code(self) -> u8 {
  match self {
    :exited(code) => code
    :killed(signal) => 128 + signal
  }
}

pub type StartError = not_runnable | failed(FsError)

pub fn StartError.explanation(self) -> Text {
  match self {
    :not_runnable => "it's neither a binary nor a script with a #! line"
    :failed(cause) => "{cause}"
  }
}

data Held { signal: SignalKind, since: MonotonicTime }

pub type Job {
  child: exec.Child,
  witness: Witness?,
  held: Deque<Held> = Deque(),
  witnessed_at: Map<SignalKind, MonotonicTime> = Map(),  // when the witness last reported each
  pub readonly ending: Ending? = none,
  pub readonly was_asked_to_end: Bool = false,
}

pub fn Job.start(program: Setting, arguments: [Text]) -> Job {
  if program.is_empty() { fail StartError.failed(:missing) }
  options = exec.Start {
    input: :inherit,
    output: :inherit,
    error: :inherit,
    group: :inherit,
    passes_inherited_fds: true,  // make's jobserver needs them.
  }

  witness = Witness.start()
  problem: StartError = match take exec.start(exec.any_program(program, arguments), options) {
    :started(child) => return Job { child, witness }
    :not_runnable => :not_runnable
    :failed(cause) => :failed(cause)
  }

  if witness is some(unneeded) { unneeded.end() }
  fail problem
}

// Call this when no more signals are to be passed on.
pub fn Job.finish(self) {
  if @witness is some(witness) { witness.end() }
}

pub fn Job.main_pid(self) -> Int? {
  if @ending is none { Exec.pid(@child) } else { none }
}

// It's a child of this program, but no part of the tree.
pub fn Job.witness_pid(self) -> Int? { @witness.map(witness => witness.pid()) }

// Passes signals on and reaps orphans for this long, until the main process ends, or until the
// first request to end.
pub fn Job.wait(edit self, duration: Duration) {
  deadline = Clock.monotonic() + duration
  while Clock.monotonic() < deadline {
    until = if @held.first() is some(first) {
      min(first.since + hold_back, deadline)
    } else {
      deadline
    }

    arrival = Inbox.next(max(until - Clock.monotonic(), 0s))
    is_over = arrival is :received(signal) and @receive(signal)
    @pass_on_what_is_due()
    if is_over { return }
  }
}

// Returns whether the signal ends the wait.
fn Job.receive(edit self, signal: SignalKind) -> Bool {
  if signal is :chld { return @collect_exits() }
  @held.push_back(Held { signal, since: Clock.monotonic() })
  if signal is :usr1 | :usr2 or @was_asked_to_end { return false }
  @was_asked_to_end = true
  true
}

// Returns whether the main process has just ended.
fn Job.collect_exits(edit self) -> Bool {
  while Exec.reap() is :exited(_, _) | :killed(_, _) {}
  if @ending is not none or not Exec.has_ended(@child) { return false }
  @ending = match exec.wait_for_end(@child) {
    :exited(code) => Ending.exited(u8(code))
    :killed(signal) => Ending.killed(u8(signal))
    :gone | :timed_out => panic("the child has ended, and nothing else waits for it")
  }

  true
}

fn Job.pass_on_what_is_due(edit self) {
  while copy @held.first() is some(first) and Clock.monotonic() - first.since >= hold_back {
    _ = @held.pop_front()
    if edit @witness is some(witness) {
      for signal in witness.ask() { @witnessed_at[signal] = Clock.monotonic() }
    }

    // An earlier answer can have had this signal, if the witness came to it first.
    was_for_group =
      @witnessed_at.get(first.signal) is some(time) and first.since - time <= hold_back
    @forward(first.signal, was_for_group)
  }
}

fn Job.forward(self, signal: SignalKind, was_for_group: Bool) {
  claim before Exec.signal(_, _, is_for_group) { not is_for_group }

  pid = @main_pid() else return
  if has_had(pid, signal, was_for_group) { return }

  // This fails if the command has just ended or become another user, and then nothing can be done.
  _ = Exec.signal(@child, signal, false)
}

// Many programs take a second signal as an order to skip their cleanup. But if /proc can't say,
// it's better to repeat a signal than to lose it.
fn has_had(pid: Int, signal: SignalKind, was_for_group: Bool) -> Bool {
  found = procfs.stat(pid) catch _ { return false }
  process = found else return false

  // A terminal sends these two to its whole foreground group.
  (signal is :int | :quit and process.is_in_foreground)
    or (was_for_group and process.group == Process.identity().process_group)
}
