// Runs the user's command as a shell would: with this program's streams, terminal and signals.
import exec { Exec }
import system { FsError }
import unix { SignalKind }
import ./inbox { Inbox }
import ./relay { Relay }

// How the main process ended.
pub type Ending = exited(code: u8) | killed(signal: u8)

pub fn Ending.exit_code(self) -> u8 {
  match self {
    :exited(code) => code
    :killed(signal) => 128 + signal
  }
}

pub type StartError = not_runnable | failed(FsError)

pub fn StartError.explanation(self) -> Text {
  match self {
    :not_runnable => "it's neither a binary nor a script with a #! line"
    :failed(cause) => "{cause}"
  }
}

pub type Job {
  child: exec.Child,
  relay: Relay,
  pub readonly ending: Ending? = none,
  pub readonly was_asked_to_end: Bool = false,
}

pub fn Job.start(program: Setting, arguments: [Text]) -> Job {
  if program.is_empty() { fail StartError.failed(:missing) }
  options = exec.Start {
    input: :inherit,
    output: :inherit,
    error: :inherit,
    group: :inherit,
    passes_inherited_fds: true,  // make's jobserver needs them.
  }

  relay = Relay.start()
  problem: StartError = match take exec.start(exec.any_program(program, arguments), options) {
    :started(child) => return Job { child, relay }
    :not_runnable => :not_runnable
    :failed(cause) => :failed(cause)
  }

  relay.end()
  fail problem
}

// Call this when no more signals are to be passed on.
pub fn Job.finish(self) { @relay.end() }

pub fn Job.main_pid(self) -> Int? {
  if @ending is none { Exec.pid(@child) } else { none }
}

pub fn Job.witness_pid(self) -> Int? { @relay.witness_pid() }

// Passes signals on and reaps orphans for this long, until the main process ends, or until the
// first request to end.
pub fn Job.wait(edit self, duration: Duration) {
  deadline = Clock.monotonic() + duration
  while Clock.monotonic() < deadline {
    until = min(@relay.next_due() else deadline, deadline)
    arrival = Inbox.next(max(until - Clock.monotonic(), 0s))
    is_over = arrival is :received(signal) and @receive(signal)
    @relay.pass_on_what_is_due(@child, has_ended: @ending is not none)
    if is_over { return }
  }
}

// Returns whether the signal ends the wait.
fn Job.receive(edit self, signal: SignalKind) -> Bool {
  if signal is :chld { return @collect_exits() }
  @relay.hold(signal)
  if signal is :usr1 | :usr2 or @was_asked_to_end { return false }
  @was_asked_to_end = true
  true
}

// Returns whether the main process has just ended.
fn Job.collect_exits(edit self) -> Bool {
  while Exec.reap() is :exited(_, _) | :killed(_, _) {}
  if @ending is not none or not Exec.has_ended(@child) { return false }
  @ending = match exec.wait_for_end(@child) {
    :exited(code) => Ending.exited(u8(code))
    :killed(signal) => Ending.killed(u8(signal))
    :gone | :timed_out => panic("the child has ended, and nothing else waits for it")
  }

  true
}
