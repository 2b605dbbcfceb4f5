// Runs the user's command as a shell would: with this program's streams, terminal and signals.
import exec { Exec }
import system { FsError }
import tasks
import unix { SignalKind }
import ./inbox { Inbox }
import ./procfs

// How the main process ended.
pub type Ending = exited(code: u8) | killed(signal: u8)

pub fn Ending.exit_code(self) -> u8 {
  match self {
    :exited(code) => code
    :killed(signal) => 128 + signal
  }
}

pub type StartError = not_runnable | failed(FsError)

pub fn StartError.explanation(self) -> Text {
  match self {
    :not_runnable => "it's neither a binary nor a script with a #! line"
    :failed(cause) => "{cause}"
  }
}

pub type Job {
  child: exec.Child,
  pub readonly ending: Ending? = none,
  pub readonly was_asked_to_end: Bool = false,
}

pub fn Job.start(program: Setting, arguments: [Text]) -> Job {
  if program.is_empty() { fail StartError.failed(:missing) }
  options = exec.Start {
    input: :inherit,
    output: :inherit,
    error: :inherit,
    group: :inherit,
    passes_inherited_fds: true,  // make's jobserver needs them.
  }

  match take exec.start(exec.any_program(program, arguments), options) {
    :started(child) => Job { child }
    :not_runnable => fail StartError.not_runnable
    :failed(cause) => fail StartError.failed(cause)
  }
}

pub fn Job.main_pid(self) -> Int? {
  if @ending is none { Exec.pid(@child) } else { none }
}

// Passes signals on and reaps orphans for this long, until the main process ends, or until the
// first request to end.
pub fn Job.wait(edit self, duration: Duration) {
  deadline = Clock.monotonic() + duration
  while Clock.monotonic() < deadline {
    :received(signal) = Inbox.next(max(deadline - Clock.monotonic(), 0s)) else return
    if signal is not :chld { @forward(signal) } else if @collect_exits() { return }
    if signal is not (:chld | :usr1 | :usr2) and not @was_asked_to_end {
      @was_asked_to_end = true
      return
    }
  }
}

// Returns whether the main process has just ended.
fn Job.collect_exits(edit self) -> Bool {
  while Exec.reap() is :exited(_, _) | :killed(_, _) {}
  if @ending is not none or not Exec.has_ended(@child) { return false }
  @ending = match exec.wait_for_end(@child) {
    :exited(code) => Ending.exited(u8(code))
    :killed(signal) => Ending.killed(u8(signal))
    :gone | :timed_out => panic("the child has ended, and nothing else waits for it")
  }

  true
}

fn Job.forward(self, signal: SignalKind) {
  claim before Exec.signal(_, _, is_for_group) { not is_for_group }

  pid = @main_pid() else return

  // A terminal sends these to its whole foreground group, and many programs take a second Ctrl-C as
  // an order to skip their cleanup.
  if signal is :int | :quit and is_in_foreground(pid) { return }

  // This fails if the command has just ended or become another user, and then nothing can be done.
  _ = Exec.signal(@child, signal, false)
}

// If /proc can't say, it's better to repeat a signal than to lose it.
fn is_in_foreground(pid: Int) -> Bool {
  found = procfs.stat(pid) catch _ { return false }
  found is some(process) and process.is_in_foreground
}
