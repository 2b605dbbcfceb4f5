// The process that starts the --on-warn script. It's a copy of this program that runs outside the
// tree, and is sent a line with the total of each warning.
import exec { ChildId, Exec, Variable }
import io
import net
import tasks
import ./notices { Notices }

// How long a script that has ended may go unreaped.
const reaping_interval = 100ms

pub data Launcher { script: Text, hard_kib: Int }

// Starts the script for each line of standard input, and leaves any that outlast it to run on.
pub fn Launcher.serve(self) {
  // Each request that it reads gets one try, with that total, and nothing else is started.
  claim if succeeds {
    Launcher.start_script.calls.size == next_request.calls.size - 1
  }

  claim before Launcher.start_script(_, total_kib, _) {
    last next_request returned some(request)
      and request == total_kib
      and Launcher.start_script.calls.size == next_request.calls.size - 1
  }

  claim never uses Exec.spawn except [Launcher.start_script]
  claim Notices.add.calls.size <= 1

  var requests = io.stdin(), notices = Notices.open()
  var running = List<ChildId>(), has_complained = false
  while next_request(edit requests, edit running) is some(total_kib) {
    invariant Notices.add.calls.size == if has_complained { 1 } else { 0 }

    child = @start_script(total_kib, notices.stream) catch problem {
      if not has_complained {
        notices.add("can't start /bin/sh for --on-warn: {problem.why}")
      }

      has_complained = true
      continue
    }

    running.push(child)
  }

  notices.finish()
}

// Reaps the scripts that end while it waits, since each holds a pid and a descriptor until then.
fn next_request(edit requests: io.Reader, edit running: List<ChildId>) -> Text? {
  loop {
    running.retain(child => not reap_if_ended(child))
    wait = if running.is_empty() { forever } else { reaping_interval }
    line = tasks.limit_waits(wait, () => requests.read_line()) catch e {
      if e.reason is :busy { continue }
      fail e
    }

    return (try line).utf8_lossy()
  }
}

data NotStarted { why: Text }

fn Launcher.start_script(self, total_kib: Str, standard_error: net.ConnId?) -> ChildId {
  claim exec.start_detached.calls.size <= 1

  output = standard_error else fail NotStarted { why: "standard error can't be opened" }
  options = exec.Start {
    input: :discard,
    output: :conn(output),
    error: :inherit,
    group: :new_session,  // A script's `kill 0` mustn't reach this process, or another script.
    env: [
      Variable { name: "TREECAP_TOTAL_KIB", value: total_kib },
      Variable { name: "TREECAP_HARD_KIB", value: "{@hard_kib}" },
    ],
  }

  match exec.start_detached(exec.any_program("/bin/sh", ["-c", @script]), options) {
    :started(child) => child
    :not_runnable => fail NotStarted { why: "it isn't a program" }
    :failed(cause) => fail NotStarted { why: "{cause}" }
  }
}

fn reap_if_ended(child: ChildId) -> Bool {
  if not Exec.has_ended(child) { return false }
  _ = exec.wait_for_end(child)
  true
}
