// The running tree as the watch sees it. src/live_tree.stet provides the real one.
import ./sample { ProcessId, Sample }
import ./warning { WarningSignal }

pub type Force = terminate | kill

pub port Tree {
  measure() within forever -> measured(Sample) | failed(Text)

  // Lets the tree run for this long, until its main process ends, or until this program is first
  // asked to end.
  let_run(duration: Duration) within forever -> done

  has_main_ended() readonly -> Bool

  // Whether this program has been sent a signal such as SIGTERM or Ctrl-C's.
  was_asked_to_end() readonly -> Bool

  signal(id: ProcessId, force: Force) -> sent | gone | refused(Text)

  // These send SIGSTOP and SIGCONT.
  suspend(id: ProcessId) -> sent | gone | refused(Text)
  resume(id: ProcessId) -> sent | gone | refused(Text)

  // This is for telling that a helper died while paused. `resume` can't, since a large process
  // takes a while to die, and signals still reach it meanwhile.
  check_if_dying(id: ProcessId) within forever -> dying | not_dying

  // Once the main process has ended, any helper that's left is an orphan or descends from one.
  // These two ask the system for the orphans, and so can't miss one as a sample can.
  has_orphans() -> Bool

  // It's :sent if SIGKILL reached any orphan, and otherwise :refused if any couldn't be signaled or
  // is among the `unstoppable`, which aren't tried again.
  kill_orphans(unstoppable: [ProcessId]) -> sent | gone | refused(Text)

  warn(id: ProcessId, signal: WarningSignal) within forever -> sent | skipped

  // Has the user's --on-warn script started, if there is one, without waiting for that.
  request_script(total_kib: Int)

  // Tells the user of something as it happens, without ever waiting for them to read it.
  announce(message: Str)
}
