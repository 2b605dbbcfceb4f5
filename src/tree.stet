// The running tree as the watch sees it. src/live_tree.stet provides the real one.
import ./sample { ProcessId, Sample }
import ./warning { WarningSignal }

pub type Force = terminate | kill

pub port Tree {
  measure() within forever -> measured(Sample) | failed(Text)

  // Lets the tree run for this long, or until its main process ends.
  pause(duration: Duration) within forever -> done

  has_main_ended() readonly -> Bool

  // Whether this program has been sent a signal such as SIGTERM or Ctrl-C's.
  was_asked_to_end() readonly -> Bool

  signal(id: ProcessId, force: Force) -> sent | gone | refused(Text)

  warn(id: ProcessId, signal: WarningSignal) within forever -> sent | skipped

  // Tells the user of something as it happens, without ever waiting for them to read it.
  announce(message: Str)
}
