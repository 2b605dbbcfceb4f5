// The signals that this program receives. They're a port of their own because the queue is only
// borrowed, and so can't be kept in the provider of Tree.
import sockets { SignalQueue }
import unix { SignalKind }

// All but :chld are meant for the command. If helpers may be paused, no signal that can be caught
// may kill this program, since they'd stay paused.
pub fn caught_signals(may_pause: Bool) -> List<SignalKind> {
  if not may_pause { return [:chld, :term, :int, :hup, :quit, :usr1, :usr2] }
  SignalKind.all.filter(signal => signal.can_be_received and signal is not (:winch | :cont | :tstp))
}

// For a shell's `trap`, so that it survives all that this program can.
pub fn fatal_signal_numbers() -> Text {
  fatal = caught_signals(may_pause: true).filter(signal => signal is not :chld)
  fatal.map(signal => "{signal.number}").join(" ")
}

pub port Inbox {
  next(wait: Duration) within forever -> received(SignalKind) | quiet
}

pub data QueuedSignals { queue: read SignalQueue }

pub QueuedSignals is Inbox {
  fn next(self, wait: Duration) -> Inbox.next {
    if @queue.next(wait) is some(signal) { :received(signal) } else { :quiet }
  }
}
