// The warning at the soft ceiling: when it's due, and who can safely be sent it.
import unix { ProcessControl, SignalKind }
import ./procfs
import ./sample { Kib, ProcessId }

// A signal is harmless if a process that has no handler for it ignores it.
pub table WarningSignal | kind: SignalKind | is_harmless: Bool = false {
  urg                   | :urg             | true
  winch                 | :winch           | true
  usr1                  | :usr1
  usr2                  | :usr2
}

pub type Alarm { pub readonly soft: Kib, pub readonly is_armed: Bool = true }

pub fn Alarm.new(soft: Kib) -> Alarm { Alarm { soft } }

// Returns whether this total calls for a warning. After one, the tree has to fall below nine tenths
// of the soft ceiling, so that one that hovers there isn't flooded with signals.
pub fn Alarm.observe(edit self, total_kib: Int) -> Bool {
  claim result == (old @is_armed and total_kib > @soft)
  claim if result { not @is_armed }

  is_due = @is_armed and total_kib > @soft
  if is_due { @is_armed = false }
  if total_kib < @soft - @soft / 10 { @is_armed = true }
  is_due
}

// Warns a process, unless it would die for lack of a handler. Its handlers are looked up now and
// not taken from the sample, because it loses them when it calls exec.
pub fn send(id: ProcessId, signal: WarningSignal) -> Bool {
  claim before ProcessControl.signal_exact(pid, start_time, _) {
    ProcessId { pid, start_time } == id
  }

  claim before ProcessControl.signal_exact(pid, _, kind) {
    kind is :urg | :winch
      or (last procfs.stat(pid) returned some(process) and process.handles(kind))
  }

  if not signal.is_harmless {
    process = procfs.stat(id.pid) else return false
    if not process.handles(signal.kind) { return false }
  }

  ProcessControl.signal_exact(id.pid, id.start_time, signal.kind) is :done
}
