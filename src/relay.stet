// Passes this program's signals on to the main process, unless it has had them already.
//
// The main process shares this program's process group, so a signal to the whole group reaches it
// directly. Each signal is therefore held for a moment, and the witness is asked if it got it too.
import exec { Exec }
import unix { Process, SignalKind }
import ./procfs
import ./witness { Witness }

// How long a signal is held before the witness is asked. The group may get it a little after this
// program does, as when timeout(1) signals its child and then its group.
const hold_time = 50ms

// The witness can also report a signal before this program has read its own, in its answer about an
// earlier one. A report that's up to this much older than a signal is taken to be of that signal.
const match_window = 50ms

data Held { signal: SignalKind, since: MonotonicTime }

pub type Relay {
  witness: Witness?,
  held: Deque<Held> = Deque(),
  witnessed_at: Map<SignalKind, MonotonicTime> = Map(),  // when the witness last reported each
}

// Call this before the main process starts, so that the witness gets all that the group sends it.
pub fn Relay.start() -> Relay { Relay { witness: Witness.start() } }

// Call this when no more signals are to be passed on.
pub fn Relay.end(self) {
  if @witness is some(witness) { witness.end() }
}

// It's a child of this program, but no part of the tree.
pub fn Relay.witness_pid(self) -> Int? { @witness.map(witness => witness.pid()) }

pub fn Relay.hold(edit self, signal: SignalKind) {
  @held.push_back(Held { signal, since: Clock.monotonic() })
}

// When the next signal will have been held for long enough.
pub fn Relay.next_due(self) -> MonotonicTime? {
  @held.first().map(first => first.since + hold_time)
}

// Once the main process has ended, the signals are dropped instead.
pub fn Relay.pass_on_what_is_due(edit self, main: exec.Child, has_ended: Bool) {
  while @next_due() is some(due) and Clock.monotonic() >= due {
    held = @held.pop_front() else panic("a signal is due")
    @ask_witness()
    if not has_ended { forward(main, held.signal, @was_for_group(held)) }
  }
}

fn Relay.ask_witness(edit self) {
  edit witness = @witness else return
  for signal in witness.ask() { @witnessed_at[signal] = Clock.monotonic() }
}

fn Relay.was_for_group(self, held: Held) -> Bool {
  @witnessed_at.get(held.signal) is some(time) and held.since - time <= match_window
}

fn forward(main: exec.Child, signal: SignalKind, was_for_group: Bool) {
  claim before Exec.signal(_, _, is_for_group) { not is_for_group }

  if did_main_get_it_directly(Exec.pid(main), signal, was_for_group) { return }

  // This fails if the command has just ended or become another user, and then nothing can be done.
  _ = Exec.signal(main, signal, false)
}

// Many programs take a second signal as an order to skip their cleanup. But if /proc can't say,
// it's better to repeat a signal than to lose it.
fn did_main_get_it_directly(main_pid: Int, signal: SignalKind, was_for_group: Bool) -> Bool {
  found = procfs.stat(main_pid) catch _ { return false }
  main = found else return false

  // A terminal sends these two to its whole foreground group.
  (signal is :int | :quit and main.is_in_foreground)
    or (was_for_group and main.group == Process.identity().process_group)
}
