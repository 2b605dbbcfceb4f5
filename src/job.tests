import exec { FakeExec, FakeStreams, Script, Scripts }
import sim
import system { FakeDisk }
import tasks
import unix { FakeProcess }

// As in the real one, a signal is lost if the next comes before it's read.
data FakeInbox { arrivals: List<MonotonicTime> = [] }

FakeInbox is Inbox {
  fn next(edit self, wait: Duration) -> Inbox.next {
    until_next = @arrivals.first().map(time => time - Clock.monotonic()) else forever
    _ = tasks.sleep(max(min(wait, until_next), 0s))
    if until_next > wait { return :quiet }
    @arrivals.retain(time => time > Clock.monotonic())
    :received(:usr1)
  }
}

with Exec, Scripts = FakeExec.new(), Net = FakeStreams.new(), Process = FakeProcess {}
with Fs, Disk, FileInfo, FileControl = FakeDisk.new(), Inbox = FakeInbox {}

type Gap = Int where 1 <= it <= 80
type Gaps = List<Gap> where it.size <= 8

// Signals that were passed on together would merge in the command, or in the second copy.
test "signals in quick succession are each passed on, as far apart as they came" (gaps: Gaps) {
  sim.set_max_delay(0ms)
  Exec.register("make", Script { steps: [:sleep(1h)], ignores_signals: true })
  var job = Job.start("make", [])
  Exec.signals.clear()
  var time = Clock.monotonic()
  for gap in gaps {
    time += 1ms * gap
    Inbox.arrivals.push(time)
  }

  sent = copy Inbox.arrivals
  while Clock.monotonic() < time + 100ms {
    job.wait(7ms)
    expect Exec.signals.size == sent.count(arrival => arrival + 50ms <= Clock.monotonic())
  }
}
