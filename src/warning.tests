import system { FakeDisk }
import unix { FakeProcess }
import ./fake_proc { stat_line, write_proc_file }
import ./helpers { id_of }

test "there's one warning each time the tree climbs over the soft ceiling" {
  var alarm = Alarm(100), warned_at = List<Int>()
  for total in [100, 101, 150, 90, 102, 89, 103, 104] {
    if alarm.observe(total) { warned_at.push(total) }
  }

  expect warned_at == [101, 103]
}

test "a signal that can kill goes only to a process that handles it"
    with Fs, Disk, FileInfo, FileControl = FakeDisk.new(),
      Process, ProcessControl = FakeProcess { live_pids: [10] } {
  write_proc_file(10, "stat", stat_line(10, "handles usr1", 1, handled_signals: 0x200))
  expect WarningSignal.all.filter(signal => send(id_of(10), signal)) == [:urg, :winch, :usr1]
  expect Process.sent_signals.map(sent => sent.what) == [:urg, :winch, :usr1]
  expect not send(id_of(11), each(WarningSignal.all))
}

// The claim on `send` relies on Stat.handles, so these masks are written out from signal(7).
test "a handler for any other signal doesn't count"
    with Fs, Disk, FileInfo, FileControl = FakeDisk.new(),
      Process, ProcessControl = FakeProcess { live_pids: [10] } {
  (signal, bit) = each((WarningSignal.usr1, 0x200), (WarningSignal.usr2, 0x800))
  write_proc_file(10, "stat", stat_line(10, "all others", 1, handled_signals: 0x7fff_ffff - bit))
  expect not send(id_of(10), signal) and Process.sent_signals.is_empty()
  write_proc_file(10, "stat", stat_line(10, "just that", 1, handled_signals: bit))
  expect send(id_of(10), signal)
}

test "a stranger that has been given a member's pid isn't warned"
    with Fs, Disk, FileInfo, FileControl = FakeDisk.new(),
      Process, ProcessControl = FakeProcess {
        live_pids: [10],
        start_times: Map.of_pairs([(10, 99)]),
      } {
  write_proc_file(10, "stat", stat_line(10, "stranger", 1, handled_signals: 0xa00))
  expect not send(id_of(10), each(WarningSignal.all)) and Process.sent_signals.is_empty()
}
