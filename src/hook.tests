import exec { FakeExec, FakeStreams, Script, Scripts }
import unix { FakeStderr, Stderr }

with Exec, Scripts = FakeExec.new(), Net = FakeStreams.new(), Stderr = FakeStderr.new()

test "a launcher that didn't start is announced once, and only when it's needed" {
  Exec.register("/proc/self/exe", each(Script { runnable: false }, Script { code: 1 }))
  var hook = Hook.start(Launcher { script: "notify token", hard_kib: 1000 })
  var notices = Notices.open()
  request_count = each(0, 1, 3)
  for _ in 0..request_count { hook.request(900, edit notices) }
  notices.finish()
  expect Exec.spawn.calls.size == 1
  expect Stderr.bytes.utf8_lossy()
    == "treecap: can't start /bin/sh for --on-warn: its launcher isn't running\n".repeat(
      min(request_count, 1)
    )
}
