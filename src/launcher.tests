import exec { FakeExec, FakeStreams, Script, Scripts }
import system { FakeStdin }
import unix { FakeStderr, Stderr }

with Exec, Scripts = FakeExec.new(), Net = FakeStreams.new()
with Stdin = FakeStdin.new(""), Stderr = FakeStderr.new()

const launcher = Launcher { script: "notify token", hard_kib: 1000 }

// FakeExec has no standard error of its own, so a child's input stands in for it.
fn open_standard_error() -> exec.Child {
  Exec.register("pager", Script { steps: [:read_to_end] })
  :started(pager) =
    exec.start(exec.any_program("pager"), exec.Start { input: :pipe }) else panic("it's registered")
  Exec.standard_stream.answer_next(:ok(Exec.stream(pager, :input) else panic("it's a pipe")))
  Exec.calls.clear()
  Exec.start_settings.clear()
  pager
}

test "each request starts the shell with its total, though no earlier script has ended" {
  _pager = open_standard_error()
  Exec.register("/bin/sh", Script { steps: [:sleep(1h)] })
  Stdin.after(1s, "801\n950\n")
  Stdin.after(5s, "802\n")
  started = Clock.monotonic()
  launcher.serve()
  expect Exec.calls == List.filled(3, ["/bin/sh", "-c", "notify token"])
  expect Exec.start_settings.map(start => start.env.map(it => "{it.name}={it.value}").join(" "))
    == ["801", "950", "802"].map(total => "TREECAP_TOTAL_KIB={total} TREECAP_HARD_KIB=1000")
  expect Clock.monotonic() - started < 10s and Exec.signals.is_empty()
}

test "a script that has ended is reaped without waiting for the next request" {
  _pager = open_standard_error()
  Exec.register("/bin/sh", Script { steps: [:sleep(1s)], code: 3 })
  Stdin.after(0s, "801\n")
  Stdin.after(1m, "802\n")
  tasks.cancel_when(
    () => launcher.serve(),
    () => {
      _ = tasks.sleep(2s)
      expect Exec.wait.calls.size == 1
      _ = tasks.sleep(forever)
    },
  )
}

test "a shell that can't be started is announced once, and tried at each request" {
  _pager = open_standard_error()
  Exec.register("/bin/sh", Script {})
  for _ in 0..2 { Exec.spawn.answer_next(:failed(:missing)) }
  Stdin.after(0s, "801\n802\n803\n")
  launcher.serve()
  expect Exec.calls.size == 1
  expect Exec.stdin_of(0) == "treecap: can't start /bin/sh for --on-warn: no such file or folder\n"
}
