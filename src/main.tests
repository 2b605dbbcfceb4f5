// These run the real main on a simulated machine. The scripts in test/ give it real processes.
import exec { FakeExec, FakeStreams, Orphan, Scripts }
import unix { FakeProcess }
import server/scenarios { run_command }

fn expect_refused(arguments: Str, message: Str) {
  result = run_command(arguments)
  expect result.exit_code == 125
  expect result.stderr.contains(message)
}

test "a wrong command line is refused" with scenarios {
  scenarios.run(main, autostart: false, () => {
    expect_refused("--hard 1G", "PROGRAM")
    expect_refused("make", "--hard is needed")
    for size in ["4096", "0G", "-1G", "12B", "lots", "99999999999G"] {
      expect_refused("--hard {size} make", "has to be a size")
    }

    expect_refused("--hard 1G --interval 0s make", "has to be at least 1ms")
    expect_refused("--hard 1G --grace -1s make", "--grace")
    expect_refused("--hard 1G --soft 1025M make", "--soft is above --hard")
    expect_refused("--hard 1G --pause-at 1025M make", "--pause-at is above --hard")
    expect_refused("--hard 1G --pause-at 1G --turn -1s make", "--turn")
    expect_refused("--hard 1G --warn-signal kill make", "has to be one of")
    expect_refused("--fast make", "unknown option --fast")
    expect run_command("--help").stdout.contains("usage")
  })
}

test "strangers could be adopted by a container's first process, or by one that has a child"
    with Exec, Scripts = FakeExec.new(), Net = FakeStreams.new(), Process = FakeProcess {} {
  _ = Exec.adopt_orphans()
  expect not could_adopt_strangers()
  if each(true, false) {
    Process.own_pid = 1
  } else {
    Exec.orphans = [Orphan { pid: 7, is_running: each(true, false) }]
  }

  expect could_adopt_strangers()
}
