// These run the real main on a simulated machine. The scripts in test/ give it real processes.
import server/scenarios { run_command }

fn expect_refused(arguments: Str, message: Str) {
  result = run_command(arguments)
  expect result.exit_code == 125
  expect result.stderr.contains(message)
}

test "a wrong command line is refused" with scenarios {
  scenarios.run(main, autostart: false, () => {
    expect_refused("", "PROGRAM")
    expect_refused("--fast make", "unknown option --fast")
    expect run_command("--help").stdout.contains("usage")
  })
}
