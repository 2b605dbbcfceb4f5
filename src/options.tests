import system { FakeEnv }

with Env = FakeEnv.new()

fn parsed(line: Str) -> Options {
  Env.arguments = line.words().map(word => copy word)
  cli.read<Options>("treecap")
}

test "the defaults are those in README.md" {
  expect parsed("--hard 1000K make").config() == Config {
    limits: Limits { hard: 1000, main: 1000 },
    soft: 800,
    warning_signal: :urg,
    interval: 200ms,
    grace: 2s,
  }
}

test "each option reaches the watch" {
  line =
    "--hard 1.5G --soft 512M --main-limit 3K --warn-signal usr2 --interval 5ms --grace 7s --wait"
  expect parsed("{line} make").config() == Config {
    limits: Limits { hard: 1_572_864, main: 3 },
    soft: 524_288,
    warning_signal: :usr2,
    interval: 5ms,
    grace: 7s,
    waits_for_helpers: true,
  }
}

test "the main process's own limit may be above the ceiling" {
  expect parsed("--hard 1M --main-limit 2M make").config().limits
    == Limits { hard: 1024, main: 2048 }
}

test "helpers are paused only with --pause-at, which may be the ceiling itself" {
  expect parsed("--hard 1M --turn 5s make").config().pausing is none
  expect parsed("--hard 1M --pause-at 1M make").config().pausing
    == Pausing { above: 1024, turn: 30s }
  expect parsed("--hard 1M --pause-at 3K --turn 5s make").config().pausing
    == Pausing { above: 3, turn: 5s }
}

test "a script gets the hard ceiling, and there's none by default" {
  expect parsed("--hard 1M make").launcher() is none
  expect parsed("--hard 1M --soft 3K --main-limit 5K --on-warn beep make").launcher()
    == Launcher { script: "beep", hard_kib: 1024 }
}

test "patterns keep their order" {
  expect parsed("--hard 1G --expend z --keep ld --expend a make").ranking()
    == Ranking { expend: ["z", "a"], keep: ["ld"] }
}
