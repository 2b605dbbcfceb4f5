// The command line.
import cli
import settings
import ./launcher { Launcher }
import ./line { Pausing }
import ./policy { Limits }
import ./ranking { Ranking }
import ./sample { Kib }
import ./warning { WarningSignal }
import ./watch { Config }

// An amount of memory, such as 512M or 1.5G.
data Amount { kib: Kib } where kib > 0

Amount is Shown {
  fn text(self) -> Text { "{@kib}K" }
}

Amount is FromText {
  misfit = "has to be a size of 1K or more with its unit, such as 512M or 1.5G"

  // A bare number is refused: taken as bytes, `--hard 4096` would stop everything at once.
  fn read(text: Str) -> Amount? {
    if not (try text.bytes.last()).is_letter() { return none }
    bytes = try settings.SizeBase.binary.parse_size(text)
    if bytes < 1024 { none } else { Amount { kib: bytes / 1024 } }
  }
}

type Interval = Duration where it >= 1ms, "has to be at least 1ms"

// Runs a command, and holds it and all of its helpers under one memory ceiling.
pub data Options {
  hard: Amount,  // stop helpers while the tree uses more than this, such as 8G
  soft: Amount?,  // warn the tree when it uses more than this (80% of --hard by default)
  warn_signal: WarningSignal = :urg,  // the signal that warns
  on_warn: Text?,  // also start this with /bin/sh at each warning
  main_limit: Amount?,  // stop the main process if it alone uses more than this (--hard by default)
  pause_at: Amount?,  // pause helpers, so that they take turns, while the tree uses more than this
  // how long paused helpers wait with none resumed before one gets an extra turn
  turn: Duration = 30s,
  expend: List<Text>,          // helpers to give up first, in the order given, such as 'cc1*'
  keep: List<Text>,            // helpers that aren't expendable
  wait: Bool,                  // let helpers run on after the main process, and wait for them
  grace: Duration = 2s,        // the time from SIGTERM to SIGKILL
  interval: Interval = 200ms,  // the time between samples
  top: Size = 10,              // how many processes the report lists by name
  report: cli.File?,           // also save the report in this file, as JSON
  program: cli.Setting,
  arguments: cli.Rest,
}
  where (soft else hard).kib <= hard.kib, "--soft is above --hard",
    (pause_at else hard).kib <= hard.kib, "--pause-at is above --hard"

pub Options is cli.Cli {
  hard as "--hard SIZE",
  soft as "--soft SIZE",
  warn_signal as "--warn-signal",
  on_warn as "--on-warn SCRIPT",
  main_limit as "--main-limit SIZE",
  pause_at as "--pause-at SIZE",
  turn as "--turn TIME",
  expend as "--expend PATTERN",
  keep as "--keep PATTERN",
  program as "PROGRAM",
  arguments as "ARGUMENT"
}

pub fn Options.config(self) -> Config {
  Config {
    limits: Limits { hard: @hard.kib, main: @main_limit?.kib else @hard.kib },
    soft: @soft?.kib else (@hard.kib * 4 / 5),
    warning_signal: @warn_signal,
    interval: @interval,
    grace: @grace,
    waits_for_helpers: @wait,
    pausing: @pause_at.map(amount => Pausing { above: amount.kib, turn: @turn }),
  }
}

pub fn Options.launcher(self) -> Launcher? {
  @on_warn.map(script => Launcher { script, hard_kib: @hard.kib })
}

pub fn Options.ranking(self) -> Ranking { Ranking { expend: @expend, keep: @keep } }
