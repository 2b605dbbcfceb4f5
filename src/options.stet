// The command line.
import cli
import ./watch { Config }

type Interval = Duration where it >= 1ms, "has to be at least 1ms"

// Runs a command, and holds it and all of its helpers under one memory ceiling.
pub data Options {
  interval: Interval = 200ms,  // the time between samples
  top: Size = 10,              // how many processes the report lists by name
  program: cli.Setting,
  arguments: cli.Rest,
}

pub Options is cli.Cli { program as "PROGRAM", arguments as "ARGUMENT" }

pub fn Options.config(self) -> Config { Config { interval: @interval } }
