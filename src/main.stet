// treecap [OPTIONS] PROGRAM [ARGUMENT...]
import cli
import io
import sockets { SignalQueue, Signals }
import unix { SignalKind }
import ./job { Job, StartError }

// These follow timeout(1), and leave the usual codes to the command.
const own_failure_code: u8 = 125
const not_runnable_code: u8 = 126
const not_found_code: u8 = 127

// Runs a command, and holds it and all of its helpers under one memory ceiling.
data Options { program: cli.Setting, arguments: cli.Rest }

Options is cli.Cli { program as "PROGRAM", arguments as "ARGUMENT" }

fn report_start_error(program: Str, problem: StartError) -> u8 {
  match problem {
    :not_runnable =>
      io.report(not_runnable_code, "treecap: can't run {program}: it isn't a program")
    :failed(cause) => {
      code = if cause is :missing { not_found_code } else { not_runnable_code }
      io.report(code, "treecap: can't run {program}: {cause}")
    }
  }
}

fn run(options: Options, signals: SignalQueue) -> u8 {
  var started = Job.start(options.program.setting(), options.arguments.texts()) catch problem {
    return report_start_error(options.program.text(), problem)
  }

  while started.ending is none { started.wait(signals, 1s) }
  ending = started.ending else panic("it has ended")

  // A shell leaves its loop at Ctrl-C only if its child died of that signal.
  if ending is :killed(signal) and signal == SignalKind.int.number {
    Signals.exit_with_signal(:int)
  }

  ending.exit_code()
}

fn main() -> u8 {
  options = cli.read<Options>("treecap") catch e {
    return if cli.report(e) == 0 { 0 } else { own_failure_code }
  }

  sockets.receive_signals(job.caught_signals, signals => run(options, signals))
}
