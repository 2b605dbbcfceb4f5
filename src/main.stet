// treecap [OPTIONS] PROGRAM [ARGUMENT...]
import cli
import exec { Exec }
import io
import sockets { SignalQueue, Signals }
import system
import unix { Machine, Process, ProcessControl, SignalKind }
import ./anchor { Anchor }
import ./history { History }
import ./hook { Hook }
import ./inbox { Inbox, QueuedSignals }
import ./job { Ending, Job }
import ./json_report
import ./live_tree { LiveTree }
import ./notices { Notices }
import ./options { Options }
import ./orphans
import ./relay
import ./report
import ./sampler { Sampler }
import ./tree { Tree }
import ./watch
import ./witness { Witness }

// The only signals are those that the watch sends, those that are passed on to the main process,
// and the one that ends the witness.
claim never uses ProcessControl except [Tree.signal, Tree.warn, Tree.suspend, Tree.resume]
claim never uses ProcessControl.signal except [ProcessControl.signal_exact]
claim never uses Tree.signal except [watch.run]
claim never uses Tree.warn except [watch.run]
claim never uses Tree.suspend except [watch.run]
claim never uses Tree.resume except [watch.run]
claim never uses Tree.kill_orphans except [watch.run]
claim never uses Exec.signal except [relay.forward, Witness.end]
claim never uses Exec.signal_adopted except [Tree.kill_orphans]

// Only the watch asks for the --on-warn script.
claim never uses Tree.request_script except [watch.run]
claim never uses Hook.request except [Tree.request_script]

// These follow timeout(1), and leave the usual codes to the command.
const main_stopped_code: u8 = 124
const own_failure_code: u8 = 125
const not_runnable_code: u8 = 126
const not_found_code: u8 = 127

data Failure { code: u8 = own_failure_code, message: Text }

fn cannot_watch(why: Str) -> Failure { Failure { message: "can't watch processes here: {why}" } }

// Nothing would tell an adopted stranger from a helper. It could descend from a child that the
// shell left this process, as with `2> >(tee log)`, or from whatever enters the container that this
// is the first process of, as with `docker exec`.
fn could_adopt_strangers() -> Bool { Process.pid() == 1 or orphans.exist() }

fn caught_signals(options: Options) -> List<SignalKind> {
  inbox.caught_signals(may_pause: options.pause_at is not none)
}

fn prepare_sampler(options: Options) -> Sampler {
  match Machine.memory() {
    :ok(memory) =>
      Sampler(Process.pid(), memory.page, options.ranking(), Process.identity().session)
    :failed(cause) => fail cause
  }
}

fn start_job(options: Options) -> Job {
  Job.start(options.program.setting(), options.arguments.texts()) catch problem {
    code = if problem is :failed(:missing) { not_found_code } else { not_runnable_code }
    fail Failure { code, message: "can't run {options.program.text()}: {problem.explanation()}" }
  }
}

fn run_watched(options: Options, take on_warn: Hook?, signals: SignalQueue) -> (History, Ending?) {
  // A machine that can't be sampled is refused before the command starts.
  claim before start_job(_) { Sampler.new returned _ }

  // The sampler has the user's patterns, in their order.
  claim before Sampler.new(_, _, ranking, _) {
    ranking.keep == options.keep and ranking.expend == options.expend
  }

  // The watch has the user's limits, and the main process always has one of its own.
  claim before watch.run(config) {
    config.limits.hard == options.hard.kib
      and config.limits.main == (options.main_limit else options.hard).kib
  }

  // Helpers are paused only above the size that the user gave.
  claim before watch.run(config) { config.pausing?.above == options.pause_at?.kib }

  sampler = prepare_sampler(options) catch e { fail cannot_watch("{e}") }
  var live = LiveTree { sampler, notices: Notices.open(), hook: on_warn, job: start_job(options) }
  history = with Inbox = QueuedSignals { queue: signals }, Tree = edit live {
    watch.run(options.config())
  }

  live.job.finish()
  live.notices.finish()
  (history, live.job.ending)
}

fn run_and_report(options: Options, take on_warn: Hook?) -> u8 {
  // Both reports are on what the watch recorded.
  claim before report.as_text(history, _) { watch.run returned history }
  claim before json_report.encode(history, _) { watch.run returned history }

  (history, main_ending) = sockets.receive_signals(
    caught_signals(options),
    signals => run_watched(options, on_warn.take(), signals),
  )
  ending = main_ending else panic("the watch lasts until the main process ends")
  exit_code = if history.was_main_stopped() { main_stopped_code } else { ending.exit_code() }
  io.print_error(report.as_text(history, options.top).trim_end())
  if options.report is some(file) {
    io.save_or_print(file.path(), add => add(json_report.encode(history, exit_code))) catch e {
      fail Failure {
        message: "the run ended with code {exit_code}, but its report wasn't saved: {e}",
      }
    }
  }

  if history.was_main_stopped() { exit_code } else { end_as(ending) }
}

// Leaves the run to a copy of this program, which starts with no children.
fn run_in_copy(signals: SignalQueue) -> Ending {
  arguments = Env.args().map(argument => "{argument}")
  var job = Job.start("/proc/self/exe", arguments) catch problem {
    fail cannot_watch("a second copy of treecap didn't start: {problem.explanation()}")
  }

  with Inbox = QueuedSignals { queue: signals } {
    while job.ending is none { job.wait(1h) }
  }

  job.finish()
  job.ending else panic("the loop lasts until the copy ends")
}

fn end_as(ending: Ending) -> u8 {
  // A shell leaves its loop at Ctrl-C only if its child died of that signal.
  if ending is :killed(_) and ending.exit_code() == SignalKind.int.exit_code() {
    Signals.exit_with_signal(:int)
  }

  ending.exit_code()
}

fn run(options: Options) -> u8 {
  // The command starts only in a process that Linux has no stranger to hand to: one that has no
  // children yet, and isn't a container's first process.
  claim before start_job(_) {
    last Exec.adopted returned :ok(running)
      and running.is_empty()
      and last Exec.unreaped returned :ok(exited)
      and exited.is_empty()
      and any Process.pid() returned pid { pid != 1 }
  }

  // Once it adopts orphans, it starts only the command or the copy that will, and its witness. So
  // nothing that a script leaves running can be handed to it.
  claim never uses Exec.spawn except [Job.start, Hook.start, Anchor.start]
  claim before Anchor.start() { Exec.adopt_orphans never called }
  claim before Hook.start(_) { Exec.adopt_orphans never called }

  // The launcher has the user's script and ceiling, and there's none without --on-warn.
  claim before Hook.start(launcher) {
    options.on_warn == launcher.script and launcher.hard_kib == options.hard.kib
  }

  // Otherwise a helper could leave the tree by outliving its parent.
  claim before start_job(_) { Exec.adopt_orphans returned :done }

  on_warn = options.launcher().map(launcher => Hook.start(launcher))

  // The anchor ends as soon as it's dropped, so it has to be held until the run is over.
  anchor = if options.pause_at is none { none } else { Anchor.start() }
  if Exec.adopt_orphans() is :failed(cause) { fail cannot_watch("{cause}") }
  needs_copy = could_adopt_strangers() catch e { fail cannot_watch("{e}") }
  if needs_copy {
    // This ends the launcher and the anchor, since the copy starts its own.
    _ = take on_warn
    _ = take anchor
    end_as(sockets.receive_signals(caught_signals(options), run_in_copy))
  } else {
    exit_code = run_and_report(options, on_warn)
    _ = take anchor
    exit_code
  }
}

fn main() -> u8 {
  if hook.run_if_copy() is some(code) { return code }
  options = cli.read<Options>("treecap") catch e {
    return if cli.report(e) == 0 { 0 } else { own_failure_code }
  }

  run(options) catch failure {
    io.report(failure.code, "treecap: {system.unquoted_line(failure.message)}")
  }
}
