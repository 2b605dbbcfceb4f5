// The loop that samples the tree and acts on what it finds. This file has the whole run and what it
// promises, and each of its parts has one job.
part watch/enforcing, watch/waiting, watch/leftovers, watch/killing, watch/sampling, watch/terms

import ./history { History, Stop }
import ./line { Pausing }
import ./pauser { Pauser }
import ./policy { Limits, Verdict }
import ./report
import ./sample { Kib, Member, ProcessId, Sample }
import ./tree { Force, Tree }
import ./warning { Alarm, WarningSignal }

pub data Config {
  limits: Limits,
  soft: Kib,
  warning_signal: WarningSignal,
  interval: Duration,
  grace: Duration,                  // the time from SIGTERM to SIGKILL
  waits_for_helpers: Bool = false,  // The run goes on after the main process has ended.
  pausing: Pausing? = none,
}

// Nearly every method takes samples, and any sample can raise the peak, and pause or resume
// helpers. So `run` can keep its promises only if each method keeps the claims below this type. A
// method's own claims say just what it adds to them.
type Watch {
  config: Config,
  started: MonotonicTime,
  history: History,
  alarm: Alarm,
  pauser: Pauser,
  unstoppable: List<ProcessId> = [],  // those that have been given up on
  latest: Sample = Sample {},         // the last sample that didn't fail
}
  // The user's settings never change.
  claim every method { @config == old @config }

  // The peak is the largest sample so far, and `latest` is a sample that was really taken.
  claim every method { is_peak_so_far(@history.peak, old @history.peak) }
  claim every method { is_sampled_since(@latest, old @latest) }

  // Only an expendable helper is paused, and only a paused one is resumed.
  claim every method {
    before Tree.suspend(id) { (old @pauser).pausing is not none and is_expendable_now(id) }
  }

  claim every method {
    before Tree.resume(id) { pauser.was_paused(id, old @pauser) }
  }

  // A paused helper is remembered until it's resumed. The exceptions never touch the pauser, and
  // Stet refuses to put calls in order where none is made.
  claim every method except [give_up_on, kill_latecomers, record_leftovers, send_to_each] {
    pauser.keeps_count(@pauser, old @pauser)
  }

// Watches the tree until its run is over.
pub fn run(config: Config) -> History {
  // The user's limits are enforced until the main process has ended.
  claim Watch.enforce.calls.size == 1
  claim before Watch.enforce(watch) { watch.config == config }
  claim before Watch.stop_leftovers(_) { last Tree.has_main_ended returned true }
  claim never uses Tree.signal except [Watch.enforce, Watch.stop_leftovers]

  // The run is over only when the system says that no helper is left, or SIGKILL has failed.
  claim last Tree.has_orphans returned false
    or last Tree.kill_orphans returned :refused(_)
    or (Tree.kill_orphans called and has_clock_advanced_by(10s))
  claim before Tree.kill_orphans(_) { Watch.stop_leftovers returned _ }

  // Until then, only processes that a sample has shown are signaled.
  claim before Tree.signal(id, _) { was_sampled(id) }
  claim before Tree.warn(id, _) { was_sampled(id) }

  // Every warning and every request for the script is in `measure`, which pairs them.
  claim never uses Tree.warn except [Watch.warn]
  claim never uses Watch.warn except [Watch.measure]
  claim never uses Tree.request_script except [Watch.measure]

  // A process is paused only if the user asked for pausing, and the latest sample shows it to be an
  // expendable helper.
  claim before Tree.suspend(id) { config.pausing is not none and is_expendable_now(id) }

  // Each one that's paused is resumed before the run is over, and no other is.
  claim after Tree.suspend(id) returned :sent { Tree.resume(id) called }
  claim before Tree.resume(id) { Tree.suspend(id) returned :sent }

  // The stops that are reported are of just those processes that the signals reached.
  claim lists_just_the_signaled(result.stops, [])

  // The peak is the largest of all the samples, whatever they were taken for.
  claim is_peak_so_far(result.peak, Sample {})

  var watch = Watch {
    config,
    started: Clock.monotonic(),
    history: History(),
    alarm: Alarm(config.soft),
    pauser: Pauser(config.pausing),
  }

  watch.enforce()
  watch.stop_leftovers()
  kill_the_rest(watch.unstoppable)
  watch.pauser.resume_all()  // This is the last try for any that refused SIGCONT.
  watch.history.set_pauses(watch.pauser.record())
  watch.history
}
