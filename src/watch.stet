// The loop that samples the tree and acts on what it finds.
import ./history { History, Stop }
import ./line { Pausing }
import ./pauser { Pauser }
import ./policy { Limits, Verdict }
import ./report
import ./sample { Kib, Member, ProcessId, Sample }
import ./tree { Force, Tree }
import ./warning { Alarm, WarningSignal }

// The longest time between samples while a process is being stopped.
const stopping_interval = 20ms

// A process that outlives SIGKILL by this long is taken to be stuck in the kernel.
const kill_timeout = 10s

pub data Config {
  limits: Limits,
  soft: Kib,
  warning_signal: WarningSignal,
  interval: Duration,
  grace: Duration,                  // the time from SIGTERM to SIGKILL
  waits_for_helpers: Bool = false,  // The run goes on after the main process has ended.
  pausing: Pausing? = none,
}

// Nearly every method takes samples, and any sample can raise the peak, and pause or resume
// helpers. So `run` can keep its promises only if each method keeps the claims below this type. A
// method's own claims say just what it adds to them.
type Watch {
  config: Config,
  started: MonotonicTime,
  history: History,
  alarm: Alarm,
  pauser: Pauser,
  unstoppable: List<ProcessId> = [],
  latest: Sample = Sample {},  // the last sample that didn't fail
}
  // The user's settings never change.
  claim every method { @config == old @config }

  // The peak is the largest sample so far, and `latest` is a sample that was really taken.
  claim every method { is_peak_so_far(@history.peak, old @history.peak) }
  claim every method { is_sampled_since(@latest, old @latest) }

  // Only an expendable helper is paused, and only a paused one is resumed.
  claim every method {
    before Tree.suspend(id) { (old @pauser).pausing is not none and is_expendable_now(id) }
  }

  claim every method {
    before Tree.resume(id) { pauser.was_paused(id, old @pauser) }
  }

  // A paused helper is remembered until it's resumed. The exceptions never touch the pauser, and
  // Stet refuses to put calls in order where none is made.
  claim every method except [give_up_on, kill_latecomers, record_leftovers, send_to_each] {
    pauser.keeps_count(@pauser, old @pauser)
  }

// Watches the tree until its run is over.
pub fn run(config: Config) -> History {
  // The user's limits are enforced until the main process has ended.
  claim Watch.enforce.calls.size == 1
  claim before Watch.enforce(watch) { watch.config == config }
  claim before Watch.stop_leftovers(_) { last Tree.has_main_ended returned true }
  claim never uses Tree.signal except [Watch.enforce, Watch.stop_leftovers]

  // The run is over only when the system says that no helper is left, or SIGKILL has failed.
  claim last Tree.has_orphans returned false
    or last Tree.kill_orphans returned :refused(_)
    or (Tree.kill_orphans called and has_clock_advanced_by(10s))
  claim before Tree.kill_orphans(_) { Watch.stop_leftovers returned _ }

  // Until then, only processes that a sample has shown are signaled.
  claim before Tree.signal(id, _) { was_sampled(id) }
  claim before Tree.warn(id, _) { was_sampled(id) }

  // Every warning and every request for the script is in `measure`, which pairs them.
  claim never uses Tree.warn except [Watch.warn]
  claim never uses Watch.warn except [Watch.measure]
  claim never uses Tree.request_script except [Watch.measure]

  // A process is paused only if the user asked for pausing, and the latest sample shows it to be an
  // expendable helper.
  claim before Tree.suspend(id) { config.pausing is not none and is_expendable_now(id) }

  // Each one that's paused is resumed before the run is over, and no other is.
  claim after Tree.suspend(id) returned :sent { Tree.resume(id) called }
  claim before Tree.resume(id) { Tree.suspend(id) returned :sent }

  // The stops that are reported are of just those processes that the signals reached.
  claim lists_just_the_signaled(result.stops, [])

  // The peak is the largest of all the samples, whatever they were taken for.
  claim is_peak_so_far(result.peak, Sample {})

  var watch = Watch {
    config,
    started: Clock.monotonic(),
    history: History(),
    alarm: Alarm(config.soft),
    pauser: Pauser(config.pausing),
  }

  watch.enforce()
  watch.stop_leftovers()
  kill_the_rest(watch.unstoppable)
  watch.pauser.resume_all()  // This is the last try for any that refused SIGCONT.
  watch.history.set_pauses(watch.pauser.record())
  watch.history
}

fn Watch.enforce(edit self) {
  proved require @unstoppable.is_empty()

  // The tree is checked again and again for as long as the main process runs.
  claim Tree.has_main_ended returned true
  claim before Tree.has_main_ended() {
    after Tree.has_main_ended() returned false { Watch.check called }
  }

  claim before Watch.check(watch) { watch.config == old @config }

  // Each stop has a sample that was taken after every earlier stop was over.
  claim before Watch.stop(_, _) {
    after Watch.stop(_, _) returned _ { Tree.measure returned :measured(_) }
  }

  // A process is passed over as unstoppable only once a stop has given up on it.
  claim before Watch.stop(watch, _) {
    every id in watch.unstoppable { was_given_up_on(id) }
  }

  claim lists_just_the_signaled(@history.stops, old @history.stops)
  claim never uses Watch.give_up_on except [Watch.stop]
  claim never uses Tree.signal except [Watch.check]
  claim never uses Tree.let_run except [Watch.check]

  while not Tree.has_main_ended() or @is_waiting_for_helpers() {
    invariant every id in @unstoppable { was_given_up_on(id) }
    invariant is_sampled_since(@latest, old @latest)
    invariant pauser.keeps_count(@pauser, old @pauser)

    @check()
  }
}

// Stops one process if the tree is over a limit, and otherwise lets it run for an interval.
fn Watch.check(edit self) {
  // Every stop is called for by the latest sample.
  claim before Watch.stop(watch, stop) {
    last Tree.measure returned :measured(sample)
      and policy.is_justified(stop.verdict, sample, (old @config).limits, watch.unstoppable)
  }

  // No helper is stopped in place of a main process that is over its own limit.
  claim before Watch.stop(watch, stop) {
    last Tree.measure returned :measured(sample)
      and policy.has_runaway_main(sample, (old @config).limits, watch.unstoppable)
        == (stop.verdict.reason is :over_own_limit)
  }

  // It takes two samples in a row that call for a stop, and they count toward only one.
  claim before Watch.stop(watch, _) {
    Tree.measure.calls.size == 2
      and every Tree.measure() returned answer {
        answer is :measured(sample)
          and policy.calls_for_a_stop(sample, (old @config).limits, watch.unstoppable)
      }
  }

  claim Watch.stop.calls.size <= 1

  // Only a sample that fails, or that calls for no stop, lets the tree off.
  claim Watch.stop called
    or any Tree.measure() returned answer {
      not (answer is :measured(sample)
        and policy.calls_for_a_stop(sample, (old @config).limits, old @unstoppable))
    }

  // The tree is never left to run for longer than an interval without an attempt to measure it.
  claim before Tree.let_run(duration) {
    duration <= max((old @config).interval, 20ms)
      and Tree.measure called
      and after Tree.let_run(_) returned _ { Tree.measure called }
  }

  claim every id in @unstoppable { (old @unstoppable).has(id) or was_given_up_on(id) }
  claim lists_just_the_signaled(@history.stops, old @history.stops)
  claim never uses Tree.signal except [Watch.stop]

  proposal = with_second_look(() => @propose_stop(), when: found => found is not none)
  if proposal is some(stop) {
    prove pauser.keeps_count(@pauser, old @pauser)
    @stop(stop)
  } else {
    prove pauser.keeps_count(@pauser, old @pauser)
    _ = Tree.let_run(@config.interval)
  }
}

// Takes a sample, and returns the stop that it calls for.
fn Watch.propose_stop(edit self) -> Stop? {
  claim @unstoppable == old @unstoppable

  sample = try @measure()
  verdict = try policy.choose_victim(sample, @config.limits, @unstoppable)
  Stop { verdict, total_kib: sample.total_kib() }
}

fn Watch.is_waiting_for_helpers(edit self) -> Bool {
  if not @config.waits_for_helpers or Tree.was_asked_to_end() or @history.was_main_stopped() {
    return false
  }

  // The end of the wait stops every helper, so like any stop it takes a second look.
  with_second_look(() => @has_helpers_to_wait_for(), when: has_any => not has_any)
}

// Kept helpers that pass the ceiling by themselves end the wait, as they'd have ended the main
// process.
fn Watch.has_helpers_to_wait_for(edit self) -> Bool {
  if not Tree.has_orphans() { return false }
  sample = @measure() else return true
  kept = Sample { members: sample.members.filter(member => member.role is :kept) }
  kept.total_kib() <= @config.limits.hard and not @has_only_the_unstoppable(sample)
}

fn Watch.has_only_the_unstoppable(self, sample: Sample) -> Bool {
  not sample.members.is_empty() and sample.members.all(member => @unstoppable.has(member.id))
}

fn Watch.stop(edit self, stop: Stop) {
  claim before Tree.signal(id, _) { id == stop.verdict.victim.id }
  claim lists_just_the_signaled(@history.stops, old @history.stops)

  // It doesn't just wait for the victim to end.
  claim before Tree.let_run(_) { Tree.signal(stop.verdict.victim.id, :terminate) called }

  // It returns only once the victim has ended and its memory is free, or has been given up on.
  claim has_ended(stop.verdict.victim.id) or was_given_up_on(stop.verdict.victim.id)

  // It gives up only on a process that can't be signaled, or that outlives SIGKILL.
  claim before Watch.give_up_on(_, target, _) {
    Tree.signal(target.id) returned :refused(_) or has_outlived_sigkill(target.id)
  }

  victim = stop.verdict.victim
  if victim.role is :main { @pauser.end() }
  if @send_to_each([victim], :terminate).is_empty() {
    _ = Tree.let_run(stopping_interval)  // Every round has to let exits and signals be noticed.
    return
  }

  @pauser.release_victim(victim.id)
  Tree.announce("stopping {report.describe_stop(stop)}")
  @history.add_stop(stop)
  @kill_after_grace([victim], stop.total_kib)
}

// Stops the helpers that have outlived the main process, since they'd run on with no ceiling.
fn Watch.stop_leftovers(edit self) {
  claim lists_just_the_signaled(@history.stops, old @history.stops)

  @pauser.end()
  @let_leftovers_finish()
  sample = @find_leftovers()
  @pauser.expect_deaths()
  asked = @send_to_each(@leftovers_in(sample), :terminate)
  @record_leftovers(asked, sample)
  @kill_after_grace(asked, sample.total_kib())
  @kill_latecomers()
}

// Kills the leftovers that got no SIGTERM although a sample has shown them, such as one that
// another started as it ended. A process stays in the samples until it ends, so the latest has them
// all. One that refuses the signal is left to `kill_the_rest`.
fn Watch.kill_latecomers(edit self) {
  claim lists_just_the_signaled(@history.stops, old @history.stops)

  var killed = List<Member>()
  for helper in @leftovers_in(@latest) {
    invariant every Tree.signal(id, _) returned answer {
      if answer is :sent { killed.any(target => target.id == id) }
    }

    if Tree.signal(helper.id, :kill) is :sent { killed.push(helper) }
  }

  @record_leftovers(killed, @latest)
}

// The helpers that no stop has dealt with yet.
fn Watch.leftovers_in(self, sample: Sample) -> List<Member> {
  stopped = Set.of(@history.stops.map(stop => stop.verdict.victim.id))
  sample.members.filter(member => {
    member.role is not :main and not stopped.has(member.id) and not @unstoppable.has(member.id)
  })
}

fn Watch.record_leftovers(edit self, helpers: [Member], sample: Sample) {
  claim every stop in old @history.stops { @history.stops.has(stop) }
  claim every helper in helpers { is_listed(helper.id, @history.stops) }
  claim every stop in @history.stops {
    (old @history.stops).has(stop) or helpers.has(stop.verdict.victim)
  }

  total_kib = sample.total_kib()
  for helper in helpers {
    verdict = Verdict { victim: helper, reason: :outlived_main }
    Tree.announce("stopping {report.describe(helper)}: {verdict.reason.explanation}")
    @history.add_stop(Stop { verdict, total_kib })
  }
}

// Some are about to finish, as a `tee` is that's writing the last of the output. They get one grace
// period, as long as they stay under the ceiling.
fn Watch.let_leftovers_finish(edit self) {
  started = Clock.monotonic()
  while Clock.monotonic() - started < @config.grace and Tree.has_orphans() {
    if @measure() is some(sample)
        and (sample.total_kib() > @config.limits.hard or @has_only_the_unstoppable(sample)) {
      return
    }

    _ = Tree.let_run(min(@config.interval, stopping_interval))
  }
}

// Kills the helpers that samples have missed, and any that the leftovers started as they ended,
// which would do the same if they had the time.
fn kill_the_rest(unstoppable: [ProcessId]) {
  started = Clock.monotonic()
  var has_killed = false
  while Tree.has_orphans() {
    match Tree.kill_orphans(unstoppable) {
      :gone => {}
      :sent => {
        if not has_killed { Tree.announce("killing the helpers that remain") }
        has_killed = true
      }
      :refused(why) => return Tree.announce("can't stop every helper: {why}")
    }

    if Clock.monotonic() - started >= kill_timeout {
      return Tree.announce("can't stop every helper: some outlived SIGKILL")
    }

    _ = Tree.let_run(1ms)  // Their children become orphans in turn.
  }
}

// Returns a sample that has leftovers, or else an empty one. A sample misses both a process that
// forks and exits during it and the child, so one that has none is checked by another.
fn Watch.find_leftovers(edit self) -> Sample {
  claim is_sampled_since(result, Sample {})
  claim @history.stops == old @history.stops

  with_second_look(() => @look_for_leftovers(), when: found => found is none) else Sample {}
}

// Takes a sample, and returns it if it has leftovers.
fn Watch.look_for_leftovers(edit self) -> Sample? {
  sample = try @measure()
  if @leftovers_in(sample).is_empty() { none } else { sample }
}

// The targets were sent SIGTERM when the tree used `total_kib`.
fn Watch.kill_after_grace(edit self, targets: [Member], total_kib: Int) {
  claim before Tree.signal(id, _) { targets.any(target => target.id == id) }

  claim every target in targets { has_ended(target.id) or was_given_up_on(target.id) }
  claim every Tree.signal(id, _) returned _ { targets.any(target => target.id == id) }
  claim @history.stops == old @history.stops

  // A grace period mustn't be the time in which the machine freezes. So it ends early if the tree
  // grows by another tenth of the ceiling.
  hard = @config.limits.hard
  survivors = @wait_for(targets, @config.grace, max_kib: max(total_kib, hard) + hard / 10)
  @kill(survivors)
}

fn Watch.kill(edit self, targets: [Member]) {
  claim before Tree.signal(id, _) { targets.any(target => target.id == id) }
  claim before Watch.give_up_on(_, target, _) {
    Tree.signal(target.id) returned :refused(_) or has_outlived_sigkill(target.id)
  }

  claim every id in @unstoppable { (old @unstoppable).has(id) or was_given_up_on(id) }
  claim every target in targets { has_ended(target.id) or was_given_up_on(target.id) }
  claim every Tree.signal(id, _) returned _ { targets.any(target => target.id == id) }

  killed = @send_to_each(targets, :kill)
  survivors = @wait_for(killed, kill_timeout)
  for at, stuck in survivors {
    invariant every earlier in survivors[..at] { was_given_up_on(earlier.id) }

    @give_up_on(stuck, "it outlived SIGKILL")
  }

  prove every stuck in survivors { was_given_up_on(stuck.id) }
  prove every target in killed { has_ended(target.id) or was_given_up_on(target.id) }
}

// Keeps sampling until the targets have ended, and returns those that still haven't when time runs
// out or the tree uses more than `max_kib`.
fn Watch.wait_for(
  edit self,
  targets: [Member],
  timeout: Duration,
  max_kib: Int? = none,
) -> List<Member> {
  claim every survivor in result { targets.has(survivor) and is_in_every_sample(survivor.id) }
  claim every target in targets { result.has(target) or has_ended(target.id) }
  claim if max_kib is none { result.is_empty() or has_clock_advanced_by(timeout) }
  claim @unstoppable == old @unstoppable

  started = Clock.monotonic()
  var survivors = copy targets
  while not survivors.is_empty() and Clock.monotonic() - started < timeout {
    invariant every survivor in survivors { targets.has(survivor) }
    invariant every survivor in survivors { is_in_every_sample(survivor.id) }
    invariant pauser.keeps_count(@pauser, old @pauser)

    _ = Tree.let_run(min(@config.interval, stopping_interval))
    sample = @measure() else continue
    running = Set.of(sample.members.map(member => member.id))
    survivors.retain(survivor => running.has(survivor.id))
    if max_kib is some(limit) and sample.total_kib() > limit { break }
  }

  survivors
}

// Returns the targets that the signal reached.
fn Watch.send_to_each(edit self, targets: [Member], force: Force) -> List<Member> {
  claim before Tree.signal(id, _) { targets.any(target => target.id == id) }
  claim every Tree.signal(id, _) returned _ { targets.any(target => target.id == id) }
  claim every Tree.signal(id, _) returned answer {
    if answer is :sent { result.any(target => target.id == id) }
  }

  claim every target in result {
    targets.has(target) and Tree.signal(target.id, force) returned :sent
  }

  claim every id in @unstoppable { (old @unstoppable).has(id) or was_given_up_on(id) }
  claim every target in targets {
    result.has(target) or has_ended(target.id) or was_given_up_on(target.id)
  }

  var reached = List<Member>()
  for target in targets {
    match Tree.signal(target.id, force) {
      :sent => reached.push(target)
      :gone => {}
      :refused(why) => @give_up_on(target, why)
    }
  }

  reached
}

fn Watch.give_up_on(edit self, target: Member, why: Str) {
  Tree.announce("can't stop {report.describe(target)}: {why}")
  @unstoppable.push(target.id)
}

// A sample that fails doesn't end the run, since the command would be killed along with it.
fn Watch.measure(edit self) -> Sample? {
  // The script is asked for once with a warning, and never without one. It gets the sample's total.
  claim Tree.request_script.calls.size == Watch.warn.calls.size
  claim Watch.warn.calls.size
    == if result is some(sample)
        and (old @alarm).is_armed
        and total_of(sample) > (old @alarm).soft {
          1
        } else {
          0
        }

  claim before Tree.request_script(total_kib) {
    last Tree.measure returned :measured(sample) and total_kib == total_of(sample)
  }

  if Tree.was_asked_to_end() { @pauser.end() }
  problem = match Tree.measure() {
    :measured(sample) => {
      @history.add_sample(sample, Clock.monotonic() - @started)
      @latest = sample
      if @alarm.observe(sample.total_kib()) { @warn(sample) }
      @pauser.observe(sample)
      return sample
    }
    :failed(cause) => cause
    :timed_out | :canceled | :malformed => "it was interrupted"
  }

  if @history.failed_sample_count == 0 { Tree.announce("can't take a sample: {problem}") }
  @history.add_failed_sample()
  @pauser.resume_all()
  none
}

// Processes are read one at a time, so a sample can add up sizes that were never held together, or
// miss a process. So `when` an answer would lead to a step that can't be taken back, this looks
// again at once, and goes by the second answer.
inline fn with_second_look<T>(look: fn() -> T, when: fn(T) -> Bool) -> T {
  first = look()
  if when(first) { look() } else { first }
}

fn Watch.warn(self, sample: Sample) {
  signal = @config.warning_signal
  var warned = 0
  for member in sample.members {
    if Tree.warn(member.id, signal) is :sent { warned += 1 }
  }

  everyone = sample.members.size.with_noun("process", "processes")
  Tree.announce(
    "{report.size(sample.total_kib())} is over the soft ceiling of {report.size(@config.soft)}: "
      + "sent SIG{signal.name.upper_ascii()} to {warned} of {everyone}"
  )

  Tree.request_script(sample.total_kib())
}

spec fn was_sampled(id: ProcessId) -> Bool {
  any Tree.measure() returned :measured(sample) { sample.members.any(member => member.id == id) }
}

spec fn is_expendable_now(id: ProcessId) -> Bool {
  last Tree.measure returned :measured(sample) and line.shows_expendable(sample, id)
}

spec fn is_listed(id: ProcessId, stops: [Stop]) -> Bool {
  any stop in stops { stop.verdict.victim.id == id }
}

// Besides the `earlier` ones, the stops name just the processes that a signal has reached since.
spec fn lists_just_the_signaled(stops: [Stop], earlier: [Stop]) -> Bool {
  (every stop in earlier { stops.has(stop) })
    and (every stop in stops {
      earlier.has(stop) or Tree.signal(stop.verdict.victim.id) returned :sent
    })
    and every Tree.signal(id, _) returned answer {
      if answer is :sent { is_listed(id, stops) }
    }
}

spec fn is_sampled_since(sample: Sample, earlier: Sample) -> Bool {
  sample == earlier or Tree.measure returned :measured(sample)
}

spec fn has_ended(id: ProcessId) -> Bool {
  Tree.signal(id) returned :gone or not is_in_every_sample(id)
}

spec fn was_given_up_on(id: ProcessId) -> Bool {
  any Watch.give_up_on(_, target, _) returned _ { target.id == id }
}

// The process was sent SIGKILL. Since then 10 s have passed, and it has been in every sample.
spec fn has_outlived_sigkill(id: ProcessId) -> Bool {
  Tree.signal(id, :kill) returned :sent
    and after Tree.signal(_, force) returned :sent {
      force is :terminate or (has_clock_advanced_by(10s) and is_in_every_sample(id))
    }
}

spec fn has_clock_advanced_by(duration: Duration) -> Bool {
  any Clock.monotonic() returned early {
    any Clock.monotonic() returned late { late - early >= duration }
  }
}

spec fn is_in_every_sample(id: ProcessId) -> Bool {
  every Tree.measure() returned answer {
    if answer is :measured(sample) { sample.members.any(member => member.id == id) }
  }
}

// `peak` is the largest of `earlier` and the samples that have been taken since.
spec fn is_peak_so_far(peak: Sample, earlier: Sample) -> Bool {
  (peak == earlier or Tree.measure returned :measured(peak))
    and total_of(earlier) <= total_of(peak)
    and every Tree.measure() returned answer {
      if answer is :measured(sample) { total_of(sample) <= total_of(peak) }
    }
}

spec fn total_of(sample: Sample) -> Int { sample.members.sum(member => member.kib) }
