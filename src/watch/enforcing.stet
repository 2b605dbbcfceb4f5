// Holds the tree to its limits, one stop at a time.
part of watch

// Returns once the main process has ended, and any wait for its helpers is over.
fn Watch.enforce(edit self) {
  proved require @unstoppable.is_empty()

  // The tree is checked again and again for as long as the main process runs, and always against
  // the same limits.
  claim Tree.has_main_ended returned true
  claim before Tree.has_main_ended() {
    after Tree.has_main_ended() returned false { Watch.check called }
  }

  claim before Watch.check(watch) { watch.config == old @config }

  // Each stop has a sample that was taken after every earlier stop was over.
  claim before Watch.stop(_, _) {
    after Watch.stop(_, _) returned _ { Tree.measure returned :measured(_) }
  }

  // A process is passed over as unstoppable only once a stop has given up on it.
  claim before Watch.stop(watch, _) {
    every id in watch.unstoppable { was_given_up_on(id) }
  }

  claim never uses Watch.give_up_on except [Watch.stop]

  // Every signal and every sleep is in `check`, and each process that's signaled is listed.
  claim lists_just_the_signaled(@history.stops, old @history.stops)
  claim never uses Tree.signal except [Watch.check]
  claim never uses Tree.let_run except [Watch.check]

  while not Tree.has_main_ended() or @is_waiting_for_helpers() {
    invariant every id in @unstoppable { was_given_up_on(id) }
    invariant is_sampled_since(@latest, old @latest)
    invariant pauser.keeps_count(@pauser, old @pauser)

    @check()
  }
}

// Stops one process if the tree is over a limit, and otherwise lets it run for an interval.
fn Watch.check(edit self) {
  // Every stop is called for by the latest sample.
  claim before Watch.stop(watch, stop) {
    last Tree.measure returned :measured(sample)
      and policy.is_justified(stop.verdict, sample, (old @config).limits, watch.unstoppable)
  }

  // No helper is stopped in place of a main process that is over its own limit.
  claim before Watch.stop(watch, stop) {
    last Tree.measure returned :measured(sample)
      and policy.has_runaway_main(sample, (old @config).limits, watch.unstoppable)
        == (stop.verdict.reason is :over_own_limit)
  }

  // It takes two samples in a row that call for a stop, and they count toward only one.
  claim before Watch.stop(watch, _) {
    Tree.measure.calls.size == 2
      and every Tree.measure() returned answer {
        answer is :measured(sample)
          and policy.calls_for_a_stop(sample, (old @config).limits, watch.unstoppable)
      }
  }

  claim Watch.stop.calls.size <= 1

  // Only a sample that fails, or that calls for no stop, lets the tree off.
  claim Watch.stop called
    or any Tree.measure() returned answer {
      not (answer is :measured(sample)
        and policy.calls_for_a_stop(sample, (old @config).limits, old @unstoppable))
    }

  // The tree is never left to run for longer than an interval without an attempt to measure it.
  claim before Tree.let_run(duration) {
    duration <= max((old @config).interval, 20ms)
      and Tree.measure called
      and after Tree.let_run(_) returned _ { Tree.measure called }
  }

  // Only a stop sends a signal, and only to a process that a sample has shown, which it lists.
  claim never uses Tree.signal except [Watch.stop]
  claim before Tree.signal(id, _) { was_sampled(id) }
  claim lists_just_the_signaled(@history.stops, old @history.stops)

  claim adds_only_the_given_up(@unstoppable, old @unstoppable)

  proposal = with_second_look(() => @propose_stop(), when: found => found is not none)
  if proposal is some(stop) {
    prove pauser.keeps_count(@pauser, old @pauser)
    @stop(stop)
  } else {
    prove pauser.keeps_count(@pauser, old @pauser)
    _ = Tree.let_run(@config.interval)
  }
}

// Takes a sample, and returns the stop that it calls for.
fn Watch.propose_stop(edit self) -> Stop? {
  claim if result is some(stop) { was_sampled(stop.verdict.victim.id) }
  claim @unstoppable == old @unstoppable

  sample = try @measure()
  verdict = try policy.choose_victim(sample, @config.limits, @unstoppable)
  Stop { verdict, total_kib: sample.total_kib() }
}

fn Watch.stop(edit self, stop: Stop) {
  // Only the victim is signaled, and it's listed just if a signal reached it.
  claim before Tree.signal(id, _) { id == stop.verdict.victim.id }
  claim lists_just_the_signaled(@history.stops, old @history.stops)

  // It doesn't just wait for the victim to end, and it keeps sampling while it does.
  claim before Tree.let_run(_) { Tree.signal(stop.verdict.victim.id, :terminate) called }
  claim before Tree.let_run(duration) {
    duration <= 20ms and after Tree.let_run(_) returned _ { Tree.measure called }
  }

  // It returns only once the victim has ended and its memory is free, or has been given up on.
  claim has_ended(stop.verdict.victim.id) or was_given_up_on(stop.verdict.victim.id)

  // It gives up only on a process that can't be signaled, or that outlives SIGKILL.
  claim adds_only_the_given_up(@unstoppable, old @unstoppable)
  claim before Watch.give_up_on(_, target, _) {
    Tree.signal(target.id) returned :refused(_) or has_outlived_sigkill(target.id)
  }

  victim = stop.verdict.victim
  if victim.role is :main { @pauser.end() }
  if @send_to_each([victim], :terminate).is_empty() {
    _ = Tree.let_run(stopping_interval)  // Every round has to let exits and signals be noticed.
    return
  }

  @pauser.release_victim(victim.id)
  Tree.announce("stopping {report.describe_stop(stop)}")
  @history.add_stop(stop)
  @kill_after_grace([victim], stop.total_kib)
}
