// Ends the helpers that are left when enforcing is over.
part of watch

// Stops the helpers that have outlived the main process, since they'd run on with no ceiling.
fn Watch.stop_leftovers(edit self) {
  claim lists_just_the_signaled(@history.stops, old @history.stops)

  @pauser.end()
  @let_leftovers_finish()
  sample = @find_leftovers()
  @pauser.waive_death_notices()
  asked = @send_to_each(@leftovers_in(sample), :terminate)
  @record_leftovers(asked, sample)
  @kill_after_grace(asked, sample.total_kib())
  @kill_latecomers()
}

// Some are about to finish, as a `tee` is that's writing the last of the output. They get one grace
// period, as long as they stay under the ceiling.
fn Watch.let_leftovers_finish(edit self) {
  started = Clock.monotonic()
  while Clock.monotonic() - started < @config.grace and Tree.has_orphans() {
    if @measure() is some(sample)
        and (sample.total_kib() > @config.limits.hard or @has_only_the_unstoppable(sample)) {
      return
    }

    _ = Tree.let_run(min(@config.interval, stopping_interval))
  }
}

// Returns a sample that has leftovers, or else an empty one. A sample misses both a process that
// forks and exits during it and the child, so one that has none is checked by another.
fn Watch.find_leftovers(edit self) -> Sample {
  claim is_sampled_since(result, Sample {})
  claim @history.stops == old @history.stops

  with_second_look(() => @look_for_leftovers(), when: found => found is none) else Sample {}
}

// Takes a sample, and returns it if it has leftovers.
fn Watch.look_for_leftovers(edit self) -> Sample? {
  sample = try @measure()
  if @leftovers_in(sample).is_empty() { none } else { sample }
}

// The helpers that no stop has dealt with yet.
fn Watch.leftovers_in(self, sample: Sample) -> List<Member> {
  stopped = Set.of(@history.stops.map(stop => stop.verdict.victim.id))
  sample.members.filter(member => {
    member.role is not :main and not stopped.has(member.id) and not @unstoppable.has(member.id)
  })
}

fn Watch.record_leftovers(edit self, helpers: [Member], sample: Sample) {
  // The stops gain these helpers, and nothing else changes in them.
  claim every stop in old @history.stops { @history.stops.has(stop) }
  claim every helper in helpers { is_listed(helper.id, @history.stops) }
  claim every stop in @history.stops {
    (old @history.stops).has(stop) or helpers.has(stop.verdict.victim)
  }

  total_kib = sample.total_kib()
  for helper in helpers {
    verdict = Verdict { victim: helper, reason: :outlived_main }
    Tree.announce("stopping {report.describe(helper)}: {verdict.reason.explanation}")
    @history.add_stop(Stop { verdict, total_kib })
  }
}

// Kills the leftovers that got no SIGTERM although a sample has shown them, such as one that
// another started as it ended. A process stays in the samples until it ends, so the latest has them
// all. One that refuses the signal is left to `kill_the_rest`.
fn Watch.kill_latecomers(edit self) {
  claim lists_just_the_signaled(@history.stops, old @history.stops)

  var killed = List<Member>()
  for helper in @leftovers_in(@latest) {
    invariant every Tree.signal(id, _) returned answer {
      if answer is :sent { killed.any(target => target.id == id) }
    }

    if Tree.signal(helper.id, :kill) is :sent { killed.push(helper) }
  }

  @record_leftovers(killed, @latest)
}

// Kills the helpers that samples have missed, and any that the leftovers started as they ended,
// which would do the same if they had the time.
fn kill_the_rest(unstoppable: [ProcessId]) {
  // It returns only when the system says that no helper is left, or SIGKILL has failed.
  claim last Tree.has_orphans returned false
    or last Tree.kill_orphans returned :refused(_)
    or (Tree.kill_orphans called and has_clock_advanced_by(10s))

  started = Clock.monotonic()
  var has_killed = false
  while Tree.has_orphans() {
    match Tree.kill_orphans(unstoppable) {
      :gone => {}
      :sent => {
        if not has_killed { Tree.announce("killing the helpers that remain") }
        has_killed = true
      }
      :refused(why) => return Tree.announce("can't stop every helper: {why}")
    }

    if Clock.monotonic() - started >= kill_timeout {
      return Tree.announce("can't stop every helper: some outlived SIGKILL")
    }

    _ = Tree.let_run(1ms)  // Their children become orphans in turn.
  }
}
