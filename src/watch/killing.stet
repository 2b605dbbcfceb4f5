// Sees processes through from SIGTERM to their end, whether they're victims or leftovers.
part of watch

// The longest time between samples while a process is being stopped.
const stopping_interval = 20ms

// A process that outlives SIGKILL by this long is taken to be stuck in the kernel.
const kill_timeout = 10s

// The targets were sent SIGTERM when the tree used `total_kib`.
fn Watch.kill_after_grace(edit self, targets: [Member], total_kib: Int) {
  // Only the targets are signaled, and the caller has listed their stops.
  claim before Tree.signal(id, _) { targets.any(target => target.id == id) }
  claim has_signaled_only(targets)
  claim @history.stops == old @history.stops

  // It returns only once each of them has ended, or has been given up on.
  claim every target in targets { has_ended(target.id) or was_given_up_on(target.id) }
  claim adds_only_the_given_up(@unstoppable, old @unstoppable)

  // A grace period mustn't be the time in which the machine freezes. So it ends early if the tree
  // grows by another tenth of the ceiling.
  hard = @config.limits.hard
  survivors = @wait_for(targets, @config.grace, max_kib: max(total_kib, hard) + hard / 10)
  @kill(survivors)
}

fn Watch.kill(edit self, targets: [Member]) {
  // Only the targets are signaled, and each of them ends or is given up on.
  claim before Tree.signal(id, _) { targets.any(target => target.id == id) }
  claim has_signaled_only(targets)
  claim every target in targets { has_ended(target.id) or was_given_up_on(target.id) }

  // It gives up only on a process that can't be signaled, or that outlives SIGKILL.
  claim adds_only_the_given_up(@unstoppable, old @unstoppable)
  claim before Watch.give_up_on(_, target, _) {
    Tree.signal(target.id) returned :refused(_) or has_outlived_sigkill(target.id)
  }

  killed = @send_to_each(targets, :kill)
  survivors = @wait_for(killed, kill_timeout)
  for at, stuck in survivors {
    invariant every earlier in survivors[..at] { was_given_up_on(earlier.id) }

    @give_up_on(stuck, "it outlived SIGKILL")
  }

  prove every stuck in survivors { was_given_up_on(stuck.id) }
  prove every target in killed { has_ended(target.id) or was_given_up_on(target.id) }
}

// Keeps sampling until the targets have ended, and returns those that still haven't when time runs
// out or the tree uses more than `max_kib`.
fn Watch.wait_for(
  edit self,
  targets: [Member],
  timeout: Duration,
  max_kib: Int? = none,
) -> List<Member> {
  // A target is returned if every sample showed it, and otherwise it has ended.
  claim every survivor in result { targets.has(survivor) and is_in_every_sample(survivor.id) }
  claim every target in targets { result.has(target) or has_ended(target.id) }

  // Only `max_kib` cuts the wait short, and waiting gives up on nobody.
  claim if max_kib is none { result.is_empty() or has_clock_advanced_by(timeout) }
  claim @unstoppable == old @unstoppable

  started = Clock.monotonic()
  var survivors = copy targets
  while not survivors.is_empty() and Clock.monotonic() - started < timeout {
    invariant every survivor in survivors { targets.has(survivor) }
    invariant every survivor in survivors { is_in_every_sample(survivor.id) }
    invariant pauser.keeps_count(@pauser, old @pauser)

    _ = Tree.let_run(min(@config.interval, stopping_interval))
    sample = @measure() else continue
    running = Set.of(sample.members.map(member => member.id))
    survivors.retain(survivor => running.has(survivor.id))
    if max_kib is some(limit) and sample.total_kib() > limit { break }
  }

  survivors
}

// Returns the targets that the signal reached.
fn Watch.send_to_each(edit self, targets: [Member], force: Force) -> List<Member> {
  // Only the targets are signaled.
  claim before Tree.signal(id, _) { targets.any(target => target.id == id) }
  claim has_signaled_only(targets)

  // The result has all those that the signal reached, and no others.
  claim every Tree.signal(id, _) returned answer {
    if answer is :sent { result.any(target => target.id == id) }
  }

  claim every target in result {
    targets.has(target) and Tree.signal(target.id, force) returned :sent
  }

  // Each of the rest has ended, or is given up on.
  claim adds_only_the_given_up(@unstoppable, old @unstoppable)
  claim every target in targets {
    result.has(target) or has_ended(target.id) or was_given_up_on(target.id)
  }

  var reached = List<Member>()
  for target in targets {
    match Tree.signal(target.id, force) {
      :sent => reached.push(target)
      :gone => {}
      :refused(why) => @give_up_on(target, why)
    }
  }

  reached
}

fn Watch.give_up_on(edit self, target: Member, why: Str) {
  Tree.announce("can't stop {report.describe(target)}: {why}")
  @unstoppable.push(target.id)
}
