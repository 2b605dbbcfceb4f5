// A tree of scripted processes that runs in simulated time.
import tasks
import ./helpers { id_of, process }
import ./sample { Kib, Member, ProcessId, Role, Sample }
import ./tree { Force, Tree }
import ./warning { WarningSignal }

// How long a process takes to end after each signal. A `privileged` one can't be signaled.
pub table Temper | after_term: Duration | after_kill: Duration {
  obedient       | 0s                   | 0s
  slow           | 1s                   | 0s
  deaf           | 1h                   | 100ms
  lingering      | 1h                   | 9.9s
  stuck          | 1h                   | 1h
  privileged     | 1h                   | 1h
}

pub data Actor {
  pid: Int,
  role: Role = :expendable(0),
  sizes: List<Kib>,  // for each second of the run, and the last one from then on
  birth: Duration = 0s,
  lifetime: Duration = 1h,  // from the start of the run
  temper: Temper = :obedient,
  is_elusive: Bool = false,  // No sample shows it.
  is_suspended: Bool = false,
  killed_at: Duration = forever,  // Something else ends it then, even if it's suspended.
  time_suspended: Duration = 0s,  // Its sizes and the end of its life come later by this much.
}

pub data FakeTree {
  actors: List<Actor>,
  shared_kib: Kib = 0,  // divided among the processes that are running
  asked_to_end_at: Duration = forever,
  samples_fail_from: Duration = forever,
  started: MonotonicTime? = none,  // at the first `let_run`
  elapsed: Duration = 0s,
  signals: List<(Int, Force)> = [],
  signal_times: List<Duration> = [],
  suspensions: List<(Int, Duration)> = [],  // each pid, and the time
  resumptions: List<(Int, Duration)> = [],
  died_suspended: List<Int> = [],
  warned: List<Int> = [],
  script_totals: List<Int> = [],
  announcements: List<Text> = [],
}

pub fn FakeTree.living(self) -> List<Actor> {
  @actors.filter(actor => actor.birth <= @elapsed < actor.lifetime)
}

pub fn FakeTree.sample(self) -> Sample {
  living = @living()
  members = living.filter(actor => not actor.is_elusive).map(actor => {
    second = (@elapsed - actor.time_suspended).seconds()
    kib = actor.sizes[min(second, actor.sizes.size - 1)] + @shared_kib / living.size
    Member { ..process(actor.pid, actor.role, kib), is_suspended: actor.is_suspended }
  })

  Sample { members }
}

pub fn FakeTree.suspended(self) -> List<Int> {
  @living().filter(actor => actor.is_suspended).map(actor => actor.pid)
}

fn FakeTree.actor(self, id: ProcessId) -> edit Actor {
  @actors.first_where(actor => actor.pid == id.pid) else panic("it isn't in the tree")
}

pub FakeTree is Tree {
  fn measure(self) -> Tree.measure {
    if @elapsed >= @samples_fail_from {
      :failed("too many open files")
    } else {
      :measured(@sample())
    }
  }

  fn let_run(edit self, duration: Duration) -> Tree.let_run {
    started = @started else Clock.monotonic()
    @started = started
    _ = tasks.sleep(
      if @was_asked_to_end() { duration } else { min(duration, @asked_to_end_at - @elapsed) }
    )
    now = Clock.monotonic() - started
    for edit actor in @actors {
      if actor.is_suspended and @elapsed < actor.lifetime {
        actor.time_suspended += now - @elapsed
        actor.lifetime += now - @elapsed
      }

      if actor.killed_at <= now and max(actor.birth, @elapsed) < actor.lifetime {
        actor.lifetime = min(actor.lifetime, now)
        if actor.is_suspended { @died_suspended.push(actor.pid) }
      }
    }

    @elapsed = now
    :done
  }

  fn has_main_ended(self) -> Bool { not @sample().members.any(member => member.role is :main) }

  fn was_asked_to_end(self) -> Bool { @elapsed >= @asked_to_end_at }

  fn signal(edit self, id: ProcessId, force: Force) -> Tree.signal {
    now = @elapsed
    edit actor = @actor(id)
    if now >= actor.lifetime { return :gone }
    if actor.temper is :privileged { return :refused("permission denied") }
    delay = if force is :kill { actor.temper.after_kill } else { actor.temper.after_term }
    actor.lifetime = min(actor.lifetime, now + delay)
    actor.is_suspended = false
    @signals.push((id.pid, force))
    @signal_times.push(@elapsed)
    :sent
  }

  fn suspend(edit self, id: ProcessId) -> Tree.suspend {
    if @elapsed >= @actor(id).lifetime { return :gone }
    if @actor(id).temper is :privileged { return :refused("permission denied") }
    @actor(id).is_suspended = true
    @suspensions.push((id.pid, @elapsed))
    :sent
  }

  fn resume(edit self, id: ProcessId) -> Tree.resume {
    if @elapsed >= @actor(id).lifetime { return :gone }
    @actor(id).is_suspended = false
    @resumptions.push((id.pid, @elapsed))
    :sent
  }

  fn check_if_dying(self, _id: ProcessId) -> Tree.check_if_dying { :not_dying }

  fn has_orphans(self) -> Bool { @living().any(actor => actor.role is not :main) }

  fn kill_orphans(edit self, unstoppable: [ProcessId]) -> Tree.kill_orphans {
    ids = @living().map(actor => id_of(actor.pid))
    answers = ids.filter(id => not unstoppable.has(id)).map(id => @signal(id, :kill))
    if answers.has(:sent) { :sent } else if ids.is_empty() { :gone } else { :refused("denied") }
  }

  fn warn(edit self, id: ProcessId, _signal: WarningSignal) -> Tree.warn {
    @warned.push(id.pid)
    :sent
  }

  fn request_script(edit self, total_kib: Int) { @script_totals.push(total_kib) }

  fn announce(edit self, message: Str) { @announcements.push(message) }
}
