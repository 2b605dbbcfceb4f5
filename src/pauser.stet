// Keeps just the helpers that are in line paused. One that dies there gets a *death notice*, which
// is the message that it "died while paused".
import ./anchor
import ./history { Pause }
import ./line { Line, Pausing }
import ./report
import ./sample { Member, ProcessId, Sample }
import ./tree { Tree }

pub type Pauser {
  pub readonly pausing: Pausing?,  // none if the user didn't ask for it, or once it has ended
  line: Line,
  // Has those that are still owed a SIGCONT.
  pub readonly paused_since: Map<ProcessId, MonotonicTime> = Map(),
  unresumable: Set<ProcessId> = Set(),
  // These have had theirs, or this program is stopping them.
  needs_no_death_notice: Set<ProcessId> = Set(),
  pauses: Map<ProcessId, Pause> = Map(),
}

pub fn Pauser.new(pausing: Pausing?) -> Pauser { Pauser { pausing, line: Line() } }

// Has each helper that was paused, in the order in which they first joined the line.
pub fn Pauser.record(self) -> List<Pause> { @pauses.values() }

pub fn Pauser.observe(edit self, sample: Sample) {
  claim before Tree.suspend(id) {
    old @pausing is not none and line.shows_expendable(sample, id)
  }

  claim before Tree.resume(id) { (old @paused_since).has(id) }
  claim keeps_count(self, old self)

  pausing = @pausing else return @resume_all()
  @line.observe(sample, pausing, Clock.monotonic())
  @resume_those_out_of_line()

  // One that's in line and running has just joined, or was resumed by something else.
  running =
    Map.of(sample.members.filter(member => not member.is_suspended), member => (member.id, member))
  for place in copy @line.places {
    invariant keeps_count(self, old self)

    if running.get(place.id) is some(helper) { @pause(helper) }
  }
}

// A victim has to run to clean up.
pub fn Pauser.release_victim(edit self, id: ProcessId) {
  @line.excuse_victim(id)
  @needs_no_death_notice.add(id)
  @resume_those_out_of_line()
}

// Call this before the leftovers are stopped. A helper that still couldn't be resumed is one of
// them, so its death will be this program's doing.
pub fn Pauser.waive_death_notices(edit self) { @needs_no_death_notice.extend(@paused_since.keys()) }

pub fn Pauser.resume_all(edit self) {
  // Each paused helper is tried, no other process is, and none is taken on.
  claim every id, _ in old @paused_since { Tree.resume(id) called }
  claim before Tree.resume(id) { (old @paused_since).has(id) }
  claim every id, _ in @paused_since { (old @paused_since).has(id) }
  claim @pausing == old @pausing

  @line.clear()
  @resume_those_out_of_line()
}

// Resumes them all, and pauses none again.
pub fn Pauser.end(edit self) {
  @pausing = none
  @resume_all()
}

fn Pauser.pause(edit self, helper: Member) {
  claim if helper.could_be_hung_up { Tree.suspend never called }

  if helper.could_be_hung_up { return @leave_running(helper, anchor.hangup_risk) }
  match Tree.suspend(helper.id) {
    :sent => if not @paused_since.has(helper.id) { @add_pause(helper) }
    :gone => {}
    :refused(why) => @leave_running(helper, why)
  }
}

fn Pauser.leave_running(edit self, helper: Member, why: Str) {
  Tree.announce("can't pause {report.describe(helper)}: {why}")
  @line.excuse_unpausable(helper.id)
}

fn Pauser.add_pause(edit self, helper: Member) {
  if @pauses.is_empty() {
    Tree.announce(
      "pausing helpers while the tree is over --pause-at, beginning with {report.describe(helper)}"
    )
  }

  @paused_since[helper.id] = Clock.monotonic()
  @pauses.get_or_insert(helper.id, Pause { helper }).times += 1
}

// That includes any that a sample no longer shows, in case it was only missed. One that can't be
// resumed stays owed, and so is tried again.
fn Pauser.resume_those_out_of_line(edit self) {
  claim before Tree.resume(id) { (old @paused_since).has(id) }
  claim every id, _ in old @paused_since {
    Tree.resume(id) called or @line.places.any(place => place.id == id)
  }

  claim every id, _ in old @paused_since { @paused_since.has(id) or Tree.resume(id) called }
  claim every id, _ in @paused_since { (old @paused_since).has(id) }
  claim @pausing == old @pausing and @line.places == old @line.places

  in_line = Set.of(@line.places.map(place => place.id))
  for id in @paused_since.keys() {
    if not in_line.has(id) { @resume(id) }
  }
}

fn Pauser.resume(edit self, id: ProcessId) {
  now = Clock.monotonic()
  edit pause = @pauses[id]
  pause.duration += now - replace(edit @paused_since[id], now)

  // A death shows only now. SIGCONT still reaches a helper that's dying, so that's checked first.
  was_dying = Tree.check_if_dying(id) is :dying
  answer = Tree.resume(id)
  if was_dying or answer is :gone { @give_death_notice(id) }
  match answer {
    :sent | :gone => @paused_since.swap_remove(id)
    :refused(why) => if @unresumable.add(id) {
      Tree.announce("can't resume {report.describe(@pauses[id].helper)}: {why}")
    }
  }
}

fn Pauser.give_death_notice(edit self, id: ProcessId) {
  if @needs_no_death_notice.add(id) {
    Tree.announce("{report.describe(@pauses[id].helper)} died while paused")
  }
}

// Since it was `earlier`, the pauser has forgotten no helper without resuming it, and has taken on
// none that it didn't pause. Nor has it begun pausing.
pub spec fn keeps_count(pauser: Pauser, earlier: Pauser) -> Bool {
  (every id, _ in earlier.paused_since { pauser.paused_since.has(id) or Tree.resume(id) called })
    and (after Tree.suspend(id) returned :sent {
      pauser.paused_since.has(id) or Tree.resume(id) called
    })
    and (every id, _ in pauser.paused_since { was_paused(id, earlier) })
    and (pauser.pausing is none or earlier.pausing is not none)
}

// It was already paused `earlier`, or has been since.
pub spec fn was_paused(id: ProcessId, earlier: Pauser) -> Bool {
  earlier.paused_since.has(id) or Tree.suspend(id) returned :sent
}
