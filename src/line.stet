// Decides which helpers wait in line, and which have a turn. It sends no signals.
import ./sample { Kib, Member, ProcessId, Sample }

// Pausing a helper with no more than this would hold back too little.
const small_kib = 16 * 1024

// Helpers are paused while the tree uses more than `above`, and one is resumed at least every
// `turn`.
pub data Pausing { above: Kib, turn: Duration }

pub data Place { id: ProcessId, since: MonotonicTime }

// `family` has the holder and all that it has started. It's remembered, so that a process keeps its
// cover when it loses its parent.
data Turn { holder: ProcessId, family: List<ProcessId> }

pub type Line {
  pub readonly places: List<Place> = [],
  turns: List<Turn> = [],
  last_advance: MonotonicTime? = none,
  victims: Set<ProcessId> = Set(),
  unpausable: Set<ProcessId> = Set(),
}

pub fn Line.new() -> Line { Line {} }

pub fn Line.observe(edit self, sample: Sample, pausing: Pausing, now: MonotonicTime) {
  claim every place in @places { shows_expendable(sample, place.id) }

  // Only a large, childless and running helper joins, and only while the tree is over the limit.
  claim every place in @places {
    (old @places).has(place)
      or (sample.total_kib() > pausing.above and shows_pausable(sample, place.id))
  }

  // One that has ended leaves, and so does one that called exec and is now kept.
  expendable = sample.members.filter(member => member.role is :expendable(_))
  expendable_ids = Set.of(expendable.map(member => member.id))
  @places.retain(place => expendable_ids.has(place.id))
  if sample.total_kib() <= pausing.above {
    @turns.clear()
    _ = @advance(now)
    return
  }

  kin = Kin.of(sample)
  pausable = @pausable_among(expendable, kin)
  @hand_out_turns(kin, pausable.first()?.id, pausing.turn, now)
  covered = @cover(kin)

  // A helper can fork just as it's paused, so its turn may cover one that has joined the line
  // since.
  @places.retain(place => not covered.has(place.id))
  prove every helper in pausable {
    shows_expendable(sample, helper.id) and shows_pausable(sample, helper.id)
  }

  for helper in pausable {
    invariant every place in @places { shows_expendable(sample, place.id) }
    invariant every place in @places {
      (old @places).has(place) or shows_pausable(sample, place.id)
    }

    if not covered.has(helper.id) and not @unpausable.has(helper.id) {
      @places.push(Place { id: helper.id, since: now })
    }
  }
}

// Lets everyone go.
pub fn Line.clear(edit self) { @places.clear() }

// Lets a helper that's being stopped go, for good.
pub fn Line.excuse_victim(edit self, id: ProcessId) {
  @places.retain(place => place.id != id)
  @victims.add(id)
}

// Lets a helper that can't be paused go, for good. As it runs anyway, it may still get a turn.
pub fn Line.excuse_unpausable(edit self, id: ProcessId) {
  @places.retain(place => place.id != id)
  @unpausable.add(id)
}

// Returns the largest first, and the oldest in a tie. One that's in line stays there, even if
// something else has resumed it.
fn Line.pausable_among(self, expendable: [Member], kin: Kin) -> List<Member> {
  claim every helper in result {
    expendable.has(helper)
      and helper.kib > 16_384
      and not helper.is_suspended
      and not kin.children.has(helper.id.pid)
  }

  in_line = Set.of(@places.map(place => place.id))
  pausable = expendable.filter(helper => {
    helper.kib > small_kib
      and not kin.children.has(helper.id.pid)
      and not helper.is_suspended
      and not in_line.has(helper.id)
      and not @victims.has(helper.id)
  })

  pausable.sorted_by(helper => (-helper.kib, helper.id.start_time, helper.id.pid))
}

fn Line.hand_out_turns(
  edit self,
  kin: Kin,
  largest: ProcessId?,
  turn: Duration,
  now: MonotonicTime,
) {
  claim every place in @places { (old @places).has(place) }

  ended_count = @turns.count(each => not kin.everyone.has(each.holder))
  @turns.retain(each => kin.everyone.has(each.holder))
  for _ in 0..ended_count { @give_turn(@advance(now)) }

  // Those that run may be waiting for one that's paused.
  if @has_stood_still_for(turn, now) { @give_turn(@advance(now)) }
  if @turns.is_empty() { @give_turn(largest else @advance(now)) }
}

fn Line.has_stood_still_for(self, turn: Duration, now: MonotonicTime) -> Bool {
  first = @places.first() else return false
  now - max(first.since, @last_advance else first.since) >= turn
}

// Lets the first in line go, and returns it.
fn Line.advance(edit self, now: MonotonicTime) -> ProcessId? {
  if @places.is_empty() { return none }
  @last_advance = now
  @places.remove(0).id
}

fn Line.give_turn(edit self, helper: ProcessId?) {
  if helper is some(holder) { @turns.push(Turn { holder, family: [holder] }) }
}

// Brings each turn's family up to date, and returns them all.
fn Line.cover(edit self, kin: Kin) -> Set<ProcessId> {
  claim @places == old @places

  var covered = Set<ProcessId>()
  for edit turn in @turns {
    turn.family = kin.with_descendants(turn.family)
    covered.extend(turn.family)
  }

  covered
}

// Who is in a sample, and the children of each pid that has any.
data Kin { everyone: Set<ProcessId>, children: Map<Int, List<ProcessId>> }

fn Kin.of(sample: Sample) -> Kin {
  claim every member in sample.members { result.children.has(member.parent) }

  var children = Map<Int, List<ProcessId>>()
  for member in sample.members { children.get_or_insert(member.parent, []).push(member.id) }
  Kin { everyone: Set.of(sample.members.map(member => member.id)), children }
}

// Leaves out the roots that have ended, whose pids may be another's by now.
fn Kin.with_descendants(self, roots: [ProcessId]) -> List<ProcessId> {
  var found = Set<ProcessId>(), pending = roots.filter(id => @everyone.has(id))
  while pending.pop() is some(id) {
    if found.add(id) and @children.get(id.pid) is some(children) { pending.extend(children) }
  }

  found.keys()
}

pub spec fn shows_expendable(sample: Sample, id: ProcessId) -> Bool {
  any member in sample.members { member.id == id and member.role is :expendable(_) }
}

spec fn shows_pausable(sample: Sample, id: ProcessId) -> Bool {
  sample.members.all(other => other.parent != id.pid) and any member in sample.members {
    member.id == id and member.kib > 16_384 and not member.is_suspended
  }
}
