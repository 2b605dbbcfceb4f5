import ./helpers { id_of, process }
import ./sample { Role }

const usual = Pausing { above: 1024, turn: 30s }

// The main process is 2.
fn helper(pid: Int, mib: Int, parent: Int = 2) -> Member {
  Member { ..process(pid, :expendable(0), mib * 1024), parent }
}

fn Line.pids(self) -> List<Int> { @places.map(place => place.id.pid) }

// Returns the line after a sample that's taken this long into the test.
fn Line.after(
  edit self,
  time: Duration,
  members: List<Member>,
  pausing: Pausing = usual,
) -> List<Int> {
  @observe(Sample { members }, pausing, Clock.monotonic() + time)
  @pids()
}

test "the largest gets the turn, and the rest line up by size and then age, whatever their rank" {
  var line = Line()
  last_ranked = Member { ..helper(6, 30), role: :expendable(9) }
  expect line.after(0s, [helper(7, 30), last_ranked, helper(5, 40), helper(4, 40), helper(3, 20)])
    == [5, 6, 7, 3]
}

test "only an expendable, large, childless and running helper is paused" {
  var line = Line()
  expect line.after(0s, [
    process(2, :main, 1 << 20),
    helper(3, 99),
    process(4, :kept, 1 << 20),
    helper(5, 16),
    helper(6, 200),
    helper(7, 1, parent: 6),
    Member { ..helper(8, 200), is_suspended: true },
    process(9, :expendable(0), 16 * 1024 + 1),
  ]) == [9]
}

test "a tree that's exactly at the limit isn't over it" {
  var line = Line()
  above = each(60 * 1024 - 1, 60 * 1024)
  expect line.after(0s, [helper(3, 40), helper(4, 20)], Pausing { ..usual, above }).is_empty()
    == (above == 60 * 1024)
}

test "a turn passes to the longest paused, and an extra one comes when none has for a while" {
  var line = Line()
  expect line.after(0s, [helper(3, 40), helper(4, 20)]) == [4]
  rest: List<Member> = [helper(4, 20), helper(5, 90), helper(6, 80)]
  expect line.after(1s, rest + [helper(3, 40)]) == [4, 5, 6]
  expect line.after(10s, rest) == [5, 6]
  expect line.after(39.9s, rest) == [5, 6]
  expect line.after(40s, rest) == [6]
  expect line.after(69.9s, rest) == [6]
  expect line.after(70s, rest) == []
}

test "a turn covers a grandchild that has lost its parent, until the holder ends" {
  var line = Line()
  holder = helper(3, 40)
  waiter = helper(4, 20)
  orphan = helper(6, 50, parent: 1)
  expect line.after(0s, [holder, waiter]) == [4]
  expect line.after(1s, [holder, waiter, helper(6, 50, parent: 5), helper(5, 1, parent: 3)]) == [4]
  expect line.after(2s, [holder, waiter, orphan]) == [4]
  expect line.after(3s, [waiter, orphan]) == [6]
}

test "two turns that end together both pass on" {
  var line = Line()
  rest: List<Member> = [helper(5, 30), helper(6, 25), helper(7, 20)]
  expect line.after(0s, rest + [helper(3, 50), helper(4, 40)]) == [4, 5, 6, 7]
  expect line.after(30s, rest + [helper(3, 50), helper(4, 40)]) == [5, 6, 7]
  expect line.after(31s, rest) == [7]
}

test "a dip ends the turns, and with nobody pausable the first in line gets the next" {
  var line = Line()
  rest: List<Member> = [helper(5, 30), helper(6, 25)]
  expect line.after(0s, rest + [helper(3, 50), helper(4, 40)]) == [4, 5, 6]
  expect line.after(1s, rest + [helper(4, 40)], Pausing { ..usual, above: 1 << 40 }) == [5, 6]
  expect line.after(2s, rest + [helper(4, 1)]) == [6]
}

test "a turn frees the paused child of a helper that forked just as it was paused" {
  var line = Line()
  rest: List<Member> = [helper(4, 40), helper(5, 30, parent: 4)]
  expect line.after(0s, [helper(3, 50), helper(4, 40)]) == [4]
  expect line.after(1s, rest + [helper(3, 50)]) == [4, 5]
  expect line.after(2s, rest) == []
}

// A slow model of the rules under Pausing in NOTES.md, which goes one process at a time. A parent's
// pid is always below its child's.
data Modeled {
  member: Member,
  paused_at: Int? = none,  // in seconds
  size_when_paused: Int = 0,
  has_turn: Bool = false,
  covered_by: List<Int> = [],
  has_ended: Bool = false,
  is_victim: Bool = false,
  is_unpausable: Bool = false,
}

data Model { all: List<Modeled> = [], now: Int = 0, last_resumed: Int = 0 }

const model_turn = 3

fn Model.sample(self) -> Sample {
  Sample { members: @all.filter(one => not one.has_ended).map(one => one.member) }
}

fn Model.line(self) -> List<Int> {
  @all
    .filter(one => one.paused_at is not none)
    .sorted_by(one => (one.paused_at else 0, -one.size_when_paused, one.member.id.pid))
    .map(one => one.member.id.pid)
}

fn Model.get(self, pid: Int) -> edit Modeled { @all[pid - 3] }

fn Model.resume_first(edit self, with_turn: Bool) {
  pid = copy @line().first() else return
  @get(pid).paused_at = none
  @get(pid).has_turn = with_turn
  @last_resumed = @now
}

fn Model.is_pausable(self, one: Modeled) -> Bool {
  not (one.has_ended or one.is_victim or one.member.is_suspended or one.paused_at is not none)
    and one.member.role is :expendable(_)
    and one.member.kib > 16384
    and @sample().members.all(other => other.parent != one.member.id.pid)
}

fn Model.observe(edit self, is_above: Bool) {
  for edit one in @all {
    if one.has_ended or one.member.role is :kept { one.paused_at = none }
    if not is_above { one = Modeled { ..one, has_turn: false, covered_by: [] } }
  }

  if not is_above { return @resume_first(with_turn: false) }
  for at in 0..@all.size {
    if @all[at].has_turn and @all[at].has_ended {
      @all[at].has_turn = false
      @resume_first(with_turn: true)
    }
  }

  if @now - @last_resumed >= model_turn
      and @all.any(one => one.paused_at is some(time) and @now - time >= model_turn) {
    @resume_first(with_turn: true)
  }

  pausable = @all.filter(one => @is_pausable(one)).map(one => one.member)
  if not @all.any(one => one.has_turn) {
    if pausable.min_by(member => (-member.kib, member.id.pid)) is some(largest) {
      @get(largest.id.pid).has_turn = true
    } else {
      @resume_first(with_turn: true)
    }
  }

  for at in 0..@all.size {
    var one = copy @all[at]
    if one.has_turn { one.covered_by.push_unique(one.member.id.pid) }
    if one.member.parent > 2 {
      for pid in @get(one.member.parent).covered_by { one.covered_by.push_unique(pid) }
    }

    if one.covered_by.any(pid => @get(pid).has_turn) {
      one.paused_at = none
    } else if pausable.has(one.member) and not one.is_unpausable {
      one.paused_at = @now
      one.size_when_paused = one.member.kib
    }

    @all[at] = one
  }
}

type Mib = Int where 16 <= it <= 19
type Change = fork(Mib) | resize(Mib) | exit | toggle_suspended | become_kept | be_stopped | refuse

data Round { births: List<Mib>, changes: List<(u8, Change)>, dip: u8 }
  where births.size <= 2 and changes.size <= 3

fn Model.apply(edit self, pid: Int, change: Change, edit line: Line) {
  match change {
    :fork(mib) => @all.push(Modeled { member: helper(@all.size + 3, mib, parent: pid) })
    :resize(mib) => @get(pid).member.kib = mib * 1024
    :toggle_suspended => @get(pid).member.is_suspended = not @get(pid).member.is_suspended
    :become_kept => @get(pid).member.role = Role.kept
    :exit => {
      @get(pid).has_ended = true
      for edit child in @all {
        if child.member.parent == pid { child.member.parent = 1 }
      }
    }
    :be_stopped => {
      @get(pid) = Modeled { ..@get(pid), paused_at: none, is_victim: true }
      line.excuse_victim(id_of(pid))
    }
    :refuse => {
      @get(pid) = Modeled { ..@get(pid), paused_at: none, is_unpausable: true }
      line.excuse_unpausable(id_of(pid))
    }
  }
}

test "the line matches a plain model of the rules for pausing" (rounds: List<Round>) {
  var line = Line(), model = Model {}
  for round in rounds.first_items(20) {
    for mib in round.births {
      model.all.push(Modeled { member: helper(model.all.size + 3, mib) })
    }

    for (choice, change) in round.changes {
      living = model.sample().members
      if not living.is_empty() {
        model.apply(living[Int(choice) % living.size].id.pid, change, edit line)
      }
    }

    is_above = round.dip % 8 != 7
    members = model.sample().members + [process(2, :main, 1)]
    pausing = Pausing { above: if is_above { 0 } else { 1 << 40 }, turn: 1s * model_turn }
    model.now += 1
    model.observe(is_above)
    expect line.after(1s * model.now, members.reversed(), pausing) == model.line()
  }
}
