import sim
import ./fake_tree { Actor, FakeTree }
import ./helpers { id_of }

// Helper 3 is the largest, and 5 the smallest.
with Tree = FakeTree {
  actors: [
    Actor { pid: 3, sizes: [50_000] },
    Actor { pid: 4, sizes: [40_000] },
    Actor { pid: 5, sizes: [30_000] },
  ],
}

fn eager() -> Pauser { Pauser(Pausing { above: 1, turn: 30s }) }

// Lets a second go by, and returns who is suspended after a sample.
fn Pauser.tick(edit self) -> List<Int> {
  sim.set_max_delay(0ms)
  _ = Tree.let_run(1s)
  @observe(Tree.sample())
  Tree.suspended()
}

fn Pauser.summary(self) -> List<(Int, Int, Duration)> {
  @record().map(pause => (pause.helper.id.pid, pause.times, pause.duration))
}

test "nothing is paused unless the user asks, or once pausing has ended" {
  var pauser = Pauser(none)
  if each(false, true) {
    pauser = eager()
    expect pauser.tick() == [4, 5]
    pauser.end()
    expect Tree.suspended().is_empty()
  }

  expect pauser.tick().is_empty()
}

test "only the first pause is announced, and each helper's pauses are added up" {
  var pauser = eager()
  Tree.actors[1].birth = 2s
  expect pauser.tick() == [5]
  expect pauser.tick() == [4, 5]
  pauser.resume_all()
  expect pauser.tick() == [4, 5]
  _ = pauser.tick()
  pauser.end()
  expect pauser.summary() == [(5, 2, 2s), (4, 2, 1s)]
  expect Tree.announcements
    == ["pausing helpers while the tree is over --pause-at, beginning with p5 (pid 5)"]
}

test "a helper that something else resumes is paused again, and keeps its place" {
  var pauser = eager()
  _ = pauser.tick()
  Tree.actors[1].is_suspended = false
  expect pauser.tick() == [4, 5]
  Tree.actors[0].lifetime = 0s
  expect pauser.tick() == [5]
  expect pauser.summary()[0] == (4, 1, 2s)
}

test "a helper that something else suspended is never resumed" {
  var pauser = eager()
  Tree.actors[each(0, 1)].is_suspended = true
  frozen = Tree.suspended()
  expect pauser.tick() == frozen + [5]
  pauser.end()
  expect Tree.suspended() == frozen
}

test "a paused helper that a sample misses, or shows as kept, is resumed" {
  var pauser = eager()
  _ = pauser.tick()
  if each(false, true) { Tree.actors[1].is_elusive = true } else { Tree.actors[1].role = :kept }
  expect pauser.tick() == [5]
}

test "a victim is resumed, and isn't paused again" {
  var pauser = eager()
  _ = pauser.tick()
  pauser.release_victim(id_of(5))
  expect Tree.suspended() == [4] and pauser.tick() == [4]
}

test "a helper that can't be paused is announced once, and isn't in the record" {
  var pauser = eager()
  Tree.actors[1].temper = :privileged
  for _ in 0..3 { expect pauser.tick() == [5] }
  expect Tree.announcements.filter(line => line.starts_with("can't"))
    == ["can't pause p4 (pid 4): permission denied"]
  expect pauser.summary() == [(5, 1, 0s)]
}

test "a helper that a pause could get hung up runs on, and is announced once" {
  var pauser = eager(), sample = Tree.sample()
  sample.members[1].could_be_hung_up = true
  for _ in 0..3 { pauser.observe(sample) }
  expect Tree.suspended() == [5]
  expect Tree.announcements.count(line => line.starts_with("can't pause p4 (pid 4)")) == 1
}

test "a helper that ends just before its pause wasn't paused" {
  var pauser = eager()
  sample = Tree.sample()
  for edit actor in Tree.actors { actor.lifetime = 0s }
  pauser.observe(sample)
  expect pauser.record().is_empty() and Tree.announcements.is_empty()
}

test "a helper that's dying as it's resumed is announced, and only once" {
  var pauser = eager()
  _ = pauser.tick()
  Tree.check_if_dying.answer_next(:dying)
  pauser.resume_all()
  expect pauser.tick() == [4, 5]
  Tree.actors[1].lifetime = 0s
  _ = pauser.tick()
  expect Tree.announcements[1..] == ["p4 (pid 4) died while paused"]
}

test "a helper that can't be resumed is announced once, and tried again" {
  var pauser = eager()
  Tree.actors[2].lifetime = 0s
  _ = pauser.tick()
  for _ in 0..2 { Tree.resume.answer_next(:refused("too many open files")) }
  pauser.end()
  expect pauser.tick() == [4] and pauser.tick() == []
  expect Tree.announcements[1..] == ["can't resume p4 (pid 4): too many open files"]
  expect pauser.summary() == [(4, 1, 2s)]
}
