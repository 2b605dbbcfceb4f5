import sim
import ./fake_tree { Actor, FakeTree, Temper }
import ./helpers { process }
import ./policy { Reason }
import ./sample { Kib }

// The soft ceiling and the main process's own limit are out of reach, to keep them out of the tests
// of the hard ceiling.
const usual = Config {
  limits: Limits { hard: 100, main: 1 << 40 },
  soft: 1 << 40,
  warning_signal: :urg,
  interval: 250ms,
  grace: 2s,
}

with Tree = FakeTree { actors: [] }

// The main process is process 2, and runs for 20 s unless it's stopped.
fn main_using(sizes: List<Kib>) -> Actor { Actor { pid: 2, role: :main, sizes, lifetime: 20s } }

// Each stop's pid, its reason and the tree's total.
fn stops_of(history: History) -> List<(Int, Reason, Int)> {
  history.stops.map(stop => (stop.verdict.victim.id.pid, stop.verdict.reason, stop.total_kib))
}

// Queues a sample that has only the main process, whatever the tree really holds.
fn read_main_as(kib: Kib) {
  Tree.measure.answer_next(:measured(Sample { members: [process(2, :main, kib)] }))
}

test "the peak is the largest total, and not the sum of each process's peak" {
  sim.set_max_delay(0ms)
  Tree.actors = [main_using([50, 40, 10]), Actor { pid: 3, sizes: [0, 30, 50], lifetime: 5s }]
  history = run(usual)
  expect (history.peak.total_kib(), history.peak_time) == (70, 1s)
  expect Tree.announcements.is_empty()
}

test "failed samples are reported, and the watch goes on" {
  Tree.actors = [main_using([50])]
  for _ in 0..2 { Tree.measure.answer_next(:failed("too many open files")) }
  history = run(usual)
  expect (history.peak.total_kib(), history.failed_sample_count) == (50, 2)
  expect Tree.announcements == ["can't take a sample: too many open files"]
}

test "nobody else is stopped while a victim is still giving back its memory" {
  Tree.actors = [
    main_using([10]),
    Actor { pid: 3, sizes: [70], temper: :slow },
    Actor { pid: 4, sizes: [60], lifetime: 9s },
  ]
  _ = run(usual)
  expect Tree.signals == [(3, :terminate)]
  expect Tree.announcements
    == ["stopping p3 (pid 3) at 70.0 KiB of 140.0 KiB: the tree is over the hard ceiling"]
}

test "a victim's share of common pages passes to the others, which the next sample shows" {
  Tree.shared_kib = 90
  Tree.actors = [main_using([5]), Actor { pid: 3, sizes: [9] }, Actor { pid: 4, sizes: [8] }]
  expect run(usual).stops.map(stop => stop.total_kib) == [112, 103]
  expect Tree.signals == [(3, :terminate), (4, :terminate)]
}

test "an excess is acted on at the first interval that shows it" {
  sim.set_max_delay(0ms)
  Tree.actors = [main_using([10]), Actor { pid: 3, sizes: [90, 90, 90, 91] }]
  _ = run(Config { ..usual, interval: 700ms })
  expect (Tree.signals, Tree.signal_times) == ([(3, :terminate)], [3.5s])
}

test "a failed second sample only delays the stop" {
  sim.set_max_delay(0ms)
  Tree.actors = [main_using([10]), Actor { pid: 3, sizes: [200] }]
  Tree.measure.answer_next(:measured(Tree.sample()))
  Tree.measure.answer_next(each(:failed("too many open files"), :timed_out))
  _ = run(usual)
  expect (Tree.signals, Tree.signal_times) == ([(3, :terminate)], [usual.interval])
}

test "one stray reading stops nobody" {
  Tree.actors = [main_using([50])]
  read_main_as(150)
  expect run(usual).stops.is_empty()
}

test "one stray reading just after a stop costs no second process" {
  Tree.actors = [main_using([50]), Actor { pid: 3, sizes: [60] }]
  for _ in 0..2 { Tree.measure.answer_next(:measured(Tree.sample())) }
  for kib in [50, 150] { read_main_as(kib) }
  _ = run(usual)
  expect Tree.signals == [(3, :terminate)]
}

test "a victim that ignores SIGTERM is killed" {
  Tree.actors = [main_using([10]), Actor { pid: 3, sizes: [200], temper: :deaf }]
  _ = run(Config { ..usual, grace: each(0s, 2s) })
  expect Tree.signals == [(3, :terminate), (3, :kill)]
}

test "a victim loses its grace period if the tree keeps growing" {
  grown = each(210, 211)
  Tree.actors = [
    main_using([10]),
    Actor { pid: 3, sizes: [200, grown], temper: :deaf, lifetime: 3s },
  ]
  _ = run(Config { ..usual, grace: 1m })
  expect Tree.signals.has((3, :kill)) == (grown == 211)
}

test "a helper that can't be stopped doesn't hold up the rest" {
  Tree.actors = [
    main_using([10]),
    Actor { pid: 3, sizes: [200], temper: each(:stuck, :privileged) },
  ]
  expect run(usual).was_main_stopped()
  expect Tree.announcements.count(line => line.starts_with("can't stop p3")) == 1
}

test "the main process is spared until a helper has had its grace period and 10 s more" {
  sim.set_max_delay(0ms)
  temper: Temper = each(:lingering, :stuck)
  Tree.actors = [main_using([10]), Actor { pid: 3, sizes: [200], temper }]
  expect run(usual).was_main_stopped() == (temper is :stuck)
  expect Tree.signal_times == if temper is :stuck { [0s, 2s, 12s] } else { [0s, 2s] }
}

test "a main process that ends just before its signal wasn't stopped" {
  Tree.actors = [main_using([50])]
  for _ in 0..2 { read_main_as(150) }
  Tree.signal.answer_next(:gone)
  expect not run(usual).was_main_stopped()
}

test "the soft ceiling warns the whole tree once, and stops nobody" {
  Tree.actors = [main_using([10, 60, 70]), Actor { pid: 3, sizes: [30], lifetime: 9s }]
  _ = run(Config { ..usual, soft: 80 })
  expect Tree.warned == [2, 3] and Tree.signals.is_empty()
  expect Tree.announcements
    == ["90.0 KiB is over the soft ceiling of 80.0 KiB: sent SIGURG to 2 of 2 processes"]
}

test "each warning asks for the script once, even if its signal reached nobody" {
  Tree.actors = [main_using([10, 81, 95, 75, 85, 10, 90])]
  for _ in 0..each(0, 2) { Tree.warn.answer_next(:skipped) }
  _ = run(Config { ..usual, soft: 80 })
  expect Tree.script_totals == [81, 90]
}

test "so does one that comes with a stop, or after the main process has ended" {
  Tree.actors = [
    main_using([10]),
    Actor { pid: 3, sizes: [200] },
    Actor { pid: 4, sizes: [90], birth: 20s, lifetime: 21s },
  ]

  _ = run(Config { ..usual, soft: 80 })
  expect Tree.script_totals == [210, 90] and Tree.signals == [(3, :terminate)]
}

test "helpers that outlive the main process get time to finish, and are then stopped" {
  Tree.actors = [
    main_using([10]),
    Actor { pid: 3, sizes: [10], lifetime: 21s },
    Actor { pid: 4, sizes: [10], role: :kept },
    Actor { pid: 5, sizes: [10], temper: :deaf },
  ]

  expect stops_of(run(usual)) == [(4, :outlived_main, 20), (5, :outlived_main, 20)]
  expect Tree.signals == [(4, :terminate), (5, :terminate), (5, :kill)]
}

test "a leftover comes after the other stops, with a total that has the unstoppable in it" {
  Tree.actors = [
    main_using([10]),
    Actor { pid: 3, sizes: [80], temper: :privileged },
    Actor { pid: 4, sizes: [20] },
    Actor { pid: 5, sizes: [5], role: :kept },
  ]

  history = run(usual)
  expect stops_of(history) == [(4, :over_ceiling, 115), (5, :outlived_main, 85)]
  expect not history.was_main_stopped()
}

test "a process that can't be stopped doesn't cost a leftover its grace period" {
  Tree.actors = [
    main_using([10]),
    Actor { pid: 3, sizes: [200], temper: :privileged },
    Actor { pid: 4, sizes: [5], role: :kept, temper: :slow },
  ]

  _ = run(usual)
  expect Tree.signals == [(2, :terminate), (4, :terminate)]
}

test "a leftover that starts during the stop is reported only if a sample shows it" {
  is_elusive = each(false, true)
  Tree.actors = [
    main_using([10]),
    Actor { pid: 3, sizes: [10], temper: :deaf },
    Actor { pid: 4, sizes: [30], birth: 23s, is_elusive },
  ]

  stops = stops_of(run(usual))
  expect Tree.signals == [(3, :terminate), (3, :kill), (4, :kill)]
  expect stops[0] == (3, :outlived_main, 10)
  if is_elusive {
    expect stops.size == 1 and Tree.announcements.last() == "killing the helpers that remain"
  } else {
    expect stops[1..] == [(4, :outlived_main, 30)]
  }
}

const waiting = Config { ..usual, waits_for_helpers: true }

test "helpers that are waited for stay under the ceiling" {
  Tree.actors = [
    Actor { ..main_using([10]), lifetime: 1s },
    Actor { pid: 3, sizes: [10], lifetime: 30s },
    Actor { pid: 4, sizes: [10, 10, 10, 10, 10, 95] },
  ]

  expect run(waiting).stops.size == 1
  expect Tree.signals == [(4, :terminate)] and Tree.elapsed >= 30s
}

test "stray readings that aren't in a row stop no helper that is waited for" {
  Tree.actors = [Actor { pid: 3, sizes: [10], lifetime: 30s }]
  for kib in [10, 150, 10, 150] {
    Tree.measure.answer_next(:measured(Sample { members: [process(3, :expendable(0), kib)] }))
  }

  _ = run(waiting)
  expect Tree.signals.is_empty()
}

test "one stray reading of a kept helper doesn't end the wait" {
  Tree.actors = [Actor { pid: 3, sizes: [10], role: :kept, lifetime: 30s }]
  Tree.measure.answer_next(:measured(Sample { members: [process(3, :kept, 150)] }))
  _ = run(waiting)
  expect Tree.signals.is_empty()
}

test "failed samples don't end the wait" {
  Tree.actors = [Actor { pid: 3, sizes: [10], lifetime: 30s }]
  for _ in 0..2 { Tree.measure.answer_next(:failed("too many open files")) }
  _ = run(waiting)
  expect Tree.signals.is_empty() and Tree.elapsed >= 30s
}

test "the wait ends at a signal, when the main process is stopped, or when kept helpers are too large" {
  Tree.actors = [
    Actor { ..main_using([10]), lifetime: 1s },
    Actor { pid: 3, sizes: [10], role: :kept },
  ]
  match each(0..3) {
    0 => Tree.asked_to_end_at = 5s
    1 => Tree.actors[0].sizes = [200]
    else => Tree.actors[1].sizes = [10, 10, 200]
  }

  _ = run(waiting)
  expect Tree.signals.last() == (3, :terminate) and Tree.elapsed < 10s
}

// The generated trees below all have this shape. It numbers the helpers, so that helper n has the
// pid n + 3.
fn tree_of<T>(
  main_kib: Kib,
  main_lifetime: Duration,
  helpers: [T],
  actor: fn(T, Int) -> Actor,
) -> FakeTree {
  var actors: List<Actor> = [Actor { ..main_using([main_kib]), lifetime: main_lifetime }]
  for at, helper in helpers { actors.push(actor(helper, at + 3)) }
  FakeTree { actors }
}

type Small = Int where 0 <= it <= 60
type Rank = Int where 0 <= it <= 2
data SteadyHelper { kib: Small, rank: Rank?, temper: Temper }
type SteadyHelpers = List<SteadyHelper> where it.size <= 8

fn SteadyHelper.is_mortal(self) -> Bool { @temper is not (:stuck | :privileged) }

// The specification for a tree whose sizes don't change.
fn model_victims(main_kib: Int, helpers: [SteadyHelper]) -> List<Int> {
  var total = main_kib + helpers.sum(helper => helper.kib), victims = List<Int>()
  for rank in 0..=2 {
    for kib in reverse 0..61 {
      for at, helper in reverse helpers {
        if total > 100 and helper.rank == rank and helper.kib == kib {
          if helper.temper is not :privileged { victims.push(at + 3) }
          if helper.is_mortal() { total -= kib }
        }
      }
    }
  }

  if total > 100 { victims.push(2) }
  victims
}

fn tree_of_steady_helpers(main_kib: Kib, helpers: [SteadyHelper]) -> FakeTree {
  tree_of(main_kib, main_lifetime: 2m, helpers, (helper, pid) => Actor {
    pid,
    role: if helper.rank is some(rank) { :expendable(rank) } else { :kept },
    sizes: [helper.kib],
    temper: helper.temper,
  })
}

test "in a tree that doesn't grow, SIGKILL comes a whole grace period after SIGTERM" (
  main_kib: Small,
  helpers: SteadyHelpers,
) with Tree = tree_of_steady_helpers(main_kib * 2, helpers) {
  sim.set_max_delay(0ms)
  Tree.actors.push(Actor { pid: 99, sizes: [each(0, 200)], temper: :privileged })
  _ = run(usual)
  for at, (pid, force) in Tree.signals {
    asked_at = Tree.signals.find((pid, :terminate)) else panic("SIGTERM comes first")
    if force is :kill {
      expect Tree.signal_times[at] - Tree.signal_times[asked_at] >= usual.grace
    }
  }
}

test "a whole run matches a simple model, and leaves behind only the unstoppable" (
  main_kib: Small,
  helpers: SteadyHelpers,
) with Tree = tree_of_steady_helpers(main_kib * 2, helpers) {
  victims = model_victims(main_kib * 2, helpers)
  var expected = victims.map(pid => (pid, false))
  for at, helper in helpers {
    if helper.temper is not :privileged and not victims.has(at + 3) {
      expected.push((at + 3, true))
    }
  }

  expect stops_of(run(usual)).map(((pid, reason, _)) => (pid, reason is :outlived_main)) == expected
  left = Tree.sample().members.map(member => member.id.pid)
  for at, helper in helpers { expect left.has(at + 3) != helper.is_mortal() }
  expect not left.has(2)
}

type Stream = List<(Small, Rank, Bool)> where 1 <= it.size <= 4

test "no stream of helpers shields a main process that stays over its own limit" (stream: Stream) {
  sim.set_max_delay(0ms)
  Tree.actors = [main_using([90, 90, 101])]

  // One is born every half second, and lives for a second.
  for at in 0..20 {
    (kib, rank, is_deaf) = stream[at % stream.size]
    Tree.actors.push(Actor {
      pid: at + 3,
      role: :expendable(rank),
      sizes: [kib],
      birth: 500ms * at,
      lifetime: 500ms * at + 1s,
      temper: if is_deaf { :deaf } else { :obedient },
    })
  }

  history = run(Config { ..usual, limits: Limits { hard: 100, main: 100 } })
  stop = history.stops.first_where(stop => stop.verdict.victim.role is :main)
  expect stop?.verdict.reason == :over_own_limit

  // It has to wait only for the stop that's under way when it passes the limit.
  at = Tree.signals.find((2, :terminate)) else panic("it was stopped")
  expect 2s <= Tree.signal_times[at] <= 3s + usual.interval
}

type Seconds = Int where 0 <= it <= 8
data Leftover { lifetime: Seconds, temper: Temper, is_elusive: Bool }
type Leftovers = List<Leftover> where it.size <= 4

// The main process ends after 1 s, and the tree stays under its ceiling.
fn tree_of_leftovers(leftovers: Leftovers, samples_fail_from: Seconds?) -> FakeTree {
  tree = tree_of(main_kib: 10, main_lifetime: 1s, leftovers, (leftover, pid) => Actor {
    pid,
    sizes: [10],
    lifetime: 1s * leftover.lifetime,
    temper: leftover.temper,
    is_elusive: leftover.is_elusive,
  })

  FakeTree { ..tree, samples_fail_from: samples_fail_from.map(second => 1s * second) else forever }
}

test "whatever samples miss, a helper outlives the run only if it can't be stopped, and not in silence" (
  leftovers: Leftovers,
  samples_fail_from: Seconds?,
) with Tree = tree_of_leftovers(leftovers, samples_fail_from) {
  _ = run(usual)
  expect Tree.living().all(actor => actor.temper is :stuck | :privileged)
  expect Tree.living().is_empty() or Tree.announcements.any(line => line.starts_with("can't stop"))
}

test "whatever samples miss, --wait lasts just as long as the helpers do" (
  leftovers: Leftovers,
  samples_fail_from: Seconds?,
) with Tree = tree_of_leftovers(leftovers, samples_fail_from) {
  sim.set_max_delay(0ms)
  Tree.asked_to_end_at = 1m
  _ = run(waiting)
  expect Tree.signals.is_empty()
  expect Tree.elapsed == Tree.actors.map(actor => actor.lifetime).max()
}

test "leftovers that hand on their work have one whole grace period between them" (
  leftovers: Leftovers,
  samples_fail_from: Seconds?,
) with Tree = tree_of_leftovers(leftovers, samples_fail_from) {
  sim.set_max_delay(0ms)

  // Each is started just before the last of those before it ends.
  var end = 1s
  for edit helper in Tree.actors[1..] {
    helper.birth = end - 100ms
    end = max(end, helper.lifetime)
  }

  _ = run(Config { ..usual, grace: 5s })
  if end <= 6s {
    expect Tree.signals.is_empty() and Tree.elapsed == end
  } else {
    expect Tree.signal_times.all(time => time >= 6s)
  }
}

test "each process that a sample showed and a signal reached is reported once, as it was sampled" (
  leftovers: Leftovers,
  details: [(Seconds, Small); 4],
  samples_fail_from: Seconds?,
) with Tree = tree_of_leftovers(leftovers, samples_fail_from) {
  for at, edit helper in Tree.actors[1..] {
    (birth, kib) = details[at]
    helper.birth = 500ms * birth
    helper.lifetime *= 5
    helper.sizes = [kib * 2]
  }

  stops = run(usual).stops
  samples = Tree.measure.calls.filter_map(call => {
    if call.result is :measured(sample) { copy sample } else { none }
  })

  shown = Set.of(samples.flat_map(sample => sample.members.map(member => member.id.pid)))
  signaled = Set.of(Tree.signals.map(((pid, _)) => pid)).keys()
  expect stops.map(stop => stop.verdict.victim.id.pid) == signaled.filter(pid => shown.has(pid))
  for stop in stops {
    expect samples.any(sample => {
      sample.members.has(stop.verdict.victim) and sample.total_kib() == stop.total_kib
    })
  }
}

const mib = 1024

const taking_turns = Config {
  ..usual,
  limits: Limits { hard: 200 * mib, main: 1 << 40 },
  pausing: Pausing { above: 50 * mib, turn: 30s },
}

fn helper_using(pid: Int, mibs: List<Int>) -> Actor {
  Actor { pid, sizes: mibs.map(size => size * mib) }
}

test "a build that would lose helpers finishes if they take turns" {
  is_pausing = each(false, true)
  Tree.actors = [Actor { ..main_using([10]), lifetime: 1m }]
  for pid in 3..8 {
    Tree.actors.push(Actor { ..helper_using(pid, [20, 60, 100]), lifetime: 3s })
  }

  history = run(if is_pausing { taking_turns } else { Config { ..taking_turns, pausing: none } })
  expect history.stops.size == if is_pausing { 0 } else { 4 }
  expect Tree.suspensions.is_empty() != is_pausing
}

test "a paused helper still counts, and is resumed to clean up when it's the victim" {
  sim.set_max_delay(0ms)
  Tree.actors = [
    main_using([0]),
    Actor { ..helper_using(3, [60, 170]), role: :expendable(1), lifetime: 9s },
    Actor { ..helper_using(4, [40]), temper: :slow },
  ]

  expect stops_of(run(taking_turns)) == [(4, :over_ceiling, 210 * mib)]
  expect Tree.signals == [(4, :terminate)] and Tree.suspensions == [(4, 0s)]
  expect Tree.resumptions == [(4, 1s)]
}

test "helpers are paused during a stop too" {
  sim.set_max_delay(0ms)
  Tree.actors = [
    main_using([0]),
    Actor { ..helper_using(3, [210]), temper: :deaf },
    Actor { ..helper_using(4, [17]), birth: 1s, lifetime: 9s },
  ]

  _ = run(taking_turns)
  expect Tree.signal_times == [0s, 2s] and Tree.suspensions == [(4, 1s)]
}

// Helper 3 gets the turn, and the other two are paused at once.
fn three_helpers() -> List<Actor> {
  [helper_using(3, [60]), helper_using(4, [40]), helper_using(5, [30])]
}

test "a failed sample resumes them all, and pausing goes on afterward" {
  sim.set_max_delay(0ms)
  Tree.actors = three_helpers() + [main_using([0])]
  Tree.measure.answer_next(:measured(Tree.sample()))
  Tree.measure.answer_next(each(:failed("too many open files"), :timed_out))
  expect run(taking_turns).pauses.map(pause => (pause.helper.id.pid, pause.times, pause.duration))
    == [(4, 2, 19.75s), (5, 2, 19.75s)]
  expect Tree.resumptions[..2] == [(4, 250ms), (5, 250ms)]
  expect Tree.suspensions == [(4, 0s), (5, 0s), (4, 500ms), (5, 500ms)]
}

test "pausing ends when the main process's stop begins, or the leftovers' grace period" {
  sim.set_max_delay(0ms)
  main: Actor = each(
    Actor { ..main_using([0, 0, 0, 2 * mib]), temper: :slow },
    Actor { ..main_using([0]), lifetime: 3s },
  )

  Tree.actors = three_helpers() + [main]
  _ = run(Config { ..taking_turns, limits: Limits { hard: 200 * mib, main: mib } })
  expect Tree.suspensions == [(4, 0s), (5, 0s)] and Tree.resumptions == [(4, 3s), (5, 3s)]
}

test "pausing ends at once when this program is asked to end, though the main process runs on" {
  sim.set_max_delay(0ms)
  Tree.actors = three_helpers() + [main_using([0])]
  Tree.asked_to_end_at = 3s
  _ = run(Config { ..taking_turns, interval: 10s })
  expect Tree.suspensions == [(4, 0s), (5, 0s)] and Tree.resumptions == [(4, 3s), (5, 3s)]
}

test "helpers that are waited for go on taking turns" {
  sim.set_max_delay(0ms)
  Tree.actors = three_helpers().map(helper => Actor { ..helper, lifetime: 5s })
  _ = run(Config { ..taking_turns, waits_for_helpers: true })
  expect Tree.resumptions == [(4, 5s), (5, 10s)] and Tree.signals.is_empty()
}

test "pausing changes no stop in a tree that doesn't grow" (main_kib: Small, helpers: SteadyHelpers)
    with Tree = tree_of_steady_helpers(main_kib * 2, helpers) {
  for edit actor in Tree.actors { actor.sizes[0] *= mib }
  history = run(Config { ..taking_turns, limits: Limits { hard: 100 * mib, main: 1 << 40 } })
  victims = stops_of(history).filter(((_, reason, _)) => reason is not :outlived_main)
  expect victims.map(((pid, _, _)) => pid) == model_victims(main_kib * 2, helpers)
}

// A helper that changes size as it works, and may be large enough to pause. Its sizes are in MiB.
data Worker { sizes: [Small; 3], birth: Seconds, work: Seconds, is_kept: Bool, temper: Temper }
type Workers = List<Worker> where it.size <= 6

fn tree_of_workers(workers: Workers, main_lifetime: Duration) -> FakeTree {
  tree_of(main_kib: 20 * mib, main_lifetime, workers, (worker, pid) => Actor {
    ..helper_using(pid, worker.sizes.map(size => size)),
    role: if worker.is_kept { :kept } else { :expendable(0) },
    birth: 500ms * worker.birth,
    lifetime: 500ms * worker.birth + 1s * worker.work,
    temper: worker.temper,
  })
}

test "however a run goes, only expendable helpers are paused, and none is left so" (
  workers: Workers,
  main_seconds: Seconds,
  samples_fail_from: Seconds?,
  waits_for_helpers: Bool,
) with Tree = tree_of_workers(workers, 1s * main_seconds) {
  Tree.samples_fail_from = samples_fail_from.map(second => 1s * second) else forever
  _ = run(Config { ..taking_turns, waits_for_helpers })
  expect Tree.suspended().is_empty()
  expect Tree.suspensions.all(((pid, _)) => pid != 2 and not workers[pid - 3].is_kept)
  expect Tree.resumptions.map(((pid, _)) => pid).sorted()
    == Tree.suspensions.map(((pid, _)) => pid).sorted()
}

test "every worker gets to finish, even behind a helper that never gives up its turn" (
  workers: Workers,
) with Tree = tree_of_workers(workers, 1m) {
  Tree.actors.push(helper_using(99, [99]))
  history = run(Config {
    ..taking_turns,
    limits: Limits { hard: 1 << 40, main: 1 << 40 },
    interval: 1s,
    pausing: Pausing { above: 50 * mib, turn: 5s },
  })

  expect stops_of(history) == [(99, :outlived_main, 99 * mib)]
}

test "just the helpers that something else kills while they're paused are said to have died, once" (
  workers: Workers,
  killings: [Seconds?; 6],
  main_seconds: Seconds,
  waits_for_helpers: Bool,
) with Tree = tree_of_workers(workers, 1s * main_seconds) {
  for at, edit helper in Tree.actors[1..] {
    if killings[at] is some(second) { helper.killed_at = 500ms * second }
  }

  history = run(Config { ..taking_turns, waits_for_helpers })
  expect Tree.announcements.filter(line => line.contains("died")).sorted()
    == Tree.died_suspended.sorted().map(pid => "p{pid} (pid {pid}) died while paused")
  expect history.stops.all(stop => not Tree.died_suspended.has(stop.verdict.victim.id.pid))
}

test "a paused helper that can't be resumed, and is stopped as a leftover, isn't said to have died" {
  Tree.actors = [main_using([0]), helper_using(3, [60]), helper_using(4, [40])]
  for _ in 0..each(2, 3) { Tree.resume.answer_next(:refused("too many open files")) }
  expect run(Config { ..taking_turns, grace: 0s }).stops.size == 2
  expect not Tree.announcements.any(line => line.contains("died"))
}
