import sim
import ./fake_tree { Actor, FakeTree }
import ./sample { Kib }

const usual = Config { interval: 250ms }

with Tree = FakeTree { actors: [] }

// The main process is process 2, and runs for 20 s unless it's stopped.
fn main_using(sizes: List<Kib>) -> Actor { Actor { pid: 2, role: :main, sizes, lifetime: 20s } }

test "the peak is the largest total, and not the sum of each process's peak" {
  sim.set_max_delay(0ms)
  Tree.actors = [main_using([50, 40, 10]), Actor { pid: 3, sizes: [0, 30, 50], lifetime: 5s }]
  history = run(usual)
  expect (history.peak.total_kib(), history.peak_time) == (70, 1s)
  expect Tree.announcements.is_empty()
}

test "failed samples are reported, and the watch goes on" {
  Tree.actors = [main_using([50])]
  for _ in 0..2 { Tree.measure.answer_next(:failed("too many open files")) }
  history = run(usual)
  expect (history.peak.total_kib(), history.failed_sample_count) == (50, 2)
  expect Tree.announcements == ["can't take a sample: too many open files"]
}
