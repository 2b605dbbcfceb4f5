import ./helpers { process }
import ./history { Pause }
import ./policy { Verdict }

fn history_of(samples: [List<Member>]) -> History {
  var history = History()
  for second, members in samples { history.add_sample(Sample { members }, 1s * second) }
  history
}

test "the report shows the sample with the largest total" {
  history = history_of([
    [process(2, :main, 3000)],
    [
      process(2, :main, 1000),
      process(3, :expendable(0), 7),
      process(4, :kept, 2048),
      process(5, :expendable(0), 17),
    ],
    [process(2, :main, 1), process(3, :expendable(0), 3000)],
  ])

  expect as_text(history, top: 2) == """
    treecap: peak of 3.0 MiB after 1.0s (3 samples)
      KiB  PID  ROLE  NAME
    2,048    4  kept  p4
    1,000    2  main  p2
       24             2 others
    3,072             total

    """
}

test "the printed shares add up to the printed peak" (samples: List<List<(u32, Text)>>, top: u8) {
  history = history_of(samples.map(sample => sample.map(((kib, name)) => Member {
    ..process(2, :kept, kib),
    name,
  })))

  peak = samples.map(sample => sample.sum(((kib, _)) => Int(kib))).max() else 0

  text = as_text(history, top)
  var amounts = text.lines()[2..].map(
    row => row.trim().cut(' ').0.replace(",", "").to_int()
      else panic("each row begins with a number")
  )
  expect amounts.pop() == peak
  expect amounts.sum() == peak
}

test "the report admits to estimates and failed samples" {
  var history = history_of([[Member { ..process(2, :main, 5), is_estimate: true }]])
  history.add_failed_sample()
  text = as_text(history, top: 10)
  expect text.contains("p2 *\n") and text.contains("\n* A process that couldn't be inspected")
  expect text.contains("1 sample failed")
}

test "a stop gives the amount that passed the limit, and the peak still gives the share" {
  main = Member { ..process(2, :main, 30), anonymous_kib: 120 }
  var history = history_of([[main, process(3, :kept, 100)]])
  history.add_stop(Stop {
    verdict: Verdict { victim: main, reason: each(:over_own_limit, :no_helper_left) },
    total_kib: 130,
  })

  lines = as_text(history, top: 10).lines().map(line => copy line)
  expect lines[3] == " 30    2  main  p2"
  expect lines[5]
    == if history.stops[0].verdict.reason is :over_own_limit {
      "stopped p2 (pid 2) at 120.0 KiB of 130.0 KiB: it has passed its own limit"
    } else {
      "stopped p2 (pid 2) at 30.0 KiB of 130.0 KiB: no expendable helper remains"
    }
}

test "the report says how many helpers were paused, and the longest in all" {
  var history = history_of([[process(2, :main, 5)]])
  history.set_pauses([
    Pause { helper: process(3, :expendable(0), 1), times: 4, duration: 2s },
    Pause { helper: process(4, :expendable(0), 1), times: 1, duration: 71.3s },
    Pause { helper: process(5, :expendable(0), 1), times: 1, duration: 0s },
  ])

  expect as_text(history, top: 10).lines().last()
    == "paused 3 helpers, the longest for 71.3s in all"
}
