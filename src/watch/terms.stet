// The terms that the watch's claims use. Each is about the calls that have been made so far by the
// function whose claim it's in.
part of watch

spec fn was_sampled(id: ProcessId) -> Bool {
  any Tree.measure() returned :measured(sample) { sample.members.any(member => member.id == id) }
}

// `sample` is still the `earlier` one, or else has been taken since.
spec fn is_sampled_since(sample: Sample, earlier: Sample) -> Bool {
  sample == earlier or Tree.measure returned :measured(sample)
}

// Samples that failed don't count.
spec fn is_in_every_sample(id: ProcessId) -> Bool {
  every Tree.measure() returned answer {
    if answer is :measured(sample) { sample.members.any(member => member.id == id) }
  }
}

// The latest attempt at a sample succeeded, and shows the process as an expendable helper.
spec fn is_expendable_now(id: ProcessId) -> Bool {
  last Tree.measure returned :measured(sample) and line.shows_expendable(sample, id)
}

// `peak` is the largest of `earlier` and the samples that have been taken since.
spec fn is_peak_so_far(peak: Sample, earlier: Sample) -> Bool {
  (peak == earlier or Tree.measure returned :measured(peak))
    and total_of(earlier) <= total_of(peak)
    and every Tree.measure() returned answer {
      if answer is :measured(sample) { total_of(sample) <= total_of(peak) }
    }
}

spec fn total_of(sample: Sample) -> Int { sample.members.sum(member => member.kib) }

spec fn is_listed(id: ProcessId, stops: [Stop]) -> Bool {
  any stop in stops { stop.verdict.victim.id == id }
}

// Besides the `earlier` ones, the stops name just the processes that a signal has reached since.
spec fn lists_just_the_signaled(stops: [Stop], earlier: [Stop]) -> Bool {
  (every stop in earlier { stops.has(stop) })
    and (every stop in stops {
      earlier.has(stop) or Tree.signal(stop.verdict.victim.id) returned :sent
    })
    and every Tree.signal(id, _) returned answer {
      if answer is :sent { is_listed(id, stops) }
    }
}

// Every signal that has been tried was for one of the targets.
spec fn has_signaled_only(targets: [Member]) -> Bool {
  every Tree.signal(id, _) returned _ { targets.any(target => target.id == id) }
}

// A signal found the process gone, or a sample didn't have it.
spec fn has_ended(id: ProcessId) -> Bool {
  Tree.signal(id) returned :gone or not is_in_every_sample(id)
}

spec fn was_given_up_on(id: ProcessId) -> Bool {
  any Watch.give_up_on(_, target, _) returned _ { target.id == id }
}

// Besides the `earlier` ones, only processes that have since been given up on are `unstoppable`.
spec fn adds_only_the_given_up(unstoppable: [ProcessId], earlier: [ProcessId]) -> Bool {
  every id in unstoppable { earlier.has(id) or was_given_up_on(id) }
}

// The process was sent SIGKILL. Since then 10 s have passed, and it has been in every sample.
spec fn has_outlived_sigkill(id: ProcessId) -> Bool {
  Tree.signal(id, :kill) returned :sent
    and after Tree.signal(_, force) returned :sent {
      force is :terminate or (has_clock_advanced_by(10s) and is_in_every_sample(id))
    }
}

spec fn has_clock_advanced_by(duration: Duration) -> Bool {
  any Clock.monotonic() returned early {
    any Clock.monotonic() returned late { late - early >= duration }
  }
}
