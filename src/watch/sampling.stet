// Takes each sample, and does what any sample may call for: a warning, or a pause.
part of watch

// Every sample is taken here, so that none is missed by the peak, the alarm or the pauser. One that
// fails doesn't end the run, since the command would be killed along with it.
fn Watch.measure(edit self) -> Sample? {
  // The script is asked for once with a warning, and never without one. It gets the sample's total.
  claim Tree.request_script.calls.size == Watch.warn.calls.size
  claim Watch.warn.calls.size
    == if result is some(sample)
        and (old @alarm).is_armed
        and total_of(sample) > (old @alarm).soft {
          1
        } else {
          0
        }

  claim before Tree.request_script(total_kib) {
    last Tree.measure returned :measured(sample) and total_kib == total_of(sample)
  }

  if Tree.was_asked_to_end() { @pauser.end() }
  problem = match Tree.measure() {
    :measured(sample) => {
      @history.add_sample(sample, Clock.monotonic() - @started)
      @latest = sample
      if @alarm.observe(sample.total_kib()) { @warn(sample) }
      @pauser.observe(sample)
      return sample
    }
    :failed(cause) => cause
    :timed_out | :canceled | :malformed => "it was interrupted"
  }

  if @history.failed_sample_count == 0 { Tree.announce("can't take a sample: {problem}") }
  @history.add_failed_sample()
  @pauser.resume_all()
  none
}

// Warns the whole tree, says so, and asks for the --on-warn script.
fn Watch.warn(self, sample: Sample) {
  signal = @config.warning_signal
  var warned = 0
  for member in sample.members {
    if Tree.warn(member.id, signal) is :sent { warned += 1 }
  }

  everyone = sample.members.size.with_noun("process", "processes")
  Tree.announce(
    "{report.size(sample.total_kib())} is over the soft ceiling of {report.size(@config.soft)}: "
      + "sent SIG{signal.name.upper_ascii()} to {warned} of {everyone}"
  )

  Tree.request_script(sample.total_kib())
}

// Processes are read one at a time, so a sample can add up sizes that were never held together, or
// miss a process. So `when` an answer would lead to a step that can't be taken back, this looks
// again at once, and goes by the second answer. It's inline so that a caller's proof can follow it.
inline fn with_second_look<T>(look: fn() -> T, when: fn(T) -> Bool) -> T {
  first = look()
  if when(first) { look() } else { first }
}
