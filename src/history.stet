// What has happened in a run, for its report.
import ./policy { Verdict }
import ./sample { Member, Sample }

// `total_kib` is what the whole tree used in the sample that led to the stop.
pub data Stop { verdict: Verdict, total_kib: Int }

// All of one helper's pauses: how often it joined the line, and how long it spent paused in all.
pub data Pause { helper: Member, times: Int = 0, duration: Duration = 0s }

pub type History {
  pub readonly peak: Sample = Sample {},
  pub readonly peak_time: Duration = 0s,  // since the command started
  pub readonly sample_count: Int = 0,
  pub readonly failed_sample_count: Int = 0,
  pub readonly stops: List<Stop> = [],
  pub readonly pauses: List<Pause> = [],
}

pub fn History.new() -> History { History {} }

pub fn History.add_sample(edit self, sample: Sample, elapsed: Duration) {
  // The peak is one whole sample, and never a mix of each process's own highest reading.
  claim @peak == sample or @peak == old @peak
  claim @peak.total_kib() == max(sample.total_kib(), (old @peak).total_kib())

  if sample.total_kib() > @peak.total_kib() {
    @peak = sample
    @peak_time = elapsed
  }

  @sample_count += 1
}

pub fn History.add_failed_sample(edit self) { @failed_sample_count += 1 }

pub fn History.add_stop(edit self, take stop: Stop) { @stops.push(stop) }

pub fn History.set_pauses(edit self, take pauses: List<Pause>) { @pauses = pauses }

pub fn History.was_main_stopped(self) -> Bool {
  @stops.any(stop => stop.verdict.victim.role is :main)
}
