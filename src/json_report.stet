// The report for other programs to read. It lists every process in the peak.
import json { Json }
import ./history { History }
import ./policy { Reason }
import ./report
import ./sample { Member }

data Report is Json {
  exit_code: u8,
  peak_kib: Int,
  peak_after_ms: Int,
  samples: Int,
  failed_samples: Int,
  shares: List<Share>,
  stops: List<Stop>,
  pauses: List<Pause>,
}

data Share { pid: Int, name: Text, role: Text, kib: Int, is_estimate: Bool }
data Stop { process: Share, total_kib: Int, reason: Reason }
data Pause { pid: Int, name: Text, times: Int, paused_ms: Int }

fn share_of(member: Member) -> Share {
  Share {
    pid: member.id.pid,
    name: member.name,
    role: report.role_name(member.role),
    kib: member.kib,
    is_estimate: member.is_estimate,
  }
}

fn report_on(history: History, exit_code: u8) -> Report {
  claim result.peak_kib == history.peak.members.sum(member => member.kib)
  claim result.shares.sum(share => share.kib) == result.peak_kib
  claim result.stops.map(stop => (stop.process.pid, stop.reason))
    == history.stops.map(stop => (stop.verdict.victim.id.pid, stop.verdict.reason))

  Report {
    exit_code,
    peak_kib: history.peak.total_kib(),
    peak_after_ms: history.peak_time.ms(),
    samples: history.sample_count,
    failed_samples: history.failed_sample_count,
    shares: history.peak.largest_first().map(share_of),
    stops: history.stops.map(stop => Stop {
      process: Share { ..share_of(stop.verdict.victim), kib: stop.verdict.kib() },
      total_kib: stop.total_kib,
      reason: stop.verdict.reason,
    }),
    pauses: history.pauses.map(pause => Pause {
      pid: pause.helper.id.pid,
      name: pause.helper.name,
      times: pause.times,
      paused_ms: pause.duration.ms(),
    }),
  }
}

pub fn encode(history: History, exit_code: u8) -> Text {
  json.pretty(json.encode(report_on(history, exit_code))) + "\n"
}
