// Words the report on a run: its peak, and who contributed.
import printf
import unicode
import ./history { History, Stop }
import ./sample { Member, Role, Sample }

// A row of the report, which is about one process or all of the smallest together.
type Share = one(Member) | others(count: Int, kib: Int)

fn Share.kib(self) -> Int {
  match self {
    :one(member) => member.kib
    :others(_, kib) => kib
  }
}

// Lists the `top` largest processes, and then the rest as one share.
fn shares_of(peak: Sample, top: Size) -> List<Share> {
  claim result.sum(share => share.kib()) == peak.members.sum(member => member.kib)
  claim every share in result {
    if share is :one(member) { peak.members.has(member) }
  }

  var shares = List<Share>(), others_kib = 0
  members = peak.largest_first()
  for at, member in members {
    invariant shares.sum(share => share.kib()) + others_kib
      == members[..at].sum(listed => listed.kib)
    invariant at > top or others_kib == 0

    if at < top { shares.push(:one(member)) } else { others_kib += member.kib }
  }

  if members.size > top { shares.push(:others(members.size - top, others_kib)) }
  shares
}

// The table is in whole KiB, as sampled, so that no rounding keeps its rows from adding up.
pub fn as_text(history: History, top: Size) -> Text {
  total = history.peak.total_kib()
  var rows: List<List<Text>> = [["KiB", "PID", "ROLE", "NAME"]]
  for share in shares_of(history.peak, top) { rows.push(share.row()) }
  rows.push([total.with_commas(), "", "", "total"])

  samples = history.sample_count.with_noun("sample", "samples")
  var text = "treecap: peak of {size(total)} after {seconds(history.peak_time)} ({samples})\n"
  text += unicode.format_table(rows, [:right, :right])
  if history.peak.members.any(member => member.is_estimate) {
    text += "* A process that couldn't be inspected is charged for all of its resident pages.\n"
  }

  for stop in history.stops { text += "stopped {describe_stop(stop)}\n" }
  if history.pauses.map(pause => pause.duration).max() is some(longest) {
    helpers = history.pauses.size.with_noun("helper", "helpers")
    text += "paused {helpers}, the longest for {seconds(longest)} in all\n"
  }

  if history.failed_sample_count > 0 {
    failed = history.failed_sample_count.with_noun("sample", "samples")
    text += "{failed} failed, and no ceiling was enforced meanwhile.\n"
  }

  text
}

fn Share.row(self) -> List<Text> {
  amount = @kib().with_commas()
  match self {
    :one(member) => {
      mark = if member.is_estimate { " *" } else { "" }
      [amount, "{member.id.pid}", role_name(member.role), "{member.name}{mark}"]
    }
    :others(count, _) => [amount, "", "", count.with_noun("other", "others")]
  }
}

pub table role_name(role: Role) -> Str {
  :main          => "main"
  :kept          => "kept"
  :expendable(_) => "helper"
}

pub fn describe(member: Member) -> Text {
  "{printf.replace_control_chars(member.name)} (pid {member.id.pid})"
}

pub fn describe_stop(stop: Stop) -> Text {
  verdict = stop.verdict
  "{describe(verdict.victim)} at {size(verdict.kib())} of {size(stop.total_kib)}: {verdict.reason.explanation}"
}

fn seconds(duration: Duration) -> Text { "{duration.float_seconds().to_fixed(1)}s" }

// Rounds an amount for a person to read, as in "1.5 GiB".
pub fn size(kib: Int) -> Text { printf.format_size(kib * 1024, :binary) }
