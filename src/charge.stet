// What each process is charged in a sample, and how that's made up when some of it went unseen.
import ./sample { Kib }

pub data Charge {
  kib: Kib,
  anonymous_kib: Kib = 0,
  is_estimate: Bool = false,
  // At most this much of its anonymous memory came from its parent. It's none if that's unknown.
  inherited_kib: Kib? = none,
}

// The anonymous memory that it took for itself. No page is in this amount for two processes.
fn Charge.made_kib(self) -> Int {
  max(@anonymous_kib - (@inherited_kib else @anonymous_kib), 0)
}

// The most of the charge that can be for anonymous memory.
fn Charge.anonymous_share(self) -> Kib {
  if @is_estimate { @kib } else { min(@kib, @anonymous_kib) }
}

// A fork that begins or ends during a sample takes a share of its parent's pages, and is charged
// nothing. But the tree has at least the anonymous memory that its processes made, and at least all
// that any one of them holds. What the charges lack of either goes to those that hold it.
pub fn make_up_for_missed_forks(edit charges: List<Charge>) {
  claim charges.size == (old charges).size
  claim every holder in charges { holder.anonymous_kib <= charges.sum(charge => charge.kib) }

  cover_what_was_made(edit charges)
  largest = charges.find_max_by(charge => charge.anonymous_kib) else return
  lacking = charges[largest].anonymous_kib - charges.sum(charge => charge.anonymous_share())
  if lacking > 0 { charges[largest].kib += lacking }
}

// The largest maker comes first, so that it stays the likeliest victim.
fn cover_what_was_made(edit charges: List<Charge>) {
  var lacking = charges.sum(charge => charge.made_kib() - charge.anonymous_share())
  positions = List.filled_by(charges.size, at => at)
  for at in positions.sorted_by(at => -charges[at].made_kib()) {
    extra = min(charges[at].made_kib() - charges[at].anonymous_share(), lacking)
    if extra > 0 {
      charges[at].kib += extra
      lacking -= extra
    }
  }
}
