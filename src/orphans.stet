// The children that this program has without having started them. Linux keeps their list, so unlike
// a listing of /proc it can't miss one. Call these after `Exec.adopt_orphans`.
import exec { Exec }

// Those that have exited are asked for last, since one may hand over its children and exit between
// the two questions.
pub fn exist() -> Bool {
  if not running().is_empty() { return true }
  match Exec.unreaped() {
    :ok(exited) => not exited.is_empty()
    :failed(cause) => fail cause
  }
}

pub fn running() -> List<Int> {
  match take Exec.adopted() {
    :ok(pids) => pids
    :failed(cause) => fail cause
  }
}
