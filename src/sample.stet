// One measurement of the tree: which processes are in it, and what each is charged.

// An amount of memory in units of 1,024 bytes, as /proc counts it. In bytes, it fits in an Int.
pub type Kib = Int where 0 <= it < 1 << 53

// Names one process for good, since its pid alone may be given to another once it has ended.
pub data ProcessId { pid: Int, start_time: Int }

// Expendable helpers with a lower rank are given up first.
pub type Role = main | kept | expendable(rank: Size)

pub data Member {
  id: ProcessId,
  name: Text,
  role: Role,
  kib: Kib,
  // Its anonymous memory in full, whoever shares it. It's 0 if that's hidden from this user.
  anonymous_kib: Kib = 0,
  // Its proportional size is hidden from this user, so it's charged for every resident page.
  is_estimate: Bool = false,
  parent: Int = 0,             // a pid
  is_suspended: Bool = false,  // by a signal such as SIGSTOP, or by a debugger
  // Pausing it could get it sent SIGHUP. src/anchor.stet has the rule.
  could_be_hung_up: Bool = false,
}

// The amount that --main-limit is compared with. Stopping the helpers that a process has forked
// would free none of its anonymous memory, so that isn't divided with them.
pub fn Member.kib_toward_own_limit(self) -> Kib { max(@kib, @anonymous_kib) }

pub data Sample { members: List<Member> = [] }

pub fn Sample.total_kib(self) -> Int { @members.sum(member => member.kib) }

pub fn Sample.largest_first(self) -> List<Member> { @members.sorted_by(member => -member.kib) }
