// Decides which process, if any, a sample calls for stopping.
import ./sample { Kib, Member, ProcessId, Sample }

// `hard` is the ceiling for the whole tree, and `main` is the main process's own limit.
pub data Limits { hard: Kib, main: Kib }

pub table Reason | explanation: Str {
  over_ceiling   | "the tree is over the hard ceiling"
  no_helper_left | "no expendable helper remains"
  over_own_limit | "it has passed its own limit"
  outlived_main  | "it has outlived the main process"
}

pub data Verdict { victim: Member, reason: Reason }

// The amount that the victim was judged by.
pub fn Verdict.kib(self) -> Kib {
  if @reason is :over_own_limit { @victim.kib_toward_own_limit() } else { @victim.kib }
}

// Returns the next process to stop. `unstoppable` has those that this program has tried and failed
// to stop, which would otherwise be chosen forever.
pub fn choose_victim(sample: Sample, limits: Limits, unstoppable: [ProcessId]) -> Verdict? {
  claim if result is some(verdict) { is_justified(verdict, sample, limits, unstoppable) }

  // A helper that the user asked to keep is never chosen.
  claim if result is some(verdict) { verdict.victim.role is not :kept }

  // No excess is let pass while there's a process that may be stopped for it.
  claim (result is not none) == calls_for_a_stop(sample, limits, unstoppable)
  claim if has_runaway_main(sample, limits, unstoppable) {
    result is some(verdict) and verdict.reason is :over_own_limit
  }

  // The amount that's reported is one that passed the limit.
  claim if result is some(verdict) and verdict.reason is :over_own_limit {
    verdict.kib() > limits.main
  }

  candidates = sample.members.filter(member => not unstoppable.has(member.id))
  if candidates.first_where(member => has_passed_own_limit(member, limits)) is some(main) {
    return Verdict { victim: main, reason: :over_own_limit }
  }

  if sample.total_kib() <= limits.hard { return none }
  if most_expendable(candidates) is some(helper) {
    return Verdict { victim: helper, reason: :over_ceiling }
  }

  main = try candidates.first_where(member => member.role is :main)
  Verdict { victim: main, reason: :no_helper_left }
}

fn has_passed_own_limit(member: Member, limits: Limits) -> Bool {
  member.role is :main and member.kib_toward_own_limit() > limits.main
}

// Of two helpers with the same rank and size, the younger goes first, as it has less work to lose.
fn most_expendable(members: [Member]) -> Member? {
  helpers = members.filter(member => member.role is :expendable(_))
  copy helpers.min_by(helper => (rank_of(helper), -helper.kib, -helper.id.start_time))
}

fn rank_of(helper: Member) -> Size {
  :expendable(rank) = helper.role else panic("only an expendable helper has a rank")
  rank
}

spec fn is_over_ceiling(sample: Sample, limits: Limits) -> Bool {
  sample.members.sum(member => member.kib) > limits.hard
}

spec fn is_over_own_limit(member: Member, limits: Limits) -> Bool {
  member.role is :main and (member.kib > limits.main or member.anonymous_kib > limits.main)
}

pub spec fn has_runaway_main(sample: Sample, limits: Limits, unstoppable: [ProcessId]) -> Bool {
  any member in sample.members {
    is_over_own_limit(member, limits) and not unstoppable.has(member.id)
  }
}

// A limit is passed, and there's a process that may be stopped for it.
pub spec fn calls_for_a_stop(sample: Sample, limits: Limits, unstoppable: [ProcessId]) -> Bool {
  any member in sample.members {
    not unstoppable.has(member.id) and match member.role {
      :kept => false
      :expendable(_) => is_over_ceiling(sample, limits)
      :main => is_over_ceiling(sample, limits) or is_over_own_limit(member, limits)
    }
  }
}

// What the specification asks of every stop for a limit.
pub spec fn is_justified(
  verdict: Verdict,
  sample: Sample,
  limits: Limits,
  unstoppable: [ProcessId],
) -> Bool {
  victim = verdict.victim
  sample.members.has(victim) and match verdict.reason {
    :outlived_main => false  // No sample calls for that.
    :over_own_limit => is_over_own_limit(victim, limits)
    :no_helper_left => victim.role is :main
      and is_over_ceiling(sample, limits)
      and every other in sample.members {
        other.role is not :expendable(_) or unstoppable.has(other.id)
      }
    :over_ceiling => victim.role is :expendable(rank)
      and is_over_ceiling(sample, limits)
      and every other in sample.members {
        if other.role is :expendable(other_rank) and not unstoppable.has(other.id) {
          rank < other_rank or (rank == other_rank and victim.kib >= other.kib)
        }
      }
  }
}
