// --wait, which goes on enforcing the limits after the main process has ended.
part of watch

// Call this once the main process has ended.
fn Watch.is_waiting_for_helpers(edit self) -> Bool {
  if not @config.waits_for_helpers or Tree.was_asked_to_end() or @history.was_main_stopped() {
    return false
  }

  // The end of the wait stops every helper, so like any stop it takes a second look.
  with_second_look(() => @has_helpers_to_wait_for(), when: has_any => not has_any)
}

// Kept helpers that pass the ceiling by themselves end the wait, as they'd have ended the main
// process.
fn Watch.has_helpers_to_wait_for(edit self) -> Bool {
  if not Tree.has_orphans() { return false }
  sample = @measure() else return true
  kept = Sample { members: sample.members.filter(member => member.role is :kept) }
  kept.total_kib() <= @config.limits.hard and not @has_only_the_unstoppable(sample)
}

fn Watch.has_only_the_unstoppable(self, sample: Sample) -> Bool {
  not sample.members.is_empty() and sample.members.all(member => @unstoppable.has(member.id))
}
