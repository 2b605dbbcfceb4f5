import ./helpers { id_of, process }

// The victim's pid and the reason, under a hard ceiling of 100 KiB.
fn chosen(
  members: List<Member>,
  main_limit: Kib = 1000,
  unstoppable: List<Int> = [],
) -> (Int, Reason)? {
  limits = Limits { hard: 100, main: main_limit }
  verdict = try choose_victim(Sample { members }, limits, unstoppable.map(pid => id_of(pid)))
  (verdict.victim.id.pid, verdict.reason)
}

test "a tree that is exactly at its limits is left alone" {
  expect chosen([]) is none
  expect chosen([process(2, :main, 60), process(3, :expendable(0), 40)], main_limit: 60) is none
}

test "helpers go by rank, then by size, and then the youngest" {
  main = process(2, :main, 90)
  expect chosen([main, process(3, :expendable(1), 50), process(4, :expendable(0), 1)])
    == (4, :over_ceiling)
  expect chosen([main, process(3, :expendable(0), 50), process(4, :expendable(0), 1)])
    == (3, :over_ceiling)
  expect chosen([process(3, :expendable(0), 9), main, process(4, :expendable(0), 9)])
    == (4, :over_ceiling)
}

test "the main process goes only after the last expendable helper" {
  main = process(2, :main, 500)
  expect chosen([main, process(3, :expendable(0), 0)]) == (3, :over_ceiling)
  expect chosen([main, process(3, :kept, 900)]) == (2, :no_helper_left)
  expect chosen([process(3, :kept, 900)]) is none
}

test "the main process's own limit applies whatever its helpers use" {
  helper = process(3, :expendable(0), each(0, 500))
  expect chosen([helper, process(2, :main, 11)], main_limit: 10) == (2, :over_own_limit)
}

test "anonymous memory counts in full only toward the main process's own limit" {
  main = Member { ..process(2, :main, 10), anonymous_kib: 200 }
  twin = Member { ..process(3, :expendable(0), 10), anonymous_kib: 900 }
  expect chosen([main, twin], main_limit: 199) == (2, :over_own_limit)
  expect chosen([main, twin], main_limit: 200) is none
  expect chosen([main, twin, process(4, :expendable(0), 81)], main_limit: 200) == (4, :over_ceiling)
}

test "a process that couldn't be stopped isn't chosen again" {
  members: List<Member> = [process(2, :main, 1), process(3, :expendable(0), 500)]
  expect chosen(members, unstoppable: [3]) == (2, :no_helper_left)
  expect chosen(members, unstoppable: [2, 3]) is none
}
