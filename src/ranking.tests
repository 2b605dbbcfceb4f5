const ranking = Ranking {
  expend: ["cc1*", "x86_64-linux-gnu-ld", "*lint.py*", "c*"],
  keep: ["ccache"],
}

test "the first pattern that matches gives the rank, and the unranked come last" {
  expect ranking.role_of("cc1plus", []) == :expendable(0)
  expect ranking.role_of("cat", ["cat"]) == :expendable(3)
  expect ranking.role_of("gcc1", ["gcc1", "cc1"]) == :expendable(4)
  expect Ranking {}.role_of("", []) == :expendable(0)
}

test "a pattern can match the program's file name or the command line" {
  expect ranking.role_of("x86_64-linux-gn", ["/usr/bin/x86_64-linux-gnu-ld", "a.o"])
    == :expendable(1)
  expect ranking.role_of("python3", ["python3", "tools/lint.py", "-v"]) == :expendable(2)
}

test "keeping wins over any rank" { expect ranking.role_of("ccache", ["ccache"]) == :kept }
