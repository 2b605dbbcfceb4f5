const ranking = Ranking {
  expend: ["cc1*", "x86_64-linux-gnu-ld", "*lint.py*", "c*"],
  keep: ["ccache"],
}

test "the first pattern that matches gives the rank, and the unranked come last" {
  expect ranking.role_of("cc1plus", []) == :expendable(0)
  expect ranking.role_of("cat", ["cat"]) == :expendable(3)
  expect ranking.role_of("gcc1", ["gcc1", "cc1"]) == :expendable(0)
  expect ranking.role_of("gcc1", ["gcc1", "a.o", "cc1"]) == :expendable(4)
  expect Ranking {}.role_of("", []) == :expendable(0)
}

test "a pattern can match the program's file name or the command line" {
  expect ranking.role_of("x86_64-linux-gn", ["/usr/bin/x86_64-linux-gnu-ld", "a.o"])
    == :expendable(1)
  expect ranking.role_of("python3", ["python3", "tools/lint.py", "-v"]) == :expendable(2)
}

test "keeping wins over any rank" { expect ranking.role_of("ccache", ["ccache"]) == :kept }

test "every --keep pattern counts" {
  keeping = Ranking { expend: ["*"], keep: ["*small.py*", "*big.py*"] }
  expect keeping.role_of("python3", ["python3", each("small.py", "big.py")]) == :kept
}

// Patterns for `/usr/bin/python3 tools/lint.py -v`, which has named itself `worker`.
table Pattern  | text: Str                           | fits_it: Bool = false {
  whole_name   | "worker"                            | true
  any_letter   | "w?rker"                            | true
  file_name    | "python3"                           | true
  command_line | "/usr/bin/python3 tools/lint.py -v" | true
  within_line  | "*lint.py*"                         | true
  script       | "lint.py"                           | true
  any_script   | "*.py"                              | true
  option       | "-v"
  part_of_name | "work"
  other_case   | "Worker"
  program_path | "/usr/bin/python3"
  end_of_path  | "bin/python3"
  one_argument | "tools/lint.py"
  last_of_line | "lint.py -v"
  empty        | ""
}

test "any lists of patterns give the role that README.md describes" (
  expend: List<Pattern>,
  keep: List<Pattern>,
) {
  drawn = Ranking {
    expend: expend.map(pattern => copy pattern.text),
    keep: keep.map(pattern => copy pattern.text),
  }

  var expected: Role = :expendable(expend.size)
  for rank, pattern in reverse expend {
    if pattern.fits_it { expected = :expendable(rank) }
  }

  if keep.count(pattern => pattern.fits_it) > 0 { expected = :kept }
  expect drawn.role_of("worker", ["/usr/bin/python3", "tools/lint.py", "-v"]) == expected
}

type OptionCount = Int where 0 <= it <= 3

test "a script is matched after any options and in any folder, and no later argument is" (
  option_count: OptionCount,
  later: List<Text>,
) {
  script = each("", "./", "/home/me/", "../-x/") + "save_all_results.py"
  var arguments: List<Text> = ["/usr/bin/python3"]
  arguments.grow_by(option_count, each("-u", "--", "-", "-I/lib/out.txt"))
  arguments.append([script, "out.txt"] + later)
  expect Ranking { keep: ["save_all_results.py"] }.role_of("python3", arguments) == :kept
  expect Ranking { keep: ["out.txt"] }.role_of("python3", arguments) == :expendable(0)
}
