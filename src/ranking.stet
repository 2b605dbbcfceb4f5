// The user's ranking of helpers.
import glob
import ./sample { Role }

// Helpers that match an earlier pattern of `expend` go first, and those that match none go last.
pub data Ranking { expend: List<Text> = [], keep: List<Text> = [] }

// `name` is the one that Linux keeps for the process, and `arguments` begins with its program.
pub fn Ranking.role_of(self, name: Str, arguments: [Text]) -> Role {
  claim result is not :main

  labels = labels_of(name, arguments)
  if @keep.any(pattern => matches(pattern, labels)) { return :kept }
  :expendable(@expend.find_where(pattern => matches(pattern, labels)) else @expend.size)
}

// Linux cuts a name at 15 bytes, so the program's file name is tried too. The whole command line
// tells apart the scripts that one interpreter runs.
fn labels_of(name: Str, arguments: [Text]) -> List<Text> {
  program = arguments.first() else return [name]
  [name, program.cut_last('/').1 else program, arguments.join(" ")]
}

fn matches(pattern: Str, labels: [Text]) -> Bool {
  labels.any(label => glob.matches_wildcard(pattern, label))
}
