// The user's ranking of helpers.
import glob
import ./sample { Role }

// Helpers that match an earlier pattern of `expend` go first, and those that match none go last.
pub data Ranking { expend: List<Text> = [], keep: List<Text> = [] }

// `name` is the one that Linux keeps for the process, and `arguments` begins with its program.
pub fn Ranking.role_of(self, name: Str, arguments: [Text]) -> Role {
  // A helper is kept if any pattern says so, and otherwise has the rank of the first that fits it.
  claim (result is :kept) == @keep.any(pattern => fits(pattern, name, arguments))
  claim result is not :main
  claim if result is :expendable(rank) {
    rank <= @expend.size
      and (rank == @expend.size or fits(@expend[rank], name, arguments))
      and every earlier in 0..rank { not fits(@expend[earlier], name, arguments) }
  }

  labels = labels_of(name, arguments)
  if @keep.any(pattern => matches(pattern, labels)) { return :kept }
  :expendable(@expend.find_where(pattern => matches(pattern, labels)) else @expend.size)
}

// Linux cuts a name at 15 bytes, so the program's file name is tried too. The whole command line
// tells apart the scripts that one interpreter runs, and so does a guess at the script's name.
fn labels_of(name: Str, arguments: [Text]) -> List<Text> {
  program = arguments.first() else return [name]
  var labels: List<Text> = [name, file_name(program), arguments.join(" ")]
  if arguments[1..].first_where(argument => not argument.starts_with("-")) is some(script) {
    labels.push(file_name(script))
  }

  labels
}

fn file_name(path: Str) -> Str { path.cut_last('/').1 else path }

fn matches(pattern: Str, labels: [Text]) -> Bool {
  labels.any(label => glob.matches_wildcard(pattern, label))
}

// The pattern matches the whole of the name, the program's file name, the command line or the
// file name of the first argument that isn't an option.
spec fn fits(pattern: Str, name: Str, arguments: [Text]) -> Bool {
  glob.matches_wildcard(pattern, name)
    or (arguments.first() is some(program)
      and (glob.matches_wildcard(pattern, program.cut_last('/').1 else program)
        or glob.matches_wildcard(pattern, arguments.join(" "))))
    or any at in 1..arguments.size {
      not arguments[at].starts_with("-")
        and (every earlier in 1..at { arguments[earlier].starts_with("-") })
        and glob.matches_wildcard(pattern, arguments[at].cut_last('/').1 else arguments[at])
    }
}
