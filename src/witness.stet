// Tells a signal to this program's whole process group from one to this program alone.
//
// Linux doesn't say which it was. So a shell sits in the group, where nobody has a reason to signal
// it by itself, and reports each signal that it gets. A copy of this program wouldn't do, since
// `kill $(pidof treecap)` can reach that too.
import exec { Command, Exec }
import net
import tasks
import unix { SignalKind }
import ./inbox

// One that takes longer than this to answer is taken to be stuck, and isn't asked again.
const patience = 1s

pub type Witness { shell: exec.Child, is_answering: Bool = true }

// Returns once it's ready for signals, or none if no shell would run.
pub fn Witness.start() -> Witness? {
  // A shell can't trap a signal that was ignored as it started, and only GNU's env can undo that.
  Witness.ready(exec.any_program("/usr/bin/env", ["--default-signal", "/bin/sh", "-c", script()]))
    else Witness.ready(exec.any_program("/bin/sh", ["-c", script()]))
}

// It prints each signal's number, and ends its answer to a line of input with a full stop. A signal
// makes `read` fail, as the end of the input does.
fn script() -> Text {
  "for n in {inbox.fatal_signal_numbers()}; do trap \"echo $n; again=1\" $n; done; "
    + "while read -r _ && echo . || [ \"$again\" ]; do again=; done"
}

fn Witness.ready(command: Command) -> Witness? {
  options = exec.Start { input: :pipe, output: :pipe, group: :inherit, settings: [exec.unset("*")] }
  :started(shell) = take exec.start(command, options) else return none
  var witness = Witness { shell }
  _ = witness.ask()
  if witness.is_answering { return witness }
  witness.end()
  none
}

// Dropping it would leave a zombie, which a container's first process may never reap.
pub fn Witness.end(self) { _ = exec.stop(@shell, :kill, 0s) }

// It's 0 once the shell has gone.
pub fn Witness.pid(self) -> Int { Exec.pid(@shell) }

// Returns the signals that it has had since it was last asked, or none of them if it can't say.
pub fn Witness.ask(edit self) -> List<SignalKind> {
  if not @is_answering { return [] }
  answer = tasks.limit_waits(patience, () => @read_answer())
  @is_answering = answer is not none
  numbers = (answer else []).words().filter_map(word => word.to_int())
  numbers.filter_map(number => SignalKind.of_number(number))
}

fn Witness.read_answer(self) -> List<u8>? {
  questions = try Exec.stream(@shell, :input)
  answers = try Exec.stream(@shell, :output)
  :sent = Net.write(questions, "\n") else return none
  var answer = List<u8>()
  while not answer.has('.') {
    :ok(_) = Net.read(answers, edit answer, 4096) else return none
  }

  answer
}
