// Keeps a paused helper from being hung up when some other process exits.
//
// A process group is *tied* to its session while one of its members has a parent in another group
// of that session. If it loses its last tie while a member is suspended, Linux hangs it up with
// SIGHUP. (Linux calls a group with no tie "orphaned". In this program an orphan is always a child
// that it has adopted.) So a helper is paused only if its group can't lose its last tie:
// - This program adopts the tree's orphans, and so ties every other group in its own session.
// - Its own group is tied only by the shell, and so is given an anchor: a member whose parent has
//   left the group.
// - A session's first group has no tie to lose.
// - Any other group is in another session, where this program can't tie it. Its helpers run on.
import exec { Exec }
import net
import unix { Process }
import ./inbox
import ./procfs { Stat }

// Whether a process is in a group of that last kind.
pub fn could_be_hung_up(process: Stat, own_session: Int) -> Bool {
  process.session != own_session and process.group != process.session
}

// What the user is told of such a helper.
pub const hangup_risk = "it's in a job of another session, where a pause could get it hung up"

// The anchor ends when this pipe closes.
pub type Anchor { lifeline: net.Conn }

// Call this before `Exec.adopt_orphans`, so that the anchor stays outside the tree. A group that
// has no tie gets none, which would let Ctrl-Z suspend it with no shell to resume it.
pub fn Anchor.start() -> Anchor? {
  processes = procfs.processes() catch _ { return none }  // The sampler then refuses the run.
  if not is_tied(Process.identity().process_group, processes) { return none }
  :ok(reader, writer) = take Exec.pipe() else return none
  options = exec.Start { input: :conn(reader.id()), group: :inherit }
  :started(shell) =
    take exec.start(exec.any_program("/bin/sh", ["-c", script()]), options) else return none
  _ = exec.wait_for_end(shell)
  Anchor { lifeline: writer }
}

// The anchor is the first `read`, and timeout(1) is its parent. Neither this program nor a shell
// can leave its group after it has forked, but timeout does so as it starts. With 0 it has no time
// limit. Both `read`s wait for the lifeline to close, and nothing else may end them:
// - `trap ''` keeps a signal to the job from killing or suspending them.
// - `unset TMOUT` is for a /bin/sh that's bash, whose `read` gives up after that many seconds.
// - `exec 3<&0` keeps the lifeline, since a shell gives /dev/null as input to what it starts with
//   `&`.
fn script() -> Text {
  "trap '' {inbox.fatal_signal_numbers()} TSTP TTIN TTOU; unset TMOUT; exec 3<&0; "
    + "(read -r _ <&3 & exec timeout 0 /bin/sh -c 'read -r _') <&3 &"
}

fn is_tied(group: Int, processes: [Stat]) -> Bool {
  processes.any(member => {
    member.group == group and processes.any(parent => {
      parent.id.pid == member.parent and parent.group != group and parent.session == member.session
    })
  })
}
