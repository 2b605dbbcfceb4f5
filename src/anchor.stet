// Keeps a paused helper from being hung up when some other process exits.
//
// A process group is orphaned once none of its members has a parent in another group of the same
// session. If a member is suspended at that moment, Linux sends SIGHUP. This program adopts the
// tree's orphans, so it's such a parent for every group in its session but its own. That one has
// only the shell, unless it's given an anchor: a member whose parent has left the group.
import exec { Exec }
import net
import unix { Process }
import ./inbox
import ./procfs { Stat }

// The anchor ends when this pipe closes.
pub type Anchor { lifeline: net.Conn }

// Call this before `Exec.adopt_orphans`, so that the anchor stays outside the tree. A group that's
// already orphaned gets none, which would let Ctrl-Z suspend it with no shell to resume it.
pub fn Anchor.start() -> Anchor? {
  processes = procfs.processes() catch _ { return none }  // The sampler then refuses the run.
  if is_orphaned(Process.identity().process_group, processes) { return none }
  :ok(reader, writer) = take Exec.pipe() else return none
  options = exec.Start { input: :conn(reader.id()), group: :inherit }
  :started(shell) =
    take exec.start(exec.any_program("/bin/sh", ["-c", script()]), options) else return none
  _ = exec.wait_for_end(shell)
  Anchor { lifeline: writer }
}

// Neither this program nor a shell can leave its group after it has forked, but timeout(1) does so
// as it starts. With 0 it has no time limit.
fn script() -> Text {
  "trap '' {inbox.fatal_signal_numbers()} TSTP TTIN TTOU; unset TMOUT; exec 3<&0; "
    + "(read -r _ <&3 & exec timeout 0 /bin/sh -c 'read -r _') <&3 &"
}

fn is_orphaned(group: Int, processes: [Stat]) -> Bool {
  not processes.any(member => {
    member.group == group and processes.any(parent => {
      parent.id.pid == member.parent and parent.group != group and parent.session == member.session
    })
  })
}
