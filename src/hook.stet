// The watch's end of --on-warn: a pipe to the launcher.
//
// This program adopts the orphans of all its descendants, and takes each for a helper. So it can't
// start the script itself, or whatever the script left running would be counted and stopped. It
// starts a copy that starts the launcher and exits, all before it begins to adopt. That leaves the
// launcher and the scripts outside the tree for good.
import exec { Command, Exec }
import net
import ./launcher { Launcher }
import ./notices { Notices }

// The first argument of each of those two copies. The script and the hard ceiling follow it.
const detach_flag = "--detach-launcher"
const serve_flag = "--be-launcher"

// `requests` is none if the launcher didn't start.
pub type Hook { requests: net.Conn?, has_complained: Bool = false }

// Call this before `Exec.adopt_orphans`. If it goes wrong, the first request says so.
pub fn Hook.start(launcher: Launcher) -> Hook {
  :ok(reader, writer) = take Exec.pipe() else return Hook { requests: none }
  options = exec.Start { input: :conn(reader.id()), error: :inherit }
  :started(child) = take exec.start(own_copy(detach_flag, launcher), options)
    else return Hook { requests: none }
  Hook { requests: if exec.wait_for_end(child) is :exited(0) { writer } else { none } }
}

// Asks for one run of the script, and never waits. A pipe takes a line this short whole or not at
// all.
pub fn Hook.request(edit self, total_kib: Int, edit notices: Notices) {
  line = "{total_kib}\n"
  if @requests is some(pipe) and Net.write_some(pipe, line) is :sent(count) and count == line.size {
    return
  }

  if not @has_complained {
    notices.add("can't start /bin/sh for --on-warn: its launcher isn't running")
  }

  @has_complained = true
}

// If this process is one of the two copies, plays its part and returns its exit code.
pub fn run_if_copy() -> u8? {
  [flag, script, hard] = Env.args() else return none
  launcher = Launcher { script: "{script}", hard_kib: try hard.to_int() }
  if flag == detach_flag { return detach(launcher) }
  if flag != serve_flag { return none }
  launcher.serve() catch _ { return 1 }  // The next request finds that it's gone, and says so.
  0
}

fn detach(launcher: Launcher) -> u8 {
  // The run may go on after Ctrl-C, so that mustn't reach the launcher.
  options = exec.Start { input: :inherit, error: :inherit, group: :new_session }
  if exec.start_detached(own_copy(serve_flag, launcher), options) is :started(_) { 0 } else { 1 }
}

fn own_copy(flag: Str, launcher: Launcher) -> Command {
  exec.any_program("/proc/self/exe", [flag, launcher.script, "{launcher.hard_kib}"])
}
