// Provides the Tree port from real processes.
import exec { Exec }
import unix { ProcessControl, SignalKind }
import ./hook { Hook }
import ./job { Job }
import ./lineage { Lineage }
import ./notices { Notices }
import ./orphans
import ./procfs
import ./sample { ProcessId }
import ./sampler { Sampler }
import ./tree { Force, Tree }
import ./warning { WarningSignal }

pub data LiveTree { job: Job, sampler: Sampler, notices: Notices, hook: Hook? }

pub LiveTree is Tree {
  fn measure(edit self) -> Tree.measure {
    claim if result is :measured(sample) {
      any Lineage.find_members(_, _) returned found {
        sample.members.map(member => member.id) == found.map(process => process.id)
      }
    }

    sample = @sampler.measure(@job.main_pid(), @job.witness_pid()) catch e { return :failed("{e}") }
    :measured(sample)
  }

  fn let_run(edit self, duration: Duration) -> Tree.let_run {
    @notices.send_what_fits()
    @job.wait(duration)
    :done
  }

  fn has_main_ended(self) -> Bool { @job.ending is not none }

  fn was_asked_to_end(self) -> Bool { @job.was_asked_to_end }

  fn signal(self, id: ProcessId, force: Force) -> Tree.signal {
    claim before ProcessControl.signal_exact(pid, start_time, _) {
      ProcessId { pid, start_time } == id
    }

    claim before ProcessControl.signal_exact(_, _, kind) { kind is not :stop }

    // The answer is the system's own, so a process isn't taken for gone or unstoppable in error.
    claim match result {
      :sent =>
        ProcessControl.signal_exact(what: if force is :kill { :kill } else { :term }) returned :done
      :gone => ProcessControl.signal_exact returned :failed(:missing)
      :refused(_) => any ProcessControl.signal_exact(_, _, _) returned :failed(cause) {
        cause is not :missing
      }
    }

    kind: SignalKind = if force is :kill { :kill } else { :term }
    if ProcessControl.signal_exact(id.pid, id.start_time, kind) is :failed(cause) {
      return if cause is :missing { :gone } else { :refused("{cause}") }
    }

    // A suspended process can't clean up until it's continued. It may have ended already.
    if force is :terminate {
      _ = ProcessControl.signal_exact(id.pid, id.start_time, :cont)
    }

    :sent
  }

  fn suspend(self, id: ProcessId) -> Tree.suspend {
    claim before ProcessControl.signal_exact(pid, start_time, kind) {
      ProcessId { pid, start_time } == id and kind is :stop
    }

    // Otherwise a helper could be paused without being counted as such.
    claim (result is :sent) == (ProcessControl.signal_exact returned :done)

    match ProcessControl.signal_exact(id.pid, id.start_time, :stop) {
      :done => :sent
      :failed(:missing) => :gone
      :failed(cause) => :refused("{cause}")
    }
  }

  fn resume(self, id: ProcessId) -> Tree.resume {
    claim before ProcessControl.signal_exact(pid, start_time, kind) {
      ProcessId { pid, start_time } == id and kind is :cont
    }

    claim match result {
      :sent => ProcessControl.signal_exact returned :done
      :gone => ProcessControl.signal_exact returned :failed(:missing)
      :refused(_) => ProcessControl.signal_exact returned :failed(_)
    }

    match ProcessControl.signal_exact(id.pid, id.start_time, :cont) {
      :done => :sent
      :failed(:missing) => :gone
      :failed(cause) => :refused("{cause}")
    }
  }

  fn check_if_dying(self, id: ProcessId) -> Tree.check_if_dying {
    found = procfs.stat(id.pid) catch _ { return :not_dying }
    if found is some(process) and process.id == id and process.is_dying {
      :dying
    } else {
      :not_dying
    }
  }

  // If the system can't say, there may be some.
  fn has_orphans(self) -> Bool {
    orphans.exist() catch _ { true }
  }

  fn kill_orphans(self, unstoppable: [ProcessId]) -> Tree.kill_orphans {
    pids = orphans.running() catch e { return :refused("{e}") }
    var was_sent = false, refusal: Text? = none
    for pid in pids {
      if unstoppable.any(id => id.pid == pid) {
        refusal = "pid {pid} is still running"
        continue
      }

      match Exec.signal_adopted(pid, :kill) {
        :done => was_sent = true
        :failed(:missing) => {}
        :failed(cause) => refusal = "pid {pid}: {cause}"
      }
    }

    if was_sent { :sent } else if refusal is some(why) { :refused(why) } else { :gone }
  }

  fn warn(edit self, id: ProcessId, signal: WarningSignal) -> Tree.warn {
    claim before ProcessControl.signal_exact(pid, start_time, _) {
      ProcessId { pid, start_time } == id
    }

    claim never uses ProcessControl except [warning.send]

    was_sent = warning.send(id, signal) catch e {
      @notices.add("can't warn pid {id.pid}: {e}")
      false
    }

    if was_sent { :sent } else { :skipped }
  }

  fn request_script(edit self, total_kib: Int) {
    if edit @hook is some(hook) { hook.request(total_kib, edit @notices) }
  }

  fn announce(edit self, message: Str) { @notices.add(message) }
}
