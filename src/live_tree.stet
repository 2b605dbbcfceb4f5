// Provides the Tree port from real processes.
import ./job { Job }
import ./notices { Notices }
import ./sampler { Sampler }
import ./tree { Tree }

pub data LiveTree { job: Job, sampler: Sampler, notices: Notices }

pub LiveTree is Tree {
  fn measure(edit self) -> Tree.measure {
    sample = @sampler.measure(@job.main_pid()) catch e { return :failed("{e}") }
    :measured(sample)
  }

  fn pause(edit self, duration: Duration) -> Tree.pause {
    @notices.send_what_fits()
    @job.wait(duration)
    :done
  }

  fn is_finished(self) -> Bool { @job.ending is not none }

  fn announce(edit self, message: Str) { @notices.add(message) }
}
