// The loop that samples the tree and acts on what it finds.
import ./history { History }
import ./sample { Sample }
import ./tree { Tree }

pub data Config { interval: Duration }

type Watch { config: Config, started: MonotonicTime, history: History }

// Watches the tree until its run is over.
pub fn run(config: Config) -> History {
  var watch = Watch { config, started: Clock.monotonic(), history: History() }
  while not Tree.is_finished() {
    _ = watch.measure()
    _ = Tree.pause(config.interval)
  }

  watch.history
}

// A sample that fails doesn't end the run, since the command would be killed along with it.
fn Watch.measure(edit self) -> Sample? {
  problem = match Tree.measure() {
    :measured(sample) => {
      @history.add_sample(sample, Clock.monotonic() - @started)
      return sample
    }
    :failed(cause) => cause
    :timed_out | :canceled | :malformed => "it was interrupted"
  }

  if @history.failed_sample_count == 0 { Tree.announce("can't take a sample: {problem}") }
  @history.add_failed_sample()
  none
}
