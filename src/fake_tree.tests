// A tree of scripted processes that runs in simulated time.
import tasks
import ./helpers { process }
import ./sample { Kib, Role, Sample }
import ./tree { Tree }

pub data Actor {
  pid: Int,
  role: Role = :expendable(0),
  sizes: List<Kib>,  // for each second of the run, and the last one from then on
  lifetime: Duration = 1h,
}

pub data FakeTree { actors: List<Actor>, elapsed: Duration = 0s, announcements: List<Text> = [] }

pub fn FakeTree.sample(self) -> Sample {
  living = @actors.filter(actor => @elapsed < actor.lifetime)
  Sample {
    members: living.map(
      actor => process(
        actor.pid,
        actor.role,
        actor.sizes[min(@elapsed.seconds(), actor.sizes.size - 1)],
      )
    ),
  }
}

pub FakeTree is Tree {
  fn measure(self) -> Tree.measure { :measured(@sample()) }

  fn pause(edit self, duration: Duration) -> Tree.pause {
    _ = tasks.sleep(duration)
    @elapsed += duration
    :done
  }

  fn is_finished(self) -> Bool { not @sample().members.any(member => member.role is :main) }

  fn announce(edit self, message: Str) { @announcements.push(message) }
}
