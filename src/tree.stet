// The running tree as the watch sees it. src/live_tree.stet provides the real one.
import ./sample { Sample }

pub port Tree {
  measure() within forever -> measured(Sample) | failed(Text)

  // Lets the tree run for this long, or until its main process ends.
  pause(duration: Duration) within forever -> done

  // Whether the run is over, although helpers may be left.
  is_finished() readonly -> Bool

  // Tells the user of something as it happens, without ever waiting for them to read it.
  announce(message: Str)
}
