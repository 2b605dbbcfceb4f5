// Writes to standard error without blocking, so that a pager that has stopped reading can't keep
// the ceiling from being enforced.
import exec { Exec }
import net
import unix { Stderr }

// `stream` is none if standard error can't be opened this way. All the text then waits for
// `finish`.
pub type Notices { pub readonly stream: net.ConnId?, unsent: List<u8> = [] }

pub fn Notices.open() -> Notices {
  Notices { stream: if Exec.standard_stream(:error) is :ok(stream) { stream } else { none } }
}

pub fn Notices.add(edit self, message: Str) {
  @unsent.extend("treecap: {message}\n")
  @send_what_fits()
}

pub fn Notices.send_what_fits(edit self) {
  if not @unsent.is_empty()
      and @stream is some(stream)
      and Net.write_some(stream, @unsent) is :sent(count) {
    @unsent.remove_range(0, count)
  }
}

// Blocks until the rest is written. If that fails, there's nowhere left to say so.
pub fn Notices.finish(take self) { _ = Stderr.write(@unsent) }
