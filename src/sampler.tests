import system { FakeDisk }
import ./fake_kernel { Event, FakeKernel, Loan, Release, Task, common_pages, own_pid, used_kib }
import ./fake_proc { rollup, stat_line, write_proc_file }
import ./policy { Limits }

with Fs, Disk, FileInfo, FileControl = FakeDisk.new()

fn add_process(pid: Int, name: Str, parent: Int, pss: Int, flags: Int = 0) {
  write_proc_file(pid, "stat", stat_line(pid, name, parent, flags: flags))
  write_proc_file(pid, "smaps_rollup", rollup(pss))
  write_proc_file(pid, "oom_score", "0\n")  // So only page counts can tell a fork from a vfork.
}

fn add_self(pid: Int) {
  io.make_folders("/proc/self")
  io.save("/proc/self/stat", stat_line(pid, "treecap", 1))
}

// This program is process 10, and every fake process is in its session.
fn new_sampler(take ranking: Ranking = Ranking {}) -> Sampler {
  Sampler(own_pid, page_bytes: 4096, ranking: ranking, own_session: 7)
}

// The main process is 11.
fn Sampler.sample(edit self) -> Sample { @measure(main_pid: 11, witness_pid: none) }

// This program has started make as its main process.
fn sampler_of_make() -> Sampler {
  add_self(10)
  add_process(10, "treecap", parent: 1, pss: 900)
  sampler = new_sampler(Ranking { expend: ["cc1 junk.c"], keep: ["cc1 precious.c"] })
  add_process(11, "make", parent: 10, pss: 100)
  sampler
}

fn Sampler.charges(edit self) -> List<Int> { @sample().members.map(member => member.kib) }

test "a sample has the tree's processes and no others" {
  var sampler = sampler_of_make()
  add_process(12, "cc1", parent: 11, pss: 200)
  add_process(13, "browser", parent: 1, pss: 5000)
  expect sampler.charges() == [100, 200]
  expect sampler.sample().members.map(member => member.role) == [:main, :expendable(1)]
}

test "a sample shows each process's parent, and whether it's suspended" {
  var sampler = sampler_of_make()
  add_process(12, "cc1", parent: 11, pss: 200)
  write_proc_file(12, "stat", stat_line(12, "cc1", 11, state: "T"))
  expect sampler.sample().members.map(member => (member.parent, member.is_suspended))
    == [(10, false), (11, true)]
}

test "a helper's role comes from the ranking, and the main process's never does" {
  var sampler = sampler_of_make()
  add_process(12, "cc1", parent: 11, pss: 200)
  for pid in [11, 12] { write_proc_file(pid, "cmdline", "cc1\0precious.c\0") }
  expect sampler.sample().members.map(member => member.role) == [:main, :kept]
}

table Argument | text: Str {
  empty        | ""
  word         | "x.c"
  spaced       | " a b "
  path         | "/src/é"
}

test "a pattern sees the whole of a helper's command line, as it was given" (
  drawn: List<Argument>,
) {
  var arguments = List<Text>.filled(each(1, 2000), "/bin/cc1")
  for argument in drawn { arguments.push(argument.text) }
  var sampler = sampler_of_make()
  sampler.ranking = Ranking { keep: [arguments.join(" ")] }
  for pid in [12, 13] { add_process(pid, "helper", parent: 11, pss: 200) }
  write_proc_file(12, "cmdline", arguments.join("\0") + "\0")
  write_proc_file(13, "cmdline", arguments.join("\0") + "\0\0")  // One more, which is empty.
  expect sampler.sample().members.map(member => member.role) == [:main, :kept, :expendable(0)]
}

test "a kept helper is still kept while it calls exec, when it has no command line" {
  var sampler = sampler_of_make()
  add_process(12, "cc1", parent: 11, pss: 200)
  for line in ["cc1\0precious.c\0", ""] {
    write_proc_file(12, "cmdline", line)
    expect sampler.sample().members[1].role is :kept
  }
}

table Source | role: Role {
  precious   | :kept
  junk       | :expendable(0)
  other      | :expendable(1)
}

// A sighting is one sample, in which a helper's command line names a source, or is missing.
type Sightings = List<Source?> where it.size <= 8

test "a helper's role is the one for the latest command line that it has shown" (
  sightings: Sightings,
) {
  var sampler = sampler_of_make(), expected = Source.other.role
  add_process(12, "cc1", parent: 11, pss: 200)
  for sighting in sightings {
    write_proc_file(12, "cmdline", "")
    if sighting is some(source) {
      write_proc_file(12, "cmdline", "cc1\0{source.name}.c\0")
      expected = source.role
    }

    expect sampler.sample().members[1].role == expected
  }
}

test "a process that can't be inspected is charged for all of its resident pages" {
  var sampler = sampler_of_make()
  Fs.denied = ["/proc/11/smaps_rollup"]
  expect sampler.sample().members is [Member { kib: 1516, is_estimate: true, .. }]
  expect sampler.sample().members[0].kib_toward_own_limit() == 1516
}

test "a vforked child is charged nothing, and a forked one its share" {
  var sampler = sampler_of_make()
  add_process(12, "make", parent: 11, pss: 100, flags: 0x40)
  add_process(13, "make", parent: 11, pss: 60, flags: 0x40)
  write_proc_file(11, "statm", "250 175 163 121 0 76 0")
  write_proc_file(12, "statm", "250 175 163 121 0 76 0")
  write_proc_file(13, "statm", "250 78 66 121 0 76 0")
  expect sampler.charges() == [100, 0, 60]
}

test "a forked child is charged if its parent's page counts are hidden" {
  var sampler = sampler_of_make()
  add_process(12, "make", parent: 11, pss: 60, flags: 0x40)
  for pid in [11, 12] { write_proc_file(pid, "statm", "250 175 163 121 0 76 0") }
  Fs.denied = ["/proc/11/statm"]
  expect sampler.charges() == [100, 60]
}

test "a forked child is charged if its first thread has exited, and its parent's too" {
  var sampler = sampler_of_make()
  add_process(12, "make", parent: 11, pss: 60, flags: 0x40)
  for pid in [11, 12] { write_proc_file(pid, "statm", "0 0 0 0 0 0 0") }
  expect sampler.charges() == [100, 60]
}

test "a process that is exiting is still in the tree" {
  var sampler = sampler_of_make()
  io.remove("/proc/11/smaps_rollup")
  expect sampler.charges() == [0]
}

test "a machine that doesn't give proportional sizes is refused" {
  add_self(10)
  expect new_sampler() fails io.Error { reason: :missing, .. }
}

test "another PID namespace's /proc is refused" {
  add_self(4000)
  add_process(10, "stranger", parent: 1, pss: 900)
  expect new_sampler() fails ForeignProc {}
}

// Sizes are few, so that many processes look alike.
type Pages = Int where 1 <= it <= 3
type Birth = fork(Pages) | fork_and_exec(Pages) | borrow(Loan)
type Births = List<(u8, Birth)> where it.size <= 7

// The main process is 11, and each birth picks its parent from those before it.
fn family_of(births: Births) -> List<Task> {
  var tasks: List<Task> = [
    Task { pid: 11, parent: own_pid, private_pages: 1, maps_common_pages: true },
  ]

  for (choice, birth) in births {
    parent = tasks[Int(choice) % tasks.size]
    child = Task { pid: 11 + tasks.size, parent: parent.pid, has_called_exec: false }
    tasks.push(match birth {
      :fork(private_pages) => Task {
        ..child,
        private_pages,
        maps_common_pages: parent.maps_common_pages,
      }
      :fork_and_exec(private_pages) => Task { ..child, private_pages, has_called_exec: true }
      :borrow(loan) => Task { ..child, loan }
    })
  }

  tasks
}

test "a sample counts each page of any family exactly once" (
  births: Births,
  are_common_pages_anonymous: Bool,
) with Fs = FakeKernel { are_common_pages_anonymous } {
  var sampler = new_sampler()
  Fs.tasks = family_of(births)
  expect sampler.sample().total_kib() == used_kib(Fs.tasks)
}

test "in any family, the main process's own limit divides only the pages that aren't anonymous" (
  births: Births,
  are_common_pages_anonymous: Bool,
) with Fs = FakeKernel { are_common_pages_anonymous } {
  var sampler = new_sampler()
  Fs.tasks = family_of(births)
  sample = sampler.sample()

  users = if are_common_pages_anonymous {
    1
  } else {
    Fs.tasks.count(task => task.maps_common_pages)
  }

  used = 4 * Fs.tasks[0].private_pages + 4 * common_pages / users
  limits = Limits { hard: each(0, 1 << 40), main: each(used - 1, used) }
  verdict = policy.choose_victim(sample, limits, [])
  expect (verdict?.reason == :over_own_limit) == (limits.main != used)
}

type ReadCount = Int where 0 <= it < 40
type Releases = List<(ReadCount, u8, Release)> where it.size <= 8

// They come after the next sample's listing, which takes a read for each task.
fn FakeKernel.schedule(edit self, releases: Releases) {
  @events = releases.map(((read, choice, release)) => Event {
    read: @read_count + @tasks.size + read,
    pid: @tasks[Int(choice) % @tasks.size].pid,
    release,
  })
}

test "pages that are let go during a sample are never counted twice, and hide no private ones" (
  births: Births,
  releases: Releases,
) with Fs = FakeKernel {} {
  var sampler = new_sampler()
  family = family_of(births)
  Fs.tasks = family
  Fs.schedule(releases)
  total = sampler.sample().total_kib()
  expect 4 * Fs.tasks.sum(task => task.private_pages) <= total <= used_kib(family)
}

type Workers = Int where 0 <= it <= 3

test "workers that a sample misses hide no anonymous memory, and none is counted twice" (
  births: Births,
  workers: [Workers; 8],
  releases: Releases,
  was_seen_before_forking: Bool,
) with Fs = FakeKernel { are_common_pages_anonymous: true } {
  var sampler = new_sampler()
  family = family_of(births)
  Fs.tasks = family
  if was_seen_before_forking { _ = sampler.sample() }
  for at, edit task in Fs.tasks { task.workers = workers[at] }
  Fs.schedule(releases)
  total = sampler.sample().total_kib()
  expect total <= used_kib(family)

  // The tasks that are left have held these pages throughout.
  for task in Fs.tasks { expect total >= used_kib([task]) }

  // Nothing shows which of a fork's pages are its own if it has let go of some since it was seen.
  known = Fs.tasks.filter(task => {
    task.has_called_exec
      or (was_seen_before_forking
        and task.maps_common_pages == family[task.pid - 11].maps_common_pages)
  })

  expect total >= 4 * known.sum(task => task.private_pages)
}
