// A model of Linux that answers reads of /proc from what its processes really map. This program is
// process 10.
import system { At, Fs }
import ./fake_proc { rollup, stat_line }

pub const own_pid = 10

// The pages that processes may share. Each user's part of them is a whole number of KiB.
pub const common_pages = 840

// A `clone` is made as a sanitizer's leak check is, with CLONE_VM and no signal for its exit.
pub type Loan = vfork | clone

pub data Task {
  pid: Int,
  parent: Int,
  private_pages: Int = 0,
  maps_common_pages: Bool = false,
  has_called_exec: Bool = true,
  // With one, it has no pages of its own, and runs in its parent's address space.
  loan: Loan? = none,
  workers: Int = 0,  // forks that share all of its pages, and are too brief for a listing to show
}

fn Task.resident_pages(self) -> Int {
  @private_pages + if @maps_common_pages { common_pages } else { 0 }
}

// The ways in which a task lets go of pages.
pub type Release = exit | exec | unmap

// It happens just before the read that has this number.
pub data Event { read: Int, pid: Int, release: Release }

pub data FakeKernel {
  tasks: List<Task> = [],
  are_common_pages_anonymous: Bool = false,  // Otherwise they're a file's, or shared memory.
  events: List<Event> = [],
  read_count: Int = 0,
}

// What the tasks really use, with each page counted once.
pub fn used_kib(tasks: [Task]) -> Int {
  common = if tasks.any(task => task.maps_common_pages) { common_pages } else { 0 }
  4 * (common + tasks.sum(task => task.private_pages))
}

fn FakeKernel.task(self, pid: Int?) -> Task? { copy @tasks.first_where(task => task.pid == pid) }

fn FakeKernel.address_space_of(self, task: Task) -> Task {
  if task.loan is none { return task }
  @address_space_of(@task(task.parent) else panic("a parent waits for a child that has its pages"))
}

fn FakeKernel.pss_of(self, space: Task) -> Int {
  common = if space.maps_common_pages { 4 * common_pages / @users_of_common_pages() } else { 0 }
  4 * space.private_pages / (1 + space.workers) + common
}

fn FakeKernel.users_of_common_pages(self) -> Int {
  @tasks.filter(task => task.maps_common_pages).sum(task => 1 + task.workers)
}

fn FakeKernel.shared_kib_of(self, space: Task) -> Int {
  if space.workers > 0 { return 4 * space.resident_pages() }
  if space.maps_common_pages and @users_of_common_pages() > 1 { 4 * common_pages } else { 0 }
}

fn FakeKernel.anonymous_kib_of(self, space: Task) -> Int {
  4 * if @are_common_pages_anonymous { space.resident_pages() } else { space.private_pages }
}

fn FakeKernel.apply(edit self, event: Event) {
  // A task is suspended while a child has its pages.
  if @tasks.any(child => child.loan is not none and child.parent == event.pid) { return }
  edit task = @tasks.first_where(task => task.pid == event.pid) else return
  match event.release {
    :exec => task = Task { pid: task.pid, parent: task.parent }
    :unmap => task.maps_common_pages = false
    :exit => {
      @tasks.retain(other => other.pid != event.pid)
      for edit child in @tasks {
        if child.parent == event.pid { child.parent = own_pid }
      }
    }
  }
}

fn FakeKernel.contents(self, path: Str) -> Text? {
  (folder, some(file)) = path.trim_prefix("/proc/").cut('/') else return none
  if folder == "self" { return stat_line(own_pid, "treecap", 1) }
  if folder == "{own_pid}" and file == "smaps_rollup" { return rollup(900) }
  task = try @task(folder.to_int())
  space = @address_space_of(task)
  match file {
    "stat" => stat_line(
      task.pid,
      "task",
      task.parent,
      flags: if task.has_called_exec { 0 } else { 0x40 },
      resident_pages: space.resident_pages(),
      exit_signal: if task.loan == :clone { 0 } else { 17 },
    )
    "statm" => "9000 {space.resident_pages()} 0 121 0 76 0"
    "smaps_rollup" =>
      rollup(@pss_of(space), anonymous: @anonymous_kib_of(space), shared_kib: @shared_kib_of(space))
    "oom_score" => if task.loan == :vfork { "0\n" } else { "666\n" }
    else => none
  }
}

fn path_of(at: At) -> Text {
  :path(path) = at else panic("no folder is opened")
  "{path}"
}

pub FakeKernel is Fs {
  fn read(edit self, at: At, _max_bytes: Int) -> Fs.read {
    for event in @events.filter(event => event.read == @read_count) { @apply(event) }
    @read_count += 1
    contents = @contents(path_of(at)) else return :failed(:missing)
    :ok(contents.into_bytes())
  }

  fn list(self, at: At) -> Fs.list {
    if path_of(at) == "/proc" { :ok(@tasks.map(task => "{task.pid}")) } else { :failed(:missing) }
  }

  forward begin, write, list_with_stat, stat_path, prefetch, mkdir, mkdir_above, rename, remove
}
