import system { FakeDisk }
import ./fake_proc { rollup, stat_line, write_proc_file }
import ./helpers { id_of }

with Fs, Disk, FileInfo, FileControl = FakeDisk.new()

test "no name can pass for the fields that follow it" (generated: Text) {
  name = each("cc1", "", "a) Z 1 (b", "two\nlines", generated[..])
  stat = parse_stat(12, stat_line(12, name, 5)) else panic("it's well formed")
  expect (stat.id, stat.name, stat.parent) == (id_of(12), name, 5)
  expect stat.state is :running and stat.resident_pages == 379
}

test "only running processes are listed" {
  write_proc_file(10, "stat", stat_line(10, "running", 1))
  write_proc_file(11, "stat", stat_line(11, "zombie", 1, state: "Z"))
  write_proc_file(12, "stat", stat_line(12, "threads live on", 1, state: "Z", threads: 2))
  write_proc_file(13, "stat", stat_line(13, "hidden", 1))
  io.make_folders("/proc/14")  // This one ended after the listing.
  io.make_folders("/proc/sys")
  Fs.denied = ["/proc/13/stat"]
  expect processes().map(process => process.id.pid) == [10, 12]
}

test "each measure of a process's memory has its swap" {
  write_proc_file(10, "smaps_rollup", rollup(775, swap_pss: 25, anonymous: 2000, shared_kib: 1500))
  expect usage(10)
    == Usage { proportional_kib: 800, anonymous_kib: 2025, max_shared_anonymous_kib: 1550 }
  expect usage(11) is none
}

test "memory is found after the first thread has exited" {
  for thread in [10, 11] { io.make_folders("/proc/10/task/{thread}") }
  io.save("/proc/10/task/11/smaps_rollup", rollup(300))
  expect usage(10)?.proportional_kib == 300
}

test "the command line is found after the first thread has exited" {
  write_proc_file(10, "cmdline", "")
  for thread in [10, 11] { io.make_folders("/proc/10/task/{thread}") }
  io.save("/proc/10/task/10/cmdline", "")
  expect arguments(10).is_empty()
  io.save("/proc/10/task/11/cmdline", "python3\0server.py\0")
  expect arguments(10) == ["python3", "server.py"]
}

test "a process is suspended if a thread of it is, even after the first has exited" {
  state = each("R", "S", "D", "T", "t")
  first = each(state, "Z")
  write_proc_file(10, "stat", stat_line(10, "p", 1, state: first, threads: 2))
  for thread in [10, 11, 12] { io.make_folders("/proc/10/task/{thread}") }
  io.save("/proc/10/task/10/stat", stat_line(10, "p", 1, state: first, threads: 2))
  io.save("/proc/10/task/12/stat", stat_line(12, "p", 1, state: state, threads: 2))
  expect is_suspended(processes()[0]) == (state is "T" | "t")
}

test "a file that can't be understood or read isn't taken for a process that ended" {
  write_proc_file(10, "stat", "10 (cut short) S 1")
  write_proc_file(10, "smaps_rollup", "Rss: 4 kB")
  expect processes() fails Malformed { pid: 10, .. }
  expect usage(10) fails Malformed { pid: 10, .. }

  Fs.read.answer_next(:failed(:other))
  expect usage(10) fails io.Error { reason: :other, .. }
}

test "page counts that are cut short are malformed" {
  write_proc_file(10, "statm", "250")
  expect page_counts(10) fails Malformed { pid: 10, file: "statm" }
}
