// src/sampler.tests checks the charges of whole trees.
import system { FakeDisk }
import ./fake_proc { write_proc_file }
import ./helpers { id_of }

with Fs, Disk, FileInfo, FileControl = FakeDisk.new()

test "a clone shares its parent's memory if it has the same page counts, even at a later try" {
  clone = Stat {
    id: id_of(12),
    name: "list",
    parent: 11,
    has_called_exec: false,
    exits_with_sigchld: false,
  }

  pages = each(175, 176)
  write_proc_file(11, "statm", "250 175 163 121 0 76 0")
  write_proc_file(12, "statm", "250 {pages} 163 121 0 76 0")
  for seen in [175, 177, 175] {
    Fs.read.answer_next(:ok(concat(["250 {seen} 163 121 0 76 0"])))
  }

  expect borrows_parents_memory(clone) == (pages == 175)
}
