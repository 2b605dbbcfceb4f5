// Writes the files of /proc on a fake disk. A process's start time is its pid.
import io

pub fn stat_line(
  pid: Int,
  name: Str,
  parent: Int,
  state: Str = "S",
  threads: Int = 1,
  flags: Int = 0,
  handled_signals: Int = 0,
  resident_pages: Int = 379,
  exit_signal: Int = 17,
) -> Text {
  "{pid} ({name}) {state} {parent} 7 7 0 -1 {flags} 64 211 1 2 0 0 0 0 20 0 {threads} 0 "
    + "{pid} 2654208 {resident_pages} 18446744073709551615 1 2 3 0 0 0 0 0 {handled_signals} 1 0 0 "
    + "{exit_signal} 0\n"
}

pub fn rollup(pss: Int, swap_pss: Int = 0, anonymous: Int = 0, shared_kib: Int = 0) -> Text {
  """
    55ee64ac9000-7ffcea6f0000 ---p 00000000 00:00 0                          [rollup]
    Rss:              900000 kB
    Pss:                 {pss} kB
    Pss_Dirty:           112 kB
    Shared_Clean:          0 kB
    Shared_Dirty:        {shared_kib} kB
    Anonymous:           {anonymous} kB
    Swap:                  {swap_pss * 2} kB
    SwapPss:               {swap_pss} kB
    """
}

pub fn write_proc_file(pid: Int, file: Str, contents: Str) {
  io.make_folders("/proc/{pid}")
  io.save("/proc/{pid}/{file}", contents)
}
