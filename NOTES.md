# Notes

## Rules that must always hold
1. My main process is stopped only when it has passed its own limit, or the tree is over the hard ceiling and no expendable helper remains.
2. While my command runs, a helper is stopped only when the tree is over the hard ceiling. Helpers go in the order that I ranked them, the largest first within a rank, and never one that I asked to keep.
3. After each stop, memory is measured again before another victim is chosen.
4. A tree that stays over the hard ceiling loses a process, even if that process ignores SIGTERM, has left its parent or keeps forking. That goes by what samples show, and so not while they fail or treecap is suspended. A total is never less than the anonymous memory that any one process held throughout its sample.
5. The shares in the report add up exactly to the peak, and the peak is the largest total that was sampled.
6. A process that my command didn't start is never counted or signaled. That includes the `--on-warn` script, and all that it starts. treecap's own witness is only ended with the run.
7. A warning is never sent to a process that would die for lack of a handler.
8. A main process that stays over its own limit is stopped, however many helpers it forks or replaces.
9. No helper is left paused. Each one that treecap pauses is resumed in its turn, and at the latest before treecap exits, unless it crashes or is killed by a signal that it can't catch: SIGKILL, SIGABRT, SIGBUS, SIGFPE, SIGILL, SIGSEGV, SIGSTKFLT, SIGSYS or SIGTRAP. While no file can be opened, a paused helper waits for the next try, since its pid can't be told from a stranger's (rule 6). So it stays paused if that lasts to the end of the run.
10. My main process, kept helpers and processes that my command didn't start are never paused.
11. Pausing doesn't change rule 4, or how a victim is chosen. Paused helpers count as any others do.
12. The `--on-warn` script is started once for each warning, and at no other time.
13. A script that's slow or fails never delays a stop, and never changes the exit code.
14. A signal that I send once, to treecap or to its job, reaches my command once, within the limits that README.md gives.

## Other rules
- If the shell left treecap a child, as with `2> >(tee log)`, or if it's a container's first process, it hands the run to a second copy of itself, which `ps` names `exe`. The first only passes on signals and the exit code. Each has a witness, and holds a signal for 50 ms.
- A process is charged its Pss and its SwapPss, so being swapped out doesn't make a tree look smaller.
- The main process's own limit is `--hard` unless `--main-limit` is given, lower or higher. For that limit alone, it uses the larger of its share and its Anonymous plus SwapPss, even where forked helpers share them. A stop for that limit gives that amount, in its message and in both reports (as `process.kib` in the JSON).
- A process that this user can't inspect, such as a set-id one, is charged for all of its resident pages, and the report marks it. So two that share 100 MiB count as 200 MiB. A main process's own limit then goes by that charge.
- A child with memory of its own can be mistaken for one that shares its parent's only if it has that parent's exact page counts and hasn't called exec. It must also have been cloned to exit without SIGCHLD, or have an OOM score of 0, as with an `oom_score_adj` of -1000, or with under 0.1% of the RAM before Linux 5.9.
- A process that ends while a sample is being taken is charged nothing in it, and one that shrinks is read again and charged the smaller amount.
- If the shares have less anonymous memory than the processes are known to have taken for themselves, the rest is added to theirs, the largest first. What they still lack of any one process's anonymous memory is added to that one's. Reports and the choice of a victim go by those shares.
- A limit is passed only by going above it, and a stop needs two samples in a row that call for one, both taken after the last stop. So the peak may be above the ceiling although nothing was stopped.
- A helper that the user didn't rank is expendable, after all the ranked ones. The ranking holds even when a stream of first-ranked helpers shields a larger one.
- Of two helpers with the same rank and size, the younger goes first. `--keep` wins over `--expend`.
- Patterns are matched again in each sample. While a helper calls exec or exits it has no command line, so the last one that a sample saw is used.
- A stop is for one process. Its children stay in the tree, and are ranked for themselves.
- A stop sends SIGTERM and SIGCONT, and SIGKILL after the grace period. That period ends early if the tree grows by a further tenth of the hard ceiling.
- A process that can't be signaled, or outlives SIGKILL by 10 s, is announced and no longer counts as expendable. Its memory still counts.
- The warning goes to the whole tree. It's SIGURG by default, which a process that doesn't expect it ignores, unless it's being traced.
- After a warning, the tree has to fall below nine tenths of the soft ceiling before it's warned again.
- Helpers that outlive the main process, kept ones included, are stopped unless `--wait` is given. They get one grace period to finish before they're all stopped together. It ends early at the first sample that's over the hard ceiling. Any that samples miss, or that start after that, get SIGKILL alone. treecap says so if one can't be stopped.
- Each leftover that a sample showed and a signal then reached is in both reports once, after the other stops, as `outlived_main`. It has its share and the whole tree's total from the last sample before that signal. One that finishes by itself isn't listed, and those that no sample showed are only announced. None of them changes the exit code.
- `--wait` gives way to that if the main process was stopped, if treecap was sent SIGTERM, SIGINT, SIGHUP or SIGQUIT, or if the kept helpers pass the hard ceiling by themselves in two samples in a row.
- A signal to the job is still passed on if the main process has left treecap's process group. Whether it's passed on or not, it ends `--wait` and pausing as one to treecap does. One that comes in the instant between the witness's start and the command's is lost.
- A sample that fails doesn't end the run. The first is announced, and the report counts them all. If samples keep failing, the command runs on and no limit is enforced.
- A command that ends before the first sample has a peak of 0.
- Messages and reports show a process's name, and never its command line, which may hold secrets.
- A report file that can't be saved makes the exit code 125, and the message gives the code that it replaces.
- The command gets all of treecap's variables but those that begin with `STET_`. A script needs a `#!` line.

### Pausing
- Nothing is paused without `--pause-at`, which can't be above `--hard`. `--turn` alone does nothing.
- A helper is pausable if the sample shows it expendable, with a share above 16 MiB and no child, and it isn't already suspended or being stopped. One that a debugger holds counts as suspended, and a child that has exited doesn't count.
- Paused helpers wait in a line: the longest paused first, then the largest, then the oldest. That goes by the current pause, and by the share that a helper had when it joined.
- A turn lets one helper, and all that it starts, run on. That includes a descendant that loses its parent, if a sample showed it before then. Its descendants lose that cover when the helper ends.
- At each sample above `--pause-at`, those during a stop included, in this order:
  1. The turn of each helper that has ended passes to the first in line, or lapses if there's none.
  2. If the first in line has waited for `--turn`, and nobody was resumed from the head of the line in that time, it gets an extra turn. Resuming a victim doesn't restart that wait.
  3. If no helper has a turn, the largest pausable one gets it (the oldest in a tie), or else the first in line.
  4. Every pausable helper that no turn covers is paused.
- At each sample at or below `--pause-at`, all turns end and the first in line is resumed.
- A paused helper that something else resumes is paused again at the next sample, whatever its total, and keeps its place. That's still one pause in the reports. One that something else suspended is resumed only by a stop.
- A paused helper leaves the line and is resumed if it becomes a victim, if a sample shows it as kept, or if a turn comes to cover it.
- A failed sample resumes them all. The turns stay, and pausing goes on at the next sample.
- All are resumed at once, and pausing ends for good, when treecap gets SIGTERM, SIGINT, SIGHUP or SIGQUIT, when it begins to stop the main process, and when the leftovers' grace period begins. While `--wait` is waiting, pausing goes on. With a second copy in a terminal's foreground, a SIGINT or SIGQUIT to the first alone isn't passed on, and doesn't end it.
- With `--pause-at`, every other signal that would kill treecap, such as SIGALRM, but for those that rule 9 excepts, is treated as SIGTERM is: it's passed on, and ends pausing and `--wait`. Otherwise it would break rule 9.
- A helper that can't be paused, or whose process group is in another session and isn't that session's first, is announced once and runs on. It isn't tried again, but can still get a turn. One that can't be resumed is announced once, and tried again at each sample and at the end.
- treecap's group gets no anchor if it's already orphaned, as under `setsid`. If the anchor can't be started, nothing says so, and pausing goes on.
- A helper has died while paused if it's gone, or a signal is killing it, when treecap comes to resume it. That includes one that ended by itself just as it was paused, or between something else's SIGCONT and the next sample. It's announced under the name that it was first paused with, and isn't in the reports.
- The run's first pause is announced. The text report says how many helpers were paused, and the longest that one spent paused in all. The JSON's `pauses` has each of them, in the order in which they first joined the line, under the name that it had then. A pause isn't a stop, and doesn't change the exit code.

### The `--on-warn` script
- Each warning starts `/bin/sh -c SCRIPT`, after the signals and the message. That's so even if the signal reached no process, an earlier run hasn't ended, or the main process has.
- It runs in treecap's folder, with the command's variables, `TREECAP_TOTAL_KIB` and `TREECAP_HARD_KIB`. Those two replace any that treecap was given, for the script alone.
- Its input is empty, both of its outputs are treecap's standard error, and it gets none of treecap's other descriptors.
- Each run has a session of its own. So Ctrl-C doesn't reach it, its `kill 0` reaches nothing else, and it can't open /dev/tty.
- Neither `--wait` nor the leftovers' grace period waits for it, and it runs on after treecap has exited.
- The scripts' parent is a launcher: a copy of treecap, which `ps` names `exe`. It's started before the command, outside the tree, and ends when treecap does.
- The first time that the shell can't be started is announced, and it's tried again at each later warning. A launcher that didn't start, or was killed, is announced once at the next warning, and isn't replaced. One that something has suspended catches up when it's resumed, unless its pipe has filled, which is announced in the same way.
- Messages and reports never show the script. What the shell itself prints, as for a syntax error, is the script's own output.
