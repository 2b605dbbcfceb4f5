# Notes

README.md defines the terms, and has the program's limits.

## Rules that must always hold
1. My main process is stopped only when it has passed its own limit, or the tree is over the hard ceiling and no expendable helper remains. If it stays over its own limit it is stopped, however many helpers it forks or replaces.
2. While my command runs, a helper is stopped only when the tree is over the hard ceiling. Helpers go in the order that I ranked them, the largest first within a rank, and never one that I asked to keep. Paused helpers count, and are chosen, as any others are.
3. After each stop, memory is measured again before another victim is chosen.
4. A tree that stays over the hard ceiling loses a process, even if that process is paused, ignores SIGTERM, has left its parent or keeps forking. That goes by what samples show, and so not while they fail or treecap is suspended. A total is never less than the anonymous memory that any one process held throughout its sample.
5. The shares in the report add up exactly to the peak, and the peak is the largest total that was sampled.
6. A process that my command didn't start is never counted, paused or signaled. That includes the `--on-warn` script, and all that it starts. treecap's own witness is only ended with the run.
7. A warning is never sent to a process that would die for lack of a handler.
8. My main process and kept helpers are never paused.
9. No helper is left paused. Each one that treecap pauses is resumed in its turn, and at the latest before treecap exits, unless it crashes or is killed by a signal that it can't catch: SIGKILL, SIGABRT, SIGBUS, SIGFPE, SIGILL, SIGSEGV, SIGSTKFLT, SIGSYS or SIGTRAP. While no file can be opened, a paused helper waits for the next try, since its pid can't be told from a stranger's (rule 6). So it stays paused if that lasts to the end of the run.
10. The `--on-warn` script is started once for each warning, and at no other time. One that's slow or fails never delays a stop, and never changes the exit code.
11. A signal that I send once, to treecap or to its job, reaches my command once, within the limits that README.md gives.

## Other rules

### Running the command
- The command gets all of treecap's variables but those that begin with `STET_`. A script needs a `#!` line.
- If the shell left treecap a child, as with `2> >(tee log)`, or if it's a container's first process, it hands the run to a second copy of itself, which `ps` names `exe`. The first only passes on signals and the exit code. Each has a witness, and holds a signal for 50 ms.
- A signal to the job is still passed on if the main process has left treecap's process group. One that comes in the instant between the witness's start and the command's is lost.
- treecap is *asked to end* when it or its job gets SIGTERM, SIGINT, SIGHUP or SIGQUIT, whether that's passed on or not. With `--pause-at`, every other signal that would kill it and can be caught, such as SIGALRM, is treated as SIGTERM is. With a second copy in a terminal's foreground, a SIGINT or SIGQUIT to the first alone doesn't count.

### Measuring
- A process is charged its Pss and its SwapPss, so being swapped out doesn't make a tree look smaller. Its anonymous memory is its Anonymous plus its SwapPss.
- A process that this user can't inspect, such as a set-id one, is charged for all of its resident pages, and the report marks it. So two that share 100 MiB count as 200 MiB. A main process's own limit then goes by that charge.
- A child is taken to share its parent's address space only if it has that parent's exact page counts and hasn't called exec. It must also have been cloned to exit without SIGCHLD, or have an OOM score of 0, as it does after vfork. A child with memory of its own can meet that too, with an `oom_score_adj` of -1000, or with under 0.1% of the RAM before Linux 5.9.
- A process that ends while a sample is being taken is charged nothing in it, and one that shrinks is read again and charged the smaller amount.
- If the shares have less anonymous memory than the processes are known to have taken for themselves, the rest is added to theirs, the largest first. What they still lack of any one process's anonymous memory is added to that one's. Reports and the choice of a victim go by those shares. A helper that has never called exec, and has had forks in every sample, is known to have taken only what it has grown by.
- A sample that fails doesn't end the run. The first is announced, and the report counts them all.

### Stopping
- A limit is passed only by going above it. One sample isn't enough for a stop, so the peak may be above the ceiling although nothing was stopped.
- Of two helpers with the same rank and size, the younger goes first.
- Patterns are matched again in each sample. While a helper calls exec or exits it has no command line, so the last one that a sample saw is used.
- A stop is for one process. Its children stay in the tree, and are ranked for themselves.
- SIGTERM comes with SIGCONT. SIGKILL comes before the grace period is up if the tree grows by a further tenth of the hard ceiling.
- A process that treecap gives up on is announced, and its memory still counts.

### Leftovers
- The leftovers, kept ones included, are all stopped together after their grace period. Any that samples miss, or that start after that, get SIGKILL alone. treecap says so if one can't be stopped.
- A leftover's stop has its share and the whole tree's total from the last sample before its signal. No leftover changes the exit code.
- `--wait` gives way to stopping them if the main process was stopped, if treecap is asked to end, or if the kept helpers pass the hard ceiling by themselves in two samples in a row.

### Reports
- A stop for the main process's own limit gives the larger of its share and its anonymous memory, in its message and in both reports (as `process.kib` in the JSON).
- The text report says how many helpers were paused, and the longest that one spent paused in all. The JSON's `pauses` has them in the order in which they first joined the line, under the names that they had then.
- A command that ends before the first sample has a peak of 0.
- Messages and reports show a process's name, and never its command line, which may hold secrets.
- A report file that can't be saved makes the exit code 125, and the message gives the code that it replaces.

### Pausing
- A helper that's already suspended, as by a debugger, or is being stopped, isn't pausable. A child that has exited doesn't keep its parent from being paused.
- The line has the longest paused first, then the largest, then the oldest. That goes by the current pause, and by the share that a helper had when it joined.
- A turn covers a descendant that loses its parent, if a sample showed it before then. Descendants lose that cover when the turn's helper ends.
- At each sample above `--pause-at`, those during a stop or `--wait` included, in this order:
  1. The turn of each helper that has ended passes to the first in line, or lapses if there's none.
  2. If the first in line has waited for `--turn`, and nobody was resumed from the head of the line in that time, it gets an extra turn. Resuming a victim doesn't restart that wait.
  3. If no helper has a turn, the largest pausable one gets it (the oldest in a tie), or else the first in line.
  4. Every pausable helper that no turn covers is paused.
- At each sample at or below `--pause-at`, all turns end and the first in line is resumed.
- A paused helper that something else resumes is paused again at the next sample, whatever its total, and keeps its place. That's still one pause in the reports.
- A paused helper leaves the line and is resumed if it becomes a victim, if a sample shows it as kept, or if a turn comes to cover it.
- A failed sample resumes them all. The turns stay, and pausing goes on at the next sample.
- All are resumed at once, and pausing ends for good, when treecap is asked to end, when it begins to stop the main process, and when the leftovers' grace period begins.
- A helper that can't be paused is announced once and runs on. It isn't tried again, but can still get a turn. One that can't be resumed is announced once, and tried again at each sample and at the end.
- treecap's process group gets no anchor if nothing ties it to its session (see src/anchor.stet), as under `setsid`. If the anchor can't be started, nothing says so, and pausing goes on.
- A helper has died while paused if treecap didn't stop it, and it's gone or a signal is killing it when treecap comes to resume it. That includes one that ended by itself just as it was paused, or between something else's SIGCONT and the next sample. It's announced once, under the name that it was first paused with, and its death isn't in the reports.

### Warnings and the `--on-warn` script
- After a warning, the tree has to fall below nine tenths of the soft ceiling before it's warned again.
- The script starts after the signals and the message. That's so even if the signal reached no process, an earlier run hasn't ended, or the main process has.
- Its two variables are whole numbers, from the sample that brought the warning. They replace any of those names that treecap was given, for the script alone.
- Each run has a session of its own, so its `kill 0` reaches nothing else. It gets none of treecap's other descriptors.
- The first time that the shell can't be started is announced, and it's tried again at each later warning.
- The launcher ends when treecap does. One that didn't start, or was killed, is announced only once. One that something has suspended catches up when it's resumed, unless its pipe has filled, which is announced in the same way.
- What the shell itself prints, as for a syntax error, is the script's own output, and may show the script.
