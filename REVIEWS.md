# Reviews

## 2027-01-06, at c359b03
I ran the built program on real processes. These were right: arguments, variables and names that aren't UTF-8, the edges of sizes and times, inherited limits and descriptors, `nohup`, standard error closed, full or held by Ctrl-S, a report through a link or into a missing folder, treecap inside treecap, three warnings' scripts writing to one log, 30 forks that share 200 MiB, and 2,000 leftovers. The shares added up wherever I checked. I didn't try other users, set-id programs, containers or swap.

Below, `./hog MIB SECONDS [WORD]` is a small program that takes that much memory, runs for that long, and then prints the word.

### Bugs, worst first
**1. A program built with AddressSanitizer is counted twice as it exits, so a tree that's under the ceiling is stopped.**

    cat > list.c <<'END'
    #include <stdlib.h>
    void **head;
    int main(void) { for (int i = 0; i < 5000000; i++) { void **n = calloc(1, 48); *n = head; head = n; } }
    END
    gcc -fsanitize=address -o list list.c
    treecap --hard 500M --keep list sh -c './list; echo list=$?'

- Right: `list=0`, exit code 0 and a peak of about 349 MiB, which is the most that `list` has resident when run alone. SPEC.md divides shared pages among their users, and rules 1 and 2 allow no stop under the ceiling.
- Seen: a peak of 695.3 MiB, with two rows named `list` of 355,742 KiB each. The main process was stopped, as "no expendable helper remains", and the exit code was 124.
- `treecap --hard 500M ./list` warned and stopped a helper named `list` in 3 runs of 3. With `ASAN_OPTIONS=detect_leaks=0` there's one row, and no warning or stop.

**2. Pausing gets a helper killed, and nothing says so.** In an interactive bash, type this, and the `exit` a second later:

    treecap --hard 1G --pause-at 50M --report r.json sh -c './hog 80 2 A & ./hog 60 2 B & wait; echo end' > log 2>&1 & disown
    exit

- Right: the log has `A`, `B` and `end`, as it does without `--pause-at`. The tree peaks at 141 MiB. README.md says that a paused build "runs slower but finishes", and that a pause isn't a stop.
- Seen: the paused helper dies, so `B` never comes. The report has one pause, no stop and exit code 0. With `nohup` it survives.
- It needs no terminal. This loses `B` too, and only with `--pause-at`:

      treecap --hard 1G --wait --pause-at 50M setsid sh -c 'timeout 60 ./hog 80 2 A & timeout 60 ./hog 60 2 B & sleep 1'

**3. Pausing a helper that `script` runs hangs the run for good.**

    treecap --hard 1G --pause-at 50M --turn 1s sh -c './hog 80 2 A & script -qec "exec ./hog 60 1 B" /dev/null; wait'

- Right: `A`, `B` and exit code 0 in a few seconds, as without `--pause-at`. README.md warns that a parent can see a pause, but the only stall that it allows ends at the next extra turn.
- Seen: `A` alone. After 12 s, when I ended it, both hogs had long exited and the tree used about 1 MiB, but `script` (util-linux) was still in state `T`, and treecap was still waiting.

**4. A steady tree that forks is warned again and again, and starts the script each time.** Run `treecap --hard 1200M --on-warn 'echo SCRIPT' python3 f.py`, where f.py is:

    import os, time
    x = b"x" * (1000 << 20)
    for _ in range(100):
        p = os.fork()
        if not p: os._exit(0)
        os.waitpid(p, 0); time.sleep(.03)

- Right: one warning and one script. NOTES.md says that the tree has to fall below nine tenths of the soft ceiling, here 864 MiB, before it's warned again, and this one holds 1,000 MiB throughout. README.md admits low totals during forks, but not a flood of warnings.
- Seen: 7 scripts. A like program with 60 forks, at `--hard 2G --soft 900M --interval 20ms`, got 60 warnings in 4 s.

**5. Some signals that can be caught kill treecap, and leave a helper paused.** Run this, and after a second send treecap SIGABRT, as a watchdog does:

    treecap --hard 1G --pause-at 50M sh -c './hog 60 9 & ./hog 60 9 & wait'

- Right: the helper is resumed. Rule 9 excepts only SIGKILL, and NOTES.md says that "every other signal that would kill treecap and can be caught" is passed on and ends pausing.
- Seen, when started by a script that lives on: treecap and the main process die, and one `hog` stays in state `T`. SIGSYS, SIGTRAP and SIGSTKFLT do the same. SIGALRM, SIGXCPU and SIGTERM are right.

### Gaps for the owner to decide
I saw each of these. README.md or NOTES.md already named all but the first.
- **Ctrl-Z lifts the ceiling.** It suspends treecap, but not a helper in a process group of its own, as under `timeout`. One took 500 MiB under `--hard 100M`, and kept it until `fg`.
- **Many small first-ranked helpers keep the tree over the ceiling for minutes.** With `--hard 500M --expend sleep`, 1,000 `sleep`s and `./hog 1000 400`, the tree stayed at twice the ceiling for 163 s before the hog was stopped. With 250 it took 19 s.
- **A stream of first-ranked helpers shields a large one.** With `--hard 100M --expend sleep`, one loop of `sleep 1` let `./hog 600 4` run to its end, while over 100 `sleep`s were stopped.
- **Memory that isn't mapped escapes.** 600 MiB written to a memfd under `--hard 100M` gave a peak of 10 MiB, and no warning.
- **A warning can end the command.** With `--soft 50M --warn-signal usr1`, `bash -c 'trap : EXIT; ./hog 100 1; echo end'` exited with 138.
- **Helpers can be left behind, paused or running.** That happened after SIGKILL to treecap, and when its limit on open files was cut to 0 during a run. The second was announced, but the exit code was 0.

### What's called proved
README.md said more than the claims in these places, and is corrected:
- That the last children are killed for 10 s. The claim accepts any 10 s of the run: a copy that counted them from the run's start still passed `stet prove`.
- That each request for the script gets one try. The claims allow a try that starts nothing.
- Who joins the line. No claim says that only those in the line are paused.
- That sampling goes on, and that each paused helper is sent SIGCONT. Neither covers a treecap that's suspended or killed, and nothing proves that a sample is accurate or that a paused job finishes (bugs 1 to 5).

## 2027-01-06, at b4cfbaa
A second review, on real processes, of what the first left out. These were right: finding the command in PATH, arguments that look like options, a name with control characters, a pattern against 100,000 arguments, reports to a pipe and to standard output, the script's output into a slow pipe, option errors (none showed the script), a terminal that closes, helpers under `strace -f`, 30 helpers that map one file, threads that spawn while others map memory, orphans that end along with the main process, a paused `go build`, and 22,000 samples with treecap staying near 3 MiB. I didn't try other users, processes that can't be inspected, a lowered `oom_score_adj`, containers or swap.

`./hog` is as above.

### Bugs, worst first
**1. A helper that keeps forking stays at twice the hard ceiling, and nothing is stopped.** Run `treecap --hard 1G sh -c 'python3 g.py; echo rc=$?'`, where g.py grows while it forks short-lived workers:

    import os, signal, time
    signal.signal(signal.SIGCHLD, signal.SIG_IGN)
    x = []
    for i in range(1000):
        if i < 400: x.append(b"x" * (5 << 20))
        if not os.fork(): time.sleep(.1); os._exit(0)
    print("finished", flush=True); os._exit(0)

- Right: a stop soon after 1 GiB. By rule 4, a tree that stays over the hard ceiling loses a process, and this one holds 2,000 MiB for about the last 10 s of its 20 (`AnonPages` in /proc/meminfo agreed). README.md admits low totals during forks, but not that the ceiling then goes unenforced.
- Seen: `finished`, `rc=0` and no stop for the ceiling, in 4 runs of 4. Three reported a peak under the ceiling. One of those, with 783.1 MiB, never even warned.
- It's stopped at 1.0 GiB if a sleep replaces the fork, and at 1.1 GiB if it's the main process.

**2. One signal to the job reaches the command twice, which cuts its cleanup short.** In an interactive bash, type this, and the `kill` a second later:

    cat > c.py <<'END'
    import time
    try: time.sleep(9)
    finally: time.sleep(.5); print("cleaned up")
    END
    treecap --hard 1G python3 c.py &
    kill -INT %1

- Right: `cleaned up`, as without treecap. One signal was sent, and README.md itself treats getting Ctrl-C twice as a harm.
- Seen: no `cleaned up`. With `killpg` from a script, as a CI runner cancels a job, the cleanup finished in 0 runs of 10, and in 10 of 10 without treecap.
- A command that counts its signals got two SIGTERMs from `kill %1`, and two from `timeout` in 2 runs of 3. With `2> >(cat)`, which brings in the second copy, it got three from one `killpg`.

**3. A kept leftover gets no grace period if another leftover is over the ceiling.**

    treecap --hard 100M --keep perl sh -c "perl -E 'sleep 1; say q(saved)' & ./hog 300 9 &"

- Right: `saved`. NOTES.md gives leftovers, "kept ones included", one grace period to finish, with no exception. Stopping `hog` alone would have met the ceiling.
- Seen: both were stopped at once, the 4 MiB `perl` too, as "it has outlived the main process". Its output was lost, and the exit code was 0. With `./hog 50 9`, it prints `saved`.

**4. Pausing ends a helper that gdb runs.** This is kin to the first review's bugs 2 and 3.

    treecap --hard 1G --pause-at 50M sh -c './hog 80 2 A & gdb -batch -ex run --args ./hog 60 2 B; wait'

- Right: `A` and `B`, as without `--pause-at`. README.md warns that a parent can see a pause, but says that the build "runs slower but finishes".
- Seen: gdb says `Program received signal SIGSTOP` and quits, and `B` never comes. The report has one pause and no stop, and the exit code is 0.

**5. A command that was to ignore SIGPIPE dies of it.**

    trap '' PIPE
    treecap --hard 1G sh -c 'sleep .3; echo progress; echo saved >&2' | true

- Right: a write error, `saved` and exit code 0, as without treecap. The caller chose that a closed pipe shouldn't end the command, and an ignored SIGINT, SIGTERM or SIGALRM does stay ignored.
- Seen: no `saved`, and exit code 141. The command's `SigIgn` in /proc shows that SIGXFSZ and SIGCHLD are reset too.

**6. The default warning hangs a main process that has called `ptrace(PTRACE_TRACEME)`,** as some programs do to detect a debugger. Run `treecap --hard 100M ./tm`, where `tm` makes that call, takes 90 MiB and sleeps for 1 s.

- Right: a warning, and exit code 0 after a second. NOTES.md says that a process that doesn't expect SIGURG ignores it.
- Seen: the warning, and then nothing until I killed treecap after 5 s.

### Gaps for the owner to decide
I saw each of these. None breaks the letter of README.md or NOTES.md.
- **`--keep SCRIPT` silently misses many scripts.** `--keep save_results.pl` kept `./save_results.pl`. Renamed, and with `--keep save_all_results.pl`, the same script was the victim. Its name is cut to 15 bytes, and "its program's file name" means the interpreter's. A script with `#!/usr/bin/env python3` is missed even with a short name. `'*save_all_results.pl*'` works.
- **Pausing makes a worker pool take minutes.** A `multiprocessing.Pool` of eight 50 MiB workers did 80 short jobs in 1.2 s. With `--hard 1G --pause-at 300M` it took 211 s, one `--turn` for each paused worker, and the peak was the same.
- **Each grace period allows another tenth of growth.** Thirty helpers that each grow to 400 MiB peaked at 4.3 GiB under `--hard 4G`, and at 7.8 GiB if they ignored SIGTERM.
- **A handler doesn't make a warning safe.** `--warn-signal usr2` crashed Java 17 with SIGSEGV. `usr1` made Node open its debugger on port 9229, through which a local user could run code. README.md names only bash.
- **SIGTERM doesn't shorten the leftovers' grace period.** With `--grace 15s` and a leftover `sleep`, treecap ran on for 14 s after it.
- **`--wait` can outlast the tree by an interval.** With `--interval 10s`, a helper that ran for 0.5 s held treecap for 10 s.
- **A command that suspends itself doesn't give the shell back.** In `treecap --hard 1G node`, it took a second Ctrl-Z.
