# Reviews

## 2027-01-06, at c359b03
I ran the built program on real processes. These were right: arguments, variables and names that aren't UTF-8, the edges of sizes and times, inherited limits and descriptors, `nohup`, standard error closed, full or held by Ctrl-S, a report through a link or into a missing folder, treecap inside treecap, three warnings' scripts writing to one log, 30 forks that share 200 MiB, and 2,000 leftovers. The shares added up wherever I checked. I didn't try other users, set-id programs, containers or swap.

Below, `./hog MIB SECONDS [WORD]` is a small program that takes that much memory, runs for that long, and then prints the word.

### Bugs, worst first
**1. A program built with AddressSanitizer is counted twice as it exits, so a tree that's under the ceiling is stopped.**

    cat > list.c <<'END'
    #include <stdlib.h>
    void **head;
    int main(void) { for (int i = 0; i < 5000000; i++) { void **n = calloc(1, 48); *n = head; head = n; } }
    END
    gcc -fsanitize=address -o list list.c
    treecap --hard 500M --keep list sh -c './list; echo list=$?'

- Right: `list=0`, exit code 0 and a peak of about 349 MiB, which is the most that `list` has resident when run alone. SPEC.md divides shared pages among their users, and rules 1 and 2 allow no stop under the ceiling.
- Seen: a peak of 695.3 MiB, with two rows named `list` of 355,742 KiB each. The main process was stopped, as "no expendable helper remains", and the exit code was 124.
- `treecap --hard 500M ./list` warned and stopped a helper named `list` in 3 runs of 3. With `ASAN_OPTIONS=detect_leaks=0` there's one row, and no warning or stop.

**2. Pausing gets a helper killed, and nothing says so.** In an interactive bash, type this, and the `exit` a second later:

    treecap --hard 1G --pause-at 50M --report r.json sh -c './hog 80 2 A & ./hog 60 2 B & wait; echo end' > log 2>&1 & disown
    exit

- Right: the log has `A`, `B` and `end`, as it does without `--pause-at`. The tree peaks at 141 MiB. README.md says that a paused build "runs slower but finishes", and that a pause isn't a stop.
- Seen: the paused helper dies, so `B` never comes. The report has one pause, no stop and exit code 0. With `nohup` it survives.
- It needs no terminal. This loses `B` too, and only with `--pause-at`:

      treecap --hard 1G --wait --pause-at 50M setsid sh -c 'timeout 60 ./hog 80 2 A & timeout 60 ./hog 60 2 B & sleep 1'

**3. Pausing a helper that `script` runs hangs the run for good.**

    treecap --hard 1G --pause-at 50M --turn 1s sh -c './hog 80 2 A & script -qec "exec ./hog 60 1 B" /dev/null; wait'

- Right: `A`, `B` and exit code 0 in a few seconds, as without `--pause-at`. README.md warns that a parent can see a pause, but the only stall that it allows ends at the next extra turn.
- Seen: `A` alone. After 12 s, when I ended it, both hogs had long exited and the tree used about 1 MiB, but `script` (util-linux) was still in state `T`, and treecap was still waiting.

**4. A steady tree that forks is warned again and again, and starts the script each time.** Run `treecap --hard 1200M --on-warn 'echo SCRIPT' python3 f.py`, where f.py is:

    import os, time
    x = b"x" * (1000 << 20)
    for _ in range(100):
        p = os.fork()
        if not p: os._exit(0)
        os.waitpid(p, 0); time.sleep(.03)

- Right: one warning and one script. NOTES.md says that the tree has to fall below nine tenths of the soft ceiling, here 864 MiB, before it's warned again, and this one holds 1,000 MiB throughout. README.md admits low totals during forks, but not a flood of warnings.
- Seen: 7 scripts. A like program with 60 forks, at `--hard 2G --soft 900M --interval 20ms`, got 60 warnings in 4 s.

**5. Some signals that can be caught kill treecap, and leave a helper paused.** Run this, and after a second send treecap SIGABRT, as a watchdog does:

    treecap --hard 1G --pause-at 50M sh -c './hog 60 9 & ./hog 60 9 & wait'

- Right: the helper is resumed. Rule 9 excepts only SIGKILL, and NOTES.md says that "every other signal that would kill treecap and can be caught" is passed on and ends pausing.
- Seen, when started by a script that lives on: treecap and the main process die, and one `hog` stays in state `T`. SIGSYS, SIGTRAP and SIGSTKFLT do the same. SIGALRM, SIGXCPU and SIGTERM are right.

### Gaps for the owner to decide
I saw each of these. README.md or NOTES.md already named all but the first.
- **Ctrl-Z lifts the ceiling.** It suspends treecap, but not a helper in a process group of its own, as under `timeout`. One took 500 MiB under `--hard 100M`, and kept it until `fg`.
- **Many small first-ranked helpers keep the tree over the ceiling for minutes.** With `--hard 500M --expend sleep`, 1,000 `sleep`s and `./hog 1000 400`, the tree stayed at twice the ceiling for 163 s before the hog was stopped. With 250 it took 19 s.
- **A stream of first-ranked helpers shields a large one.** With `--hard 100M --expend sleep`, one loop of `sleep 1` let `./hog 600 4` run to its end, while over 100 `sleep`s were stopped.
- **Memory that isn't mapped escapes.** 600 MiB written to a memfd under `--hard 100M` gave a peak of 10 MiB, and no warning.
- **A warning can end the command.** With `--soft 50M --warn-signal usr1`, `bash -c 'trap : EXIT; ./hog 100 1; echo end'` exited with 138.
- **Helpers can be left behind, paused or running.** That happened after SIGKILL to treecap, and when its limit on open files was cut to 0 during a run. The second was announced, but the exit code was 0.

### What's called proved
README.md said more than the claims in these places, and is corrected:
- That the last children are killed for 10 s. The claim accepts any 10 s of the run: a copy that counted them from the run's start still passed `stet prove`.
- That each request for the script gets one try. The claims allow a try that starts nothing.
- Who joins the line. No claim says that only those in the line are paused.
- That sampling goes on, and that each paused helper is sent SIGCONT. Neither covers a treecap that's suspended or killed, and nothing proves that a sample is accurate or that a paused job finishes (bugs 1 to 5).
