#!/usr/bin/env python3
"""Which real helpers are paused, and that each is resumed."""
import os
import re
import resource
import signal
import subprocess
import time

from harness import (
    Shell, finish, is_running, python, run, run_again_in_a_copy, run_tests, saved_report, start,
    state_of, wait_until,
)

OPTIONS = "--hard 1G --pause-at 250M --interval 20ms --grace 0s --report r.json"

# The main process runs each line that it reads, and answers with its value. It survives any signal
# that it can.
BOSS = """
for number in signal.valid_signals() - {signal.SIGKILL, signal.SIGSTOP}:
    signal.signal(number, lambda *_: None)

def clean_up(*_):
    time.sleep(0.3)
    open("cleaned up", "w").close()
    os._exit(0)

def have_a_child():
    if os.fork() == 0: os.execvp("sleep", ["sleep", "60"])

def outlive_boss(boss=os.getpid()):
    while os.getppid() == boss: time.sleep(0.01)
    time.sleep(0.1)
    print("finished", flush=True)
    os._exit(0)

for line in sys.stdin: print(eval(line), flush=True)
os._exit(0)  # Python's own exit drops the handlers, while treecap may still be holding a signal.
"""


def is_suspended(pid):
    return any(state_of(thread) == "T" for thread in os.listdir(f"/proc/{pid}/task"))


def pauses():
    return saved_report()["pauses"]


class Tree:
    """A run whose main process does as the test says."""

    def __init__(self, options=OPTIONS):
        # With no terminal, SIGINT and SIGQUIT are always passed on.
        self.process = start(options, *python(BOSS), stdin=subprocess.PIPE, start_new_session=True)
        self.pids = {}

    def ask(self, line):
        print(line, file=self.process.stdin, flush=True)
        return self.process.stdout.readline()

    def add(self, name, mib, more=""):
        self.pids[name] = int(self.ask(f"helper({name!r}, {mib}, {more})"))

    def end(self, name):
        self.ask(f"end([{self.pids.pop(name)}])")

    def suspended(self):
        return [name for name, pid in self.pids.items() if is_suspended(pid)]

    def settles_on(self, *names):
        """Waits until just these helpers are suspended, and checks that it stays so."""
        wait_until(lambda: self.suspended() == list(names))
        time.sleep(0.2)
        assert self.suspended() == list(names), self.suspended()

    def finish(self, code=0):
        return finish(self.process, code)


def tree_with_mid_paused(options=OPTIONS, more=""):
    tree = Tree(options)
    tree.add("big", 60)
    tree.add("mid", 40, more)
    tree.ask("hold(200)")
    tree.settles_on("mid")
    return tree


def test_a_build_finishes():
    with open("Makefile", "w") as makefile, open("job.py", "w") as job:
        makefile.write("all: a b c d e\n\t@echo built\na b c d e:\n\t@python3 job.py\n")
        job.write("""
import time
held = []
for _ in range(10):
    held.append(b'x' * (10 << 20))
    time.sleep(.04)
time.sleep(.3)
""")
    output, errors = run("--hard 400M --pause-at 150M --interval 20ms", "make", "-j5")
    assert output == "built\n" and errors.count("pausing") == 1, errors


def test_a_run_with_no_pauses():
    for options in [OPTIONS, "--hard 1G --report r.json"]:
        assert "paus" not in run(options, "true")[1] and pauses() == []


def test_who_is_paused():
    tree = Tree(OPTIONS + " --expend big --keep kept")
    for name, mib in [("big", 60), ("mid", 40), ("tiny", 0), ("kept", 30), ("frozen", 30)]:
        tree.add(name, mib)
    tree.add("parent", 30, "then=have_a_child")
    os.kill(tree.pids["frozen"], signal.SIGSTOP)
    tree.ask("hold(150)")
    tree.settles_on("mid", "frozen")
    tree.ask("held.clear()")
    tree.settles_on("frozen")
    _, errors = tree.finish()
    assert "pausing" in errors, errors
    assert re.search(r"^paused 1 helper, the longest for \d+\.\ds in all$", errors, re.M), errors
    [pause] = pauses()
    assert 200 <= pause.pop("paused_ms") < 5000
    assert pause == {"pid": tree.pids["mid"], "name": "mid", "times": 1}, pause


def test_a_helper_whose_first_thread_has_exited():
    tree = Tree()
    tree.add("big", 60)
    for name in ["mid", "frozen"]:
        tree.add(name, 40, "then=lose_first_thread")
        wait_until(lambda: state_of(tree.pids[name]) == "Z")
    os.kill(tree.pids["frozen"], signal.SIGSTOP)
    tree.settles_on("frozen")
    tree.ask("hold(200)")
    tree.settles_on("mid", "frozen")
    tree.ask("held.clear()")
    tree.settles_on("frozen")
    tree.finish()


def test_a_turn_passes_on_and_an_extra_one_comes():
    tree = Tree(OPTIONS + " --turn 3s")
    for name, mib in [("c", 30), ("a", 60), ("b", 45)]:
        tree.add(name, mib)
    tree.ask("hold(260)")
    tree.settles_on("c", "b")
    tree.end("a")
    tree.settles_on("c")
    tree.settles_on()
    tree.finish()
    assert [(pause["name"], pause["times"]) for pause in pauses()] == [("b", 1), ("c", 1)]


def test_a_paused_victim_cleans_up():
    options = "--hard 400M --pause-at 250M --interval 20ms --expend mid"
    tree = tree_with_mid_paused(options, "on_term=clean_up")
    tree.ask("hold(110)")
    wait_until(lambda: state_of(tree.pids["mid"]) == "Z")
    assert os.path.exists("cleaned up") and "stopping mid" in tree.finish()[1]


def test_a_paused_leftover_gets_its_grace_period():
    tree = Tree("--keep kept --hard 1G --pause-at 180M --grace 2s --interval 20ms")
    tree.add("big", 90)
    tree.add("mid", 40, "then=outlive_boss")
    tree.add("kept", 100)
    tree.settles_on("mid")
    print("os._exit(3)", file=tree.process.stdin, flush=True)
    assert tree.finish(3)[0] == "finished\n"


def test_orphans_take_turns_during_the_wait():
    tree = Tree("--keep kept --hard 1G --pause-at 180M --wait --interval 20ms")
    for name, mib in [("big", 60), ("mid", 40), ("kept", 200)]:
        tree.add(name, mib)
    print("os._exit(3)", file=tree.process.stdin, flush=True)
    tree.settles_on("mid")
    os.kill(tree.pids.pop("big"), signal.SIGKILL)
    tree.settles_on()
    for pid in tree.pids.values():
        os.kill(pid, signal.SIGKILL)
    tree.finish(3)


def test_a_helper_that_something_else_resumes_is_paused_again():
    tree = tree_with_mid_paused()
    os.kill(tree.pids["mid"], signal.SIGCONT)
    tree.settles_on("mid")
    tree.finish()


def test_a_failed_sample_resumes_a_helper_as_soon_as_it_can_be_told_from_a_stranger():
    """With no descriptor free, samples fail, but so does checking whose pid it is."""
    tree = tree_with_mid_paused()
    limits = resource.prlimit(tree.process.pid, resource.RLIMIT_NOFILE)
    resource.prlimit(tree.process.pid, resource.RLIMIT_NOFILE, (0, limits[1]))
    next(line for line in tree.process.stderr if "can't resume mid" in line)
    tree.ask("held.clear()")
    resource.prlimit(tree.process.pid, resource.RLIMIT_NOFILE, limits)
    tree.settles_on()
    tree.finish()


def test_a_signal_that_would_kill_treecap_ends_pausing():
    for name in ["TERM", "INT", "HUP", "QUIT", "ALRM", "XCPU", "RTMIN"]:
        tree = tree_with_mid_paused()
        tree.process.send_signal(getattr(signal, "SIG" + name))
        tree.settles_on()
        tree.finish()


def test_other_signals_do_not():
    tree = tree_with_mid_paused()
    for name in ["USR1", "USR2", "WINCH", "CONT", "URG", "PIPE"]:
        tree.process.send_signal(getattr(signal, "SIG" + name))
    time.sleep(0.2)
    tree.settles_on("mid")
    tree.finish()


def test_sigterm_does_not_wait_for_the_next_sample():
    tree = tree_with_mid_paused(OPTIONS.replace("20ms", "4s"))
    started = time.monotonic()
    tree.process.terminate()
    wait_until(lambda: not tree.suspended())
    assert time.monotonic() - started < 2
    tree.finish()


def test_a_helper_that_dies_while_paused_is_announced():
    tree = tree_with_mid_paused()
    pid = tree.pids["mid"]
    tree.end("mid")
    tree.settles_on()
    tree.end("big")
    print("os._exit(3)", file=tree.process.stdin, flush=True)
    _, errors = tree.finish(3)
    assert re.findall(".*died.*", errors) == [f"treecap: mid (pid {pid}) died while paused"], errors
    assert saved_report()["stops"] == []


def test_so_is_one_that_is_still_dying_when_it_is_resumed():
    # Freeing its memory takes so long that a sample sees the tree under the limit, or the run ends.
    for then in ["None", "os._exit(0)"]:
        tree = Tree("--hard 4G --pause-at 1100M --interval 1ms --grace 0s --keep kept")
        tree.add("big", 500)
        tree.add("mid", 450)
        tree.add("kept", 300)
        tree.settles_on("mid")
        tree.ask(f"os.kill({tree.pids['mid']}, signal.SIGKILL), {then}")
        wait_until(lambda: not is_running(tree.pids["mid"]))
        assert tree.finish()[1].count("died while paused") == 1


def write_waiter():
    """`./waiter MIB WORD` holds that memory until there's a file named go, and then prints the word."""
    with open("waiter", "w") as waiter:
        waiter.write("""#!/usr/bin/env python3
import os, sys, time
held = b'x' * (int(sys.argv[1]) << 20)
open(sys.argv[2], "w").close()
for _ in range(1200):
    if not os.path.exists("go"): time.sleep(.05)
os.write(1, sys.argv[2].encode() + b"\\n")
""")
    os.chmod("waiter", 0o755)


def logged(text):
    return os.path.exists("log") and text in open("log").read()


def let_waiters_finish():
    """Returns what the command printed."""
    time.sleep(0.3)
    open("go", "w").close()
    wait_until(lambda: logged("total\n"))
    return sorted(re.findall(r"^(?:A|B|end)$", open("log").read(), re.MULTILINE))


TWO_WAITERS = (
    "--hard 1G --pause-at 50M sh -c './waiter 80 A & ./waiter 60 B & wait; echo end' > log 2>&1"
)


def test_a_paused_helper_outlives_the_shell_that_disowned_its_job():
    write_waiter()
    shell = Shell()
    shell.type(f"$T {TWO_WAITERS} & disown\n")
    wait_until(lambda: logged("pausing"))
    shell.exit()
    assert let_waiters_finish() == ["A", "B", "end"], open("log").read()


def test_no_paused_helper_dies_however_its_job_loses_the_shell():
    jobs = [
        [f"$T {TWO_WAITERS}\n", "\x1a", "bg; disown\n"],
        [f"true | $T {TWO_WAITERS} | cat & disown\n"],
        [f"sh -c 'sleep 0.1 & exec \"$@\"' sh $T {TWO_WAITERS} & disown\n"],
        [f"($T {TWO_WAITERS}; true) & disown\n"],
        [f"trap '' USR1; $T {TWO_WAITERS} & disown\n", "kill -USR1 -$!\n"],
    ]
    for number, (line, *later_keys) in enumerate(jobs):
        os.mkdir(str(number))
        os.chdir(str(number))
        write_waiter()
        shell = Shell()
        shell.type(line)
        wait_until(lambda: logged("pausing"))
        for keys in later_keys:
            shell.type(keys)
            time.sleep(0.3)
        shell.exit()
        assert let_waiters_finish() == ["A", "B", "end"], (line, open("log").read())
        os.chdir("..")


def test_no_paused_helper_dies_when_a_group_that_the_command_made_loses_its_parent():
    script = "timeout 60 ./waiter 80 A & timeout 60 ./waiter 60 B & "
    script += "until [ -e A -o -e B ]; do sleep .1; done"
    for place, is_paused in [("env", True), ("setsid", False)]:
        os.mkdir(place)
        os.chdir(place)
        write_waiter()
        options = "--hard 1G --wait --pause-at 50M --interval 20ms"
        with open("log", "a") as log:
            job = start(options, place, "sh", "-c", script + "; sleep 1; echo end", stdout=log, stderr=log)
        wait_until(lambda: logged("end\n"))
        assert let_waiters_finish() == ["A", "B", "end"], (place, open("log").read())
        assert logged("pausing") == is_paused and job.wait() == 0, (place, open("log").read())
        os.chdir("..")


def test_a_job_that_no_shell_could_resume_still_ignores_ctrl_z():
    tree = tree_with_mid_paused()
    os.kill(tree.process.pid, signal.SIGTSTP)
    time.sleep(0.2)
    assert not is_suspended(tree.process.pid)
    tree.finish()


run_tests(globals())
run_again_in_a_copy([test_a_signal_that_would_kill_treecap_ends_pausing])
