#!/usr/bin/env python3
"""A signal that's sent once reaches the real command once."""
import os
import random
import signal
import sys
import time
from subprocess import PIPE, check_output

from harness import (
    Shell, Terminal, finish, python, run_again_in_a_copy, run_tests, start, tests_in, treecap,
)

COUNT = """
wanted = [signal.Signals[sys.argv[1]]]
signal.pthread_sigmask(signal.SIG_BLOCK, wanted)
print("ready", flush=True)
count = 0
while signal.sigtimedwait(wanted, 0.4 if count else 10): count += 1
print(count)
"""


def times_received(name, send, options="--hard 1G", **popen):
    job = start(options, *python(COUNT), name, start_new_session=True, **popen)
    job.stdout.readline()
    send(job.pid, signal.Signals[name])
    return int(finish(job, 0)[0])


def test_signals_reach_the_command():
    for name in ["TERM", "INT", "HUP", "QUIT", "USR1", "USR2"]:
        script = f"trap 'exit 9' {name}; echo ready; for i in $(seq 999); do sleep 0.05; done"
        process = start("--hard 4G", "sh", "-c", script, start_new_session=True)
        process.stdout.readline()
        process.send_signal(getattr(signal, "SIG" + name))
        finish(process, 9)


def test_a_signal_to_the_job():
    assert [times_received(name, os.killpg) for name in ["SIGINT", "SIGTERM"]] == [1, 1]


def test_a_signal_to_treecap_alone():
    assert [times_received(name, os.kill) for name in ["SIGINT", "SIGTERM"]] == [1, 1]


# The main process and a helper each keep the name of every signal that they get. For each line of
# input, the main process waits for three and then for any repeat, and prints what both have had.
LISTENER = """
wanted = {signal.Signals[name] for name in sys.argv[2:]}
signal.pthread_sigmask(signal.SIG_BLOCK, wanted)
def received(wait):
    names = []
    while info := signal.sigtimedwait(wanted, 0.3 if len(names) >= 3 else wait):
        names.append(signal.Signals(info.si_signo).name)
    return sorted(names)

questions, ask = os.pipe()
if os.fork() == 0:
    os.close(ask)
    while os.read(questions, 1): print(*received(0), flush=True)
    os._exit(0)
if sys.argv[1] == "leaves": os.setpgid(0, 0)
print("ready", flush=True)
for _ in sys.stdin:
    print(*received(10), flush=True)
    os.write(ask, b".")
"""


def check_drawn_signals(options, names, main):
    """Each round sends a few different signals at once, each to the job or to treecap alone."""
    job = start(options, *python(LISTENER), main, *names, stdin=PIPE, start_new_session=True)
    job.stdout.readline()
    draw = random.Random(options + main)
    for _ in range(6):
        sends = [(name, draw.choice([os.kill, os.killpg])) for name in draw.sample(names, 3)]
        print(file=job.stdin, flush=True)
        for name, send in sends:
            send(job.pid, signal.Signals[name])
            time.sleep(draw.choice([0, 0.01, 0.05]))
        assert job.stdout.readline().split() == sorted(name for name, _ in sends), sends
        to_all = sorted(name for name, send in sends if send == os.killpg)
        assert job.stdout.readline().split() == to_all, sends
    finish(job, 0)


def test_any_signals_reach_the_command_once_and_a_helper_only_if_sent_to_the_job():
    names = ["SIGTERM", "SIGINT", "SIGHUP", "SIGQUIT", "SIGUSR1", "SIGUSR2"]
    check_drawn_signals("--hard 1G", names, main="stays")
    check_drawn_signals("--hard 1G --interval 1h", names, main="leaves")
    check_drawn_signals("--hard 1G --pause-at 1G", ["SIGALRM", "SIGRTMIN", "SIGTERM"], main="stays")


def test_a_signal_to_treecap_and_then_to_the_job_as_timeout_sends():
    def send(pid, number):
        os.kill(pid, number)
        os.killpg(pid, number)

    assert times_received("SIGTERM", send) == 1


def test_signals_to_the_job_in_quick_succession_each_arrive_once():
    def send(pid, number):
        for _ in range(10):
            os.killpg(pid, number)
            time.sleep(0.02)

    # Linux queues real-time signals, so the command can count every one.
    assert times_received("SIGRTMIN", send, "--hard 1G --pause-at 1G") == 10


def test_a_signal_that_treecap_was_started_ignoring():
    def ignore():
        signal.signal(signal.SIGINT, signal.SIG_IGN)

    for send in [os.kill, os.killpg]:
        assert times_received("SIGINT", send, preexec_fn=ignore) == 1


def test_a_signal_is_not_lost_if_the_witness_is_killed_or_stuck():
    for harm in [signal.SIGKILL, signal.SIGSTOP]:
        def send(pid, number):
            children = open(f"/proc/{pid}/task/{pid}/children").read().split()
            [witness] = [child for child in children if open(f"/proc/{child}/comm").read() == "sh\n"]
            os.kill(int(witness), harm)
            os.kill(pid, number)

        assert times_received("SIGTERM", send) == 1


def test_the_witness_leaves_no_zombie():
    script = f"""
import ctypes, subprocess
ctypes.CDLL(None).prctl(36, 1, 0, 0, 0)  # PR_SET_CHILD_SUBREAPER
for command in ["true", "./missing"]: subprocess.run({treecap("--hard 1G")!r} + [command])
print(open(f"/proc/self/task/{{os.getpid()}}/children").read())
"""
    assert check_output(python(script)) == b"\n"


def test_the_command_reads_the_terminal_and_gets_ctrl_c_once():
    script = """
import signal, sys
signal.pthread_sigmask(signal.SIG_BLOCK, [signal.SIGINT])
print(input().upper(), flush=True)
count = 0
while signal.sigtimedwait([signal.SIGINT], 0.5 if count else 60): count += 1
sys.exit(40 + count)
"""
    terminal = Terminal(treecap("--hard 4G", sys.executable, "-c", script))
    terminal.type("hello\n")
    terminal.shows("HELLO")
    terminal.type("\x03")
    assert terminal.wait() == 41


def test_job_control_in_an_interactive_shell():
    with open("job.py", "w") as job:
        job.write("import signal, sys\nprint(input().upper(), flush=True)\n" + COUNT)
    shell = Shell()

    # The command reads the terminal, and so does the other end of its pipe.
    shell.type("$T --hard 1G python3 job.py SIGINT | (head -n 2; head -n 1 /dev/tty | rev; cat)\n")
    shell.type("hello\n")
    shell.shows("ready")
    shell.type("pager\n")
    shell.shows("regap")
    shell.type("\x1a")
    shell.shows("Stopped")
    shell.type("kill -KILL %1; wait; echo step$((1))\n")
    shell.shows("step1")

    shell.type("$T --hard 1G python3 job.py SIGINT\nagain\n")
    shell.shows("ready")
    shell.type("\x1a")
    shell.shows("Stopped")
    shell.type("bg; sleep 0.3; kill -INT %%; wait; echo step$((1))\n")
    shell.shows("&\r\n1\r\n")
    shell.shows("step1")
    shell.exit()


run_tests(globals())
run_again_in_a_copy(tests_in(globals()))
