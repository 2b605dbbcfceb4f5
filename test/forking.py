#!/usr/bin/env python3
"""Real processes that keep forking short-lived workers are charged for what they hold."""
from harness import peak_of, python, run, run_tests


def grower(mib, worker_seconds):
    return f"""
import os, signal, time
signal.signal(signal.SIGCHLD, signal.SIG_IGN)
held, deadline = [], time.time() + 30
while time.time() < deadline:
    if len(held) < {mib // 5}: held.append(b'x' * (5 << 20))
    if not os.fork():
        time.sleep({worker_seconds})
        os._exit(0)
print('finished', flush=True)
os._exit(0)
"""


STEADY = """
import os, time
held = b'x' * (1000 << 20)
deadline = time.time() + 3
while time.time() < deadline:
    pid = os.fork()
    if not pid: os._exit(0)
    os.waitpid(pid, 0)
    time.sleep(.03)
print(len(open('log').readlines()))
"""


def test_a_helper_that_grows_while_it_forks_is_stopped():
    output, errors = run("--hard 1G", "sh", "-c", 'python3 -c "$0"; echo rc=$?', grower(2000, 0.1))
    assert output == "rc=143\n" and "stopping" in errors, (output, errors)
    assert 1024 < peak_of(errors)[0] < 1500, errors


def test_a_steady_process_that_forks_is_warned_once():
    options = "--hard 2G --soft 900M --interval 20ms --on-warn 'echo warned >> log'"
    output, _ = run(options, "python3", "-c", STEADY)
    assert output == "1\n", output


def test_helpers_that_pass_the_ceiling_only_together_lose_one_of_them():
    # Each helper either runs a program of its own, or is only a fork of the main process. Nothing
    # shows which pages a fork took before the first sample that has it, so that one waits for it.
    for begin in ["os.execvp('python3', ['python3', '-c', work])", "time.sleep(1); exec(work)"]:
        script = f"""
work = {grower(600, 0.02)!r}
for _ in range(2):
    if os.fork() == 0: {begin}
sys.exit(os.wait()[1])
"""
        _, errors = run("--hard 1G --grace 1s", *python(script), code=15)
        assert 1024 < peak_of(errors)[0] < 1300, errors


run_tests(globals())
