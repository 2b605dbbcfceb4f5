#!/usr/bin/env python3
"""A signal that's sent once reaches the real command once."""
import os
import signal

import harness
from harness import finish, python, run_tests, start

COUNT = """
wanted = [signal.Signals[sys.argv[1]]]
signal.pthread_sigmask(signal.SIG_BLOCK, wanted)
print("ready", flush=True)
count = 0
while signal.sigtimedwait(wanted, 0.4 if count else 10): count += 1
print(count)
"""


def times_received(name, send):
    job = start("--hard 1G", *python(COUNT), name, start_new_session=True)
    job.stdout.readline()
    send(job.pid, signal.Signals[name])
    return int(finish(job, 0)[0])


def test_a_signal_to_the_job():
    assert [times_received(name, os.killpg) for name in ["SIGINT", "SIGTERM"]] == [1, 1]


def test_a_signal_to_treecap_alone():
    assert [times_received(name, os.kill) for name in ["SIGINT", "SIGTERM"]] == [1, 1]


# Whatever runs this script may have left these ignored, which the commands would inherit.
for inherited in [signal.SIGINT, signal.SIGQUIT, signal.SIGHUP]:
    signal.signal(inherited, signal.SIG_DFL)
run_tests(globals())

# All of that holds too when treecap is left a child, and so hands the run to a copy of itself.
os.mkdir("in_a_copy")
os.chdir("in_a_copy")
harness.leave_the_program_a_child()
run_tests(globals())
