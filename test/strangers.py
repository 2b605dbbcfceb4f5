#!/usr/bin/env python3
"""Real processes that the command didn't start are neither counted nor signaled."""
import os
import signal
import subprocess

from harness import PATIENCE, is_running, python, run_tests, saved_report, treecap

# Starts two strangers, each over the ceiling by itself, and then becomes treecap. One is its child
# from the start, and the other is once the command has ended its parent. A warning or a stop would
# leave a file, or end them.
STRANGERS = """
signal.signal(signal.SIGURG, lambda *_: open("warned", "w").close())
reader, writer = os.pipe()
parent = os.fork()
if parent == 0:
    os.write(writer, b"%d" % helper("orphan", 60))
    time.sleep(60)
    os._exit(0)
with open("strangers", "w") as file:
    print(int(os.read(reader, 99)), helper("inherited", 60), file=file)
os.execv(sys.argv[1], sys.argv[1:] + [str(parent)])
"""

COMMAND = """
os.kill(int(sys.argv[1]), signal.SIGKILL)
helper("leftover")
time.sleep(0.3)
hold(60)
time.sleep(60)
"""


def test_strangers_outlast_a_warning_a_stop_and_the_end_of_the_run():
    options = "--hard 50M --interval 10ms --grace 0s --keep leftover --report r.json"
    command = [*python(STRANGERS), *treecap(options, *python(COMMAND))]
    code = subprocess.run(command, timeout=PATIENCE).returncode
    strangers = [int(pid) for pid in open("strangers").read().split()]
    survivors = [pid for pid in strangers if is_running(pid)]
    for pid in survivors:
        os.kill(pid, signal.SIGKILL)

    assert code == 124 and survivors == strangers and not os.path.exists("warned")
    report = saved_report()
    assert [share["name"] for share in report["shares"]] == ["boss", "leftover"], report


def test_a_stranger_that_is_started_and_orphaned_between_samples_is_left_alone():
    shell = """
        (until [ -e started ]; do sleep 0.01; done; (sleep 60 & echo $! > pid); mv pid stranger) &
        exec "$@"
    """
    command = "touch started; until [ -e stranger ]; do sleep 0.01; done"
    watched = treecap("--hard 1G --interval 1h --grace 0s", "sh", "-c", "sleep 0.3; " + command)
    subprocess.run(["sh", "-c", shell, "sh", *watched], timeout=PATIENCE, check=True)
    stranger = int(open("stranger").read())
    assert is_running(stranger)
    os.kill(stranger, signal.SIGKILL)


run_tests(globals())
