"""What the test scripts share. They run the built program, $PROGRAM, in an empty folder."""
import json
import os
import pty
import re
import select
import shlex
import signal
import subprocess
import sys
import time

PROGRAM = os.environ["PROGRAM"]
PATIENCE = 60  # seconds


def treecap(options, *command):
    """The program's command line. The options are split as a shell would, so they may be quoted."""
    return [PROGRAM, *shlex.split(options), *command]


def start(options, *command, **popen):
    popen = {"stdout": subprocess.PIPE, "stderr": subprocess.PIPE, "text": True, **popen}
    return subprocess.Popen(treecap(options, *command), **popen)


def finish(process, code, input=None):
    """Waits for a run, checks its exit code, and returns its output and its errors."""
    try:
        output, errors = process.communicate(input, timeout=PATIENCE)
    finally:
        process.kill()
    assert process.returncode == code, (process.returncode, output, errors)
    return output, errors


def run(options, *command, code=0, **popen):
    return finish(start(options, *command, **popen), code)


def python(script):
    """A command that runs this script, with the names of hog.py."""
    folder = os.path.dirname(os.path.abspath(__file__))
    preamble = f"import sys; sys.path.append({folder!r}); from hog import *; rename('boss')\n"
    return sys.executable, "-B", "-c", preamble + script


def peak_of(errors):
    """Checks that a report's rows add up, and returns its total and its (name, size)s in MiB."""
    table = re.search(r"NAME\n(.* total)\n", errors, re.DOTALL)[1]
    rows = [line.split() for line in table.splitlines()]
    *shares, (_, total) = [(row[-1], int(row[0].replace(",", ""))) for row in rows]
    assert sum(kib for _, kib in shares) == total, errors
    return total / 1024, [(name, kib / 1024) for name, kib in shares]


def saved_report():
    """What a run with `--report r.json` saved."""
    with open("r.json") as report:
        return json.load(report)


def state_of(pid):
    """The letter that ps shows, which is X for a process that's gone."""
    try:
        with open(f"/proc/{pid}/stat") as stat:
            return stat.read().rsplit(") ", 1)[1][0]
    except (FileNotFoundError, ProcessLookupError):
        return "X"


def is_running(pid):
    return state_of(pid) not in "ZX"


def wait_until(condition):
    deadline = time.monotonic() + PATIENCE
    while not condition():
        assert time.monotonic() < deadline, "gave up waiting"
        time.sleep(0.01)


class Terminal:
    """A command on a terminal of its own."""

    def __init__(self, command, **variables):
        self.pid, self.terminal = pty.fork()
        if self.pid == 0:
            os.execvpe(command[0], command, {**os.environ, **variables})
        self.unread = ""

    def type(self, keys):
        os.write(self.terminal, keys.encode())

    def shows(self, text):
        """Waits for this text, and passes over all that comes before it."""
        while text not in self.unread:
            assert select.select([self.terminal], [], [], PATIENCE)[0], (text, self.unread)
            self.unread += os.read(self.terminal, 999).decode()
        self.unread = self.unread.split(text, 1)[1]

    def wait(self):
        """Waits for the command to end, and returns its exit code."""
        _, status = os.waitpid(self.pid, 0)
        os.close(self.terminal)
        return os.waitstatus_to_exitcode(status)


class Shell(Terminal):
    """An interactive bash, in which $T is the program."""

    def __init__(self):
        super().__init__(["bash", "--norc", "-i"], T=PROGRAM, HISTFILE="", TERM="dumb")

    def exit(self):
        self.type("exit\n")
        self.wait()


def tests_in(names):
    return [test for name, test in names.items() if name.startswith("test_")]


def run_each(tests):
    # Whatever runs this script may have left these ignored, which treecap and its command would
    # inherit.
    for inherited in [signal.SIGINT, signal.SIGQUIT, signal.SIGHUP]:
        signal.signal(inherited, signal.SIG_DFL)
    for test in tests:
        print(test.__name__, flush=True)
        os.mkdir(test.__name__)
        os.chdir(test.__name__)
        test()
        os.chdir("..")


def run_tests(names):
    """Runs each function whose name begins with test_, in a folder of its own."""
    run_each(tests_in(names))


def run_again_in_a_copy(tests):
    """Runs these with treecap left a child, so that it hands each run to a copy of itself. That
    lasts to the end of the script."""
    global PROGRAM
    os.mkdir("in_a_copy")
    os.chdir("in_a_copy")
    with open("with_a_child", "w") as starter:
        starter.write(f"""#!{sys.executable}
import os, sys
if os.fork() == 0: os._exit(0)
os.execv({PROGRAM!r}, sys.argv)
""")
    os.chmod("with_a_child", 0o755)
    PROGRAM = os.path.abspath("with_a_child")
    run_each(tests)
