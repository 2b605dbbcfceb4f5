"""What the test scripts share. They run the built program, $PROGRAM, in an empty folder."""
import os
import pty
import re
import select
import subprocess
import sys
import time

PROGRAM = os.environ["PROGRAM"]
PATIENCE = 60  # seconds


def start(options, *command, **popen):
    popen = {"stdout": subprocess.PIPE, "stderr": subprocess.PIPE, "text": True, **popen}
    return subprocess.Popen([PROGRAM, *options.split(), *command], **popen)


def finish(process, code, input=None):
    """Waits for a run, checks its exit code, and returns its output and its errors."""
    try:
        output, errors = process.communicate(input, timeout=PATIENCE)
    finally:
        process.kill()
    assert process.returncode == code, (process.returncode, output, errors)
    return output, errors


def run(options, *command, code=0):
    return finish(start(options, *command), code)


def python(script):
    """A command that runs this script, with the names of hog.py."""
    folder = os.path.dirname(os.path.abspath(__file__))
    preamble = f"import sys; sys.path.append({folder!r}); from hog import *; rename('boss')\n"
    return sys.executable, "-B", "-c", preamble + script


def peak_of(errors):
    """Checks that a report's rows add up, and returns its total and its (name, size)s in MiB."""
    table = re.search(r"NAME\n(.* total)\n", errors, re.DOTALL)[1]
    rows = [line.split() for line in table.splitlines()]
    *shares, (_, total) = [(row[-1], int(row[0].replace(",", ""))) for row in rows]
    assert sum(kib for _, kib in shares) == total, errors
    return total / 1024, [(name, kib / 1024) for name, kib in shares]


def state_of(pid):
    """The letter that ps shows, which is X for a process that's gone."""
    try:
        with open(f"/proc/{pid}/stat") as stat:
            return stat.read().rsplit(") ", 1)[1][0]
    except (FileNotFoundError, ProcessLookupError):
        return "X"


def is_running(pid):
    return state_of(pid) not in "ZX"


def wait_until(condition):
    deadline = time.monotonic() + PATIENCE
    while not condition():
        assert time.monotonic() < deadline, "gave up waiting"
        time.sleep(0.01)


class Shell:
    """An interactive bash on a terminal of its own, in which $T is the program."""

    def __init__(self):
        self.pid, self.terminal = pty.fork()
        if self.pid == 0:
            env = {**os.environ, "T": PROGRAM, "HISTFILE": "", "TERM": "dumb"}
            os.execvpe("bash", ["bash", "--norc", "-i"], env)
        self.unread = ""

    def type(self, keys):
        os.write(self.terminal, keys.encode())

    def shows(self, text):
        """Waits for this text, and passes over all that comes before it."""
        while text not in self.unread:
            assert select.select([self.terminal], [], [], PATIENCE)[0], (text, self.unread)
            self.unread += os.read(self.terminal, 999).decode()
        self.unread = self.unread.split(text, 1)[1]

    def exit(self):
        self.type("exit\n")
        os.waitpid(self.pid, 0)
        os.close(self.terminal)


def leave_the_program_a_child():
    """From now on, starts the program in a process that already has a child."""
    global PROGRAM
    with open("launcher", "w") as launcher:
        launcher.write(f"""#!{sys.executable}
import os, sys
if os.fork() == 0: os._exit(0)
os.execv({PROGRAM!r}, sys.argv)
""")
    os.chmod("launcher", 0o755)
    PROGRAM = os.path.abspath("launcher")


def run_tests(names):
    """Runs each function whose name begins with test_, in a folder of its own."""
    for name, test in list(names.items()):
        if name.startswith("test_"):
            print(name, flush=True)
            os.mkdir(name)
            os.chdir(name)
            test()
            os.chdir("..")
