"""What the test scripts share. They run the built program, $PROGRAM, in an empty folder."""
import os
import subprocess
import time

PROGRAM = os.environ["PROGRAM"]
PATIENCE = 60  # seconds


def start(options, *command, **popen):
    popen = {"stdout": subprocess.PIPE, "stderr": subprocess.PIPE, "text": True, **popen}
    return subprocess.Popen([PROGRAM, *options.split(), *command], **popen)


def finish(process, code, input=None):
    """Waits for a run, checks its exit code, and returns its output and its errors."""
    try:
        output, errors = process.communicate(input, timeout=PATIENCE)
    finally:
        process.kill()
    assert process.returncode == code, (process.returncode, output, errors)
    return output, errors


def run(options, *command, code=0):
    return finish(start(options, *command), code)


def wait_until(condition):
    deadline = time.monotonic() + PATIENCE
    while not condition():
        assert time.monotonic() < deadline, "gave up waiting"
        time.sleep(0.01)


def run_tests(names):
    """Runs each function whose name begins with test_, in a folder of its own."""
    for name, test in names.items():
        if name.startswith("test_"):
            print(name, flush=True)
            os.mkdir(name)
            os.chdir(name)
            test()
            os.chdir("..")
