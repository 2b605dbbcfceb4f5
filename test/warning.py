#!/usr/bin/env python3
"""The soft ceiling's warning reaches a real process that handles it, and harms no other."""
from harness import python, run, run_tests


def check_warning(options, name, count):
    script = f"""
unaware = helper("unaware")
warnings = []
signal.signal(signal.{name}, lambda *_: warnings.append(1))
hold(170)
for _ in range(3000):
    if warnings: break
    time.sleep(0.01)
time.sleep(0.3)
assert len(warnings) == 1 and os.waitpid(unaware, os.WNOHANG) == (0, 0)
end([unaware])
"""
    _, errors = run(options + " --interval 10ms", *python(script))
    assert f"sent {name} to {count} of 2 processes" in errors, errors


def test_the_default_warning():
    check_warning("--hard 200M", "SIGURG", count=2)


def test_a_signal_that_can_kill():
    check_warning("--hard 1G --soft 100M --warn-signal usr1", "SIGUSR1", count=1)


run_tests(globals())
