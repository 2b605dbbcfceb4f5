#!/usr/bin/env python3
"""--on-warn starts a real shell at each warning."""
import os
import resource
import shlex
import signal
import subprocess

from harness import (
    PATIENCE, finish, is_running, python, run, run_again_in_a_copy, run_tests, saved_report, start,
    state_of, wait_until,
)

OPTIONS = "--hard 1G --soft 50M --interval 20ms"

# `logged` waits for the log to have that many lines, and then a little longer for any extra one.
PRELUDE = """
def lines(): return open("log").read().splitlines() if os.path.exists("log") else []
def logged(count):
    deadline = time.time() + 30
    while len(lines()) < count and time.time() < deadline: time.sleep(0.01)
    time.sleep(0.4)
    return lines()
def warn_again():
    held.clear(); time.sleep(0.4); hold(80)
"""


def on_warn(script, options=OPTIONS):
    return f"{options} --on-warn {shlex.quote(script)}"


def as_main(boss):
    return python(PRELUDE + boss)


def test_the_script_alone_gets_the_total_and_the_ceiling():
    boss = """
hold(80)
[(total, hard)] = map(str.split, logged(1))
print(51200 < int(total) < 122880, hard, "TREECAP_HARD_KIB" in os.environ)
"""
    script = 'echo "$TREECAP_TOTAL_KIB $TREECAP_HARD_KIB" >> log'
    output, errors = run(on_warn(script), *as_main(boss))
    assert output == "True 1048576 False\n" and "soft" in errors, (output, errors)


def test_it_gets_the_commands_variables_and_need_not_be_text():
    env = {**os.environ, "total": "a b", "STET_SECRET": "x", "TREECAP_HARD_KIB": "outer"}
    script = b'echo "$total,$STET_SECRET,$TREECAP_HARD_KIB,$0,$#,$(printf \xe9 | od -An -tx1)" > log'
    boss = "hold(80); print(logged(1), os.environ['TREECAP_HARD_KIB'])"
    output, _ = run(on_warn(os.fsdecode(script)), *as_main(boss), env=env)
    assert output == "['a b,,1048576,/bin/sh,0, e9'] outer\n", output


def test_it_runs_once_for_each_warning():
    boss = """
hold(80); logged(1)
hold(40); print(len(logged(1)))
warn_again(); print(len(logged(2)))
"""
    assert run(on_warn("echo warned >> log"), *as_main(boss))[0] == "1\n2\n"


def test_it_does_not_run_without_one():
    options = on_warn("echo warned >> log", "--hard 1G --interval 20ms")
    output, _ = run(options, *as_main("hold(80); print(logged(0))"))
    assert output == "[]\n" and not os.path.exists("log"), output


def test_it_leaves_the_commands_input_and_output_alone():
    script = r"cat >> log; printf 'from%s\n' script; printf 'to%s\n' errors >&2; echo ended >> log"
    boss = "hold(80); print(logged(1), input())"
    process = start(on_warn(script), *as_main(boss), stdin=subprocess.PIPE)
    output, errors = finish(process, 0, input="for the command\n")
    assert output == "['ended'] for the command\n", output
    assert "1 process\nfromscript\ntoerrors\n" in errors, errors


def test_it_runs_though_no_signal_was_sent_and_its_failure_is_ignored():
    boss = "hold(80); print(logged(1)); sys.exit(7)"
    options = on_warn("echo warned >> log; exit 3", OPTIONS + " --warn-signal usr1")
    output, errors = run(options, *as_main(boss), code=7)
    assert output == "['warned']\n" and "to 0 of 1" in errors, (output, errors)


def test_a_slow_one_does_not_delay_a_stop():
    script = """echo began >> log
        for i in $(seq 600); do [ -e go ] && break; sleep .05; done
        echo ended >> log"""

    # The fork comes first. A sample during a later one could read low, and bring a second warning.
    boss = """
pid = helper("hog", then=lambda: (logged(1), hold(200)))
hold(80)
print(os.waitstatus_to_exitcode(os.waitpid(pid, 0)[1]), lines())
open("go", "w").close()
print(logged(2))
"""
    options = "--hard 200M --soft 50M --grace 100ms --interval 20ms"
    output, errors = run(on_warn(script, options), *as_main(boss))
    assert output == "-15 ['began']\n['began', 'ended']\n" and "stopping" in errors, (output, errors)


# Leaves a child, and an orphan with a session of its own, each over the ceiling by itself. A warning
# would leave a file, and they all end by themselves after a minute.
STRANGERS = shlex.join(python("""
signal.signal(signal.SIGURG, lambda *_: open("warned", "w").close())
child = helper("child", 110)
if os.fork() == 0:
    os.setsid()
    print(child, helper("orphan", 110), os.getppid(), file=open("log", "a"), flush=True)
    os._exit(0)
time.sleep(60)
"""))


def test_nothing_that_it_starts_is_counted_signaled_or_waited_for():
    script = f"[ -e log ] && echo again >> log || exec {STRANGERS}"
    boss = "hold(80); logged(1); warn_again(); logged(2); sys.exit(3)"
    for ending in ["--wait", "--grace 0s"]:
        options = f"--hard 100M --soft 50M --pause-at 50M --interval 20ms --report r.json {ending}"
        process = start(on_warn(script, options), *as_main(boss), stdout=None, stderr=None)
        code = process.wait(PATIENCE / 2)
        strangers = [int(pid) for pid in open("log").readline().split()]
        states = [state_of(pid) for pid in strangers]
        for pid in filter(is_running, strangers):
            os.kill(pid, signal.SIGKILL)

        assert (code, states) == (3, ["S"] * 3) and not os.path.exists("warned"), (code, states)
        report = saved_report()
        assert [share["name"] for share in report["shares"]] == ["boss"], report
        assert report["stops"] == report["pauses"] == [], report
        os.remove("log")


def test_a_warning_that_comes_with_the_last_stop_still_runs_it():
    script = "sleep 0.5; echo $TREECAP_HARD_KIB > log # token"
    options = "--hard 1K --grace 0s --report r.json"
    _, errors = run(on_warn(script, options), *as_main("time.sleep(60)"), code=124)
    assert open("log").read() == "1\n"
    assert "token" not in errors + open("r.json").read(), errors


def test_it_gets_no_other_descriptor_and_the_command_no_new_one():
    reader, writer = os.pipe()
    boss = "hold(80); print(logged(1), sorted(map(int, os.listdir('/proc/self/fd'))))"
    script = "fds=$(cd /proc/self/fd; echo *); echo $fds > log"
    output, _ = run(on_warn(script), *as_main(boss), pass_fds=[writer])

    # Each listing also has the descriptor that it's read by.
    assert output == f"['0 1 2 3'] {sorted([0, 1, 2, 3, writer])}\n", output
    os.close(reader)
    os.close(writer)


def test_signals_to_a_process_group_do_not_pass_between_it_and_the_run():
    boss = """
signal.signal(signal.SIGINT, signal.SIG_IGN)
os.killpg(0, signal.SIGINT)
hold(80); logged(1); warn_again(); print(logged(2))
"""
    script = "echo warned >> log; kill -KILL 0"
    output, _ = run(on_warn(script), *as_main(boss), start_new_session=True)
    assert output == "['warned', 'warned']\n", output


def start_and_find_launcher(boss, options=OPTIONS):
    """Returns after the first warning's script. The boss goes on once it's sent a line."""
    boss = "hold(80); print(*logged(1), flush=True); input()\n" + boss
    script = "echo $$ $PPID >> log # token"
    process = start(on_warn(script, options), *as_main(boss), stdin=subprocess.PIPE)
    shell, launcher = map(int, process.stdout.readline().split())
    wait_until(lambda: state_of(shell) == "X")  # It isn't left a zombie.
    return process, launcher


def test_the_launcher_ends_even_if_treecap_is_killed():
    process, launcher = start_and_find_launcher("")
    process.kill()
    finish(process, -signal.SIGKILL)
    wait_until(lambda: not is_running(launcher))


def test_a_shell_that_cannot_start_is_announced_once_and_tried_again():
    boss = "warn_again(); logged(1); warn_again(); print(len(logged(1)), flush=True); input()\n"
    process, launcher = start_and_find_launcher(boss + "warn_again(); print(len(logged(2)))")
    limits = resource.prlimit(launcher, resource.RLIMIT_NOFILE)
    resource.prlimit(launcher, resource.RLIMIT_NOFILE, (3, limits[1]))
    print(file=process.stdin, flush=True)
    assert process.stdout.readline() == "1\n"
    resource.prlimit(launcher, resource.RLIMIT_NOFILE, limits)
    output, errors = finish(process, 0, input="\n")
    assert output == "2\n" and errors.count("soft ceiling") == 4, (output, errors)
    assert errors.count("can't start /bin/sh") == 1 and "token" not in errors, errors


def test_a_launcher_that_was_killed_is_announced_once():
    boss = "warn_again(); logged(1); warn_again(); logged(1); sys.exit(7)"
    process, launcher = start_and_find_launcher(boss, OPTIONS + " --pause-at 1G")
    os.kill(launcher, signal.SIGKILL)
    _, errors = finish(process, 7, input="\n")
    assert (errors.count("soft ceiling"), errors.count("can't start /bin/sh")) == (3, 1), errors


def test_a_launcher_that_is_stuck_does_not_delay_a_stop():
    boss = "warn_again(); hold(200); time.sleep(60)"
    process, launcher = start_and_find_launcher(boss, "--hard 200M --soft 50M --interval 20ms")
    os.kill(launcher, signal.SIGSTOP)
    try:
        print(file=process.stdin, flush=True)
        assert process.wait(PATIENCE / 2) == 124
    finally:
        os.kill(launcher, signal.SIGCONT)
    wait_until(lambda: len(open("log").readlines()) == 2)


run_tests(globals())
run_again_in_a_copy([
    test_nothing_that_it_starts_is_counted_signaled_or_waited_for,
    test_it_runs_once_for_each_warning,
])
