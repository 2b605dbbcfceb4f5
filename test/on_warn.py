#!/usr/bin/env python3
"""--on-warn starts a real shell at each warning."""
import os
import subprocess

from harness import PROGRAM, finish, python, run_tests

OPTIONS = "--hard 1G --soft 50M --interval 20ms"

# `logged` waits for the log to have that many lines, and then a little longer for any extra one.
PRELUDE = """
def lines(): return open("log").read().splitlines() if os.path.exists("log") else []
def logged(count):
    deadline = time.time() + 30
    while len(lines()) < count and time.time() < deadline: time.sleep(0.01)
    time.sleep(0.4)
    return lines()
"""


def start(script, boss, options=OPTIONS, **popen):
    popen = {"stdout": subprocess.PIPE, "stderr": subprocess.PIPE, "text": True, **popen}
    command = [PROGRAM, *options.split(), "--on-warn", script, *python(PRELUDE + boss)]
    return subprocess.Popen(command, **popen)


def run(script, boss, options=OPTIONS, code=0, **popen):
    return finish(start(script, boss, options, **popen), code)


def test_the_script_alone_gets_the_total_and_the_ceiling():
    boss = """
hold(80)
[(total, hard)] = map(str.split, logged(1))
print(51200 < int(total) < 122880, hard, "TREECAP_HARD_KIB" in os.environ)
"""
    output, errors = run('echo "$TREECAP_TOTAL_KIB $TREECAP_HARD_KIB" >> log', boss)
    assert output == "True 1048576 False\n" and "soft" in errors, (output, errors)


def test_it_gets_the_commands_variables_and_need_not_be_text():
    env = {**os.environ, "total": "a b", "STET_SECRET": "x", "TREECAP_HARD_KIB": "outer"}
    script = b'echo "$total,$STET_SECRET,$TREECAP_HARD_KIB,$0,$#,$(printf \xe9 | od -An -tx1)" > log'
    output, _ = run(script, "hold(80); print(logged(1), os.environ['TREECAP_HARD_KIB'])", env=env)
    assert output == "['a b,,1048576,/bin/sh,0, e9'] outer\n", output


def test_it_runs_once_for_each_warning():
    boss = """
hold(80); logged(1)
hold(40); print(len(logged(1)))
held.clear(); time.sleep(0.4)
hold(80); print(len(logged(2)))
"""
    assert run("echo warned >> log", boss)[0] == "1\n2\n"


def test_it_does_not_run_without_one():
    output, _ = run("echo warned >> log", "hold(80); print(logged(0))", "--hard 1G --interval 20ms")
    assert output == "[]\n" and not os.path.exists("log"), output


def test_it_leaves_the_commands_input_and_output_alone():
    script = r"cat >> log; printf 'from%s\n' script; printf 'to%s\n' errors >&2; echo ended >> log"
    process = start(script, "hold(80); print(logged(1), input())", stdin=subprocess.PIPE)
    output, errors = finish(process, 0, input="for the command\n")
    assert output == "['ended'] for the command\n", output
    assert "1 process\nfromscript\ntoerrors\n" in errors, errors


def test_it_runs_though_no_signal_was_sent_and_its_failure_is_ignored():
    boss = "hold(80); print(logged(1)); sys.exit(7)"
    output, errors = run("echo warned >> log; exit 3", boss, OPTIONS + " --warn-signal usr1", code=7)
    assert output == "['warned']\n" and "to 0 of 1" in errors, (output, errors)


def test_a_slow_one_does_not_delay_a_stop():
    script = """echo began >> log
        for i in $(seq 600); do [ -e go ] && break; sleep .05; done
        echo ended >> log"""
    boss = """
hold(80); logged(1)
pid = helper("hog", then=lambda: hold(200))
print(os.waitstatus_to_exitcode(os.waitpid(pid, 0)[1]), lines())
open("go", "w").close()
print(logged(2))
"""
    output, errors = run(script, boss, "--hard 200M --soft 50M --grace 100ms --interval 20ms")
    assert output == "-15 ['began']\n['began', 'ended']\n" and "stopping" in errors, (output, errors)


run_tests(globals())
