#!/usr/bin/env python3
"""What becomes of real helpers that outlive the main process."""
import os
import re

from harness import PATIENCE, finish, is_running, peak_of, python, run, run_tests, saved_report, start

OPTIONS = "--hard 200M --interval 10ms"


def stops_in_both_reports(errors):
    """Checks that the two reports list the same leftovers, and returns their (name, pid)s."""
    stops = saved_report()["stops"]
    assert all(stop["reason"] == "outlived_main" for stop in stops), stops
    listed = [(stop["process"]["name"], str(stop["process"]["pid"])) for stop in stops]
    line = r"^stopped (\S+) \(pid (\d+)\) at .*: it has outlived the main process$"
    assert re.findall(line, errors, re.MULTILINE) == listed, errors
    return listed


def test_a_leftover_that_is_stopped_is_in_both_reports():
    options = "--hard 100M --grace 1s --report r.json"
    output, errors = run(options, "sh", "-c", "sleep 30 & echo $!; sleep 0.01 & exit 3", code=3)
    assert stops_in_both_reports(errors) == [("sleep", output.strip())], errors


def test_a_helper_that_is_about_to_finish_may():
    output, _ = run(OPTIONS + " --grace 30s", "sh", "-c", "(sleep 0.3; echo last words) &")
    assert output == "last words\n", output


def test_so_may_one_that_it_starts_meanwhile():
    script = "(sleep 0.3; (sleep 0.3; echo last words) &) &"
    output, errors = run(OPTIONS + " --grace 30s", "sh", "-c", script)
    assert output == "last words\n", errors


def test_a_daemon_is_stopped_with_whatever_it_starts_at_sigterm():
    script = """
def start_heir(*_): print(helper("heir"), flush=True); os._exit(0)
print(helper("daemon", on_term=start_heir), helper("deaf", on_term=signal.SIG_IGN))
sys.exit(3)
"""
    output, errors = run(OPTIONS + " --grace 1s --report r.json", *python(script), code=3)

    # Samples show the heir while the deaf helper has its grace period.
    assert stops_in_both_reports(errors) == list(zip(["daemon", "deaf", "heir"], output.split()))
    assert errors.count("treecap: stopping") == 3, errors
    assert [is_running(pid) for pid in output.split()] == [False] * 3, output


def start_relay_race(options, legs):
    """Each process starts the next and exits, too soon for a sample to find it and signal it."""
    with open("relay", "w") as relay:
        relay.write("if [ $1 -gt 0 ]; then sh relay $(($1 - 1)) & else : > finished; fi")
    return start(options, "sh", "relay", str(legs))


def test_a_helper_that_keeps_forking_and_exiting_is_stopped():
    finish(start_relay_race(OPTIONS + " --grace 0s", legs=20000), 0)
    assert not os.path.exists("finished")


def test_wait_lasts_for_a_helper_that_keeps_forking_and_exiting():
    process = start_relay_race(OPTIONS + " --grace 0s --wait", legs=1000)
    process.wait(PATIENCE)
    assert os.path.exists("finished")
    finish(process, 0)


def test_a_thousand_helpers_are_all_counted_and_stopped():
    script = "for i in $(seq 1000); do sleep 99 & echo $!; done"
    output, errors = run("--hard 4G --grace 0s --top 2000 --report r.json", "sh", "-c", script)
    assert not any(is_running(pid) for pid in output.split())
    assert errors.count("treecap: stopping") == 1000
    assert sorted(pid for _, pid in stops_in_both_reports(errors)) == sorted(output.split())
    peak_of(errors)


def test_wait_lets_a_helper_finish():
    script = "(sleep 0.5; echo done) & exit 3"
    output, _ = run(OPTIONS + " --grace 0s --wait", "sh", "-c", script, code=3)
    assert output == "done\n", output


def test_wait_lasts_for_a_helper_whose_first_thread_has_exited():
    script = """
def work(): time.sleep(0.5); print("done", flush=True); os._exit(0)
if os.fork() == 0: lose_first_thread(then=work)
"""
    assert run(OPTIONS + " --grace 0s --wait", *python(script))[0] == "done\n"


def test_sigterm_ends_the_wait():
    process = start(OPTIONS + " --grace 0s --wait", "sh", "-c", "trap '' TERM; sleep 99 & echo $!")
    pid = int(process.stdout.readline())
    process.terminate()
    finish(process, 0)
    assert not is_running(pid)


run_tests(globals())
