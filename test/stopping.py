#!/usr/bin/env python3
"""Which real processes are stopped at the hard ceiling."""
import os
import re

from harness import finish, peak_of, python, run, run_tests, saved_report, start, wait_until

OPTIONS = "--hard 200M --interval 10ms"


def stopped(errors):
    return re.findall(r"^stopped (\S+)", errors, re.MULTILINE)


# The three helpers fit until the main process grows. Losing any one of them is then enough.
THREE_HELPERS = """
pids = {helper("small", 40), helper("large", 70), helper("medium", 60)}
hold(35)
pids.remove(os.wait()[0])
time.sleep(0.3)
end(pids)
"""


def test_only_the_largest_helper_goes():
    assert stopped(run(OPTIONS, *python(THREE_HELPERS))[1]) == ["large"]


def test_the_json_report():
    _, errors = run(OPTIONS + " --top 1 --report r.json", *python(THREE_HELPERS))
    report = saved_report()
    assert sum(share["kib"] for share in report["shares"]) == report["peak_kib"] > 200 << 10
    assert report["peak_kib"] / 1024 == peak_of(errors)[0] and report["exit_code"] == 0
    assert [share["name"] for share in report["shares"]][:2] == ["large", "medium"], report
    [stop] = report["stops"]
    assert (stop["process"]["name"], stop["reason"]) == ("large", "over_ceiling"), stop


def test_rank_comes_before_size():
    _, errors = run(OPTIONS + " --expend sm* --expend large", *python(THREE_HELPERS))
    assert stopped(errors) == ["small"], errors


def test_a_kept_helper_is_passed_over():
    assert stopped(run(OPTIONS + " --keep large", *python(THREE_HELPERS))[1]) == ["medium"]


def test_a_second_keep_pattern_is_heeded():
    with open("small.py", "w") as small, open("big.py", "w") as big, open("run.sh", "w") as shell:
        small.write("import time; time.sleep(60)")
        big.write("import time; held = b'x' * (150 << 20); time.sleep(60)")
        shell.write("python3 small.py &\npython3 big.py\necho carried on\n")
    options = "--hard 100M --grace 100ms --keep *small.py* --keep *big.py*"
    output, errors = run(options, "sh", "run.sh", code=124)
    assert output == "" and stopped(errors)[0] == "sh" and "no expendable helper" in errors, errors


def run_scripts(options, shell, **mibs):
    for name, mib in mibs.items():
        with open(name + ".py", "w") as script:
            script.write(f"#!/usr/bin/env python3\nimport time\nheld = b'x' * ({mib} << 20)\ntime.sleep(3)\n")
        os.chmod(name + ".py", 0o755)
    return run("--hard 120M " + options, "sh", "-c", shell)[0]


def test_a_script_is_kept_by_its_name():
    shell = "./save_all_results.py & python3 other.py; echo other=$?; wait $!; echo save=$?"
    output = run_scripts("--keep save_all_results.py", shell, save_all_results=80, other=50)
    assert output == "other=143\nsave=0\n", output


def test_a_script_is_ranked_by_its_name_and_not_by_a_later_argument():
    shell = "python3 build.py lint.py & python3 -u ./lint.py; echo lint=$?; wait $!; echo build=$?"
    output = run_scripts("--expend lint.py", shell, build=80, lint=50)
    assert output == "lint=143\nbuild=0\n", output


def test_the_main_process_goes_last():
    script = "helper('small', 10); helper('large', 20); hold(210); time.sleep(60)"
    _, errors = run(OPTIONS + " --main-limit 1G", *python(script), code=124)
    assert stopped(errors) == ["large", "small", "boss"], errors
    assert "no expendable helper remains" in errors, errors


def test_the_main_process_goes_at_its_own_limit():
    _, errors = run(OPTIONS + " --main-limit 50M", *python("hold(60); time.sleep(60)"), code=124)
    assert stopped(errors) == ["boss"] and "its own limit" in errors, errors


def test_a_growing_main_process_is_not_shielded_by_a_stream_of_helpers():
    script = """
import subprocess
for _ in range(40):
    hold(20)
    for _ in range(3): subprocess.Popen(["sleep", "5"])
    time.sleep(0.1)
print("finished")
"""
    output, errors = run("--hard 200M --grace 100ms", *python(script), code=124)
    assert output == "" and "its own limit" in errors, errors


def test_forks_do_not_hide_the_main_process_from_its_own_limit():
    # The second sample comes after the forks, when its share is a quarter of what it holds.
    script = "hold(120); [helper('twin') for _ in range(3)]; time.sleep(10); print('finished')"
    options = "--hard 1G --main-limit 100M --interval 1s --grace 100ms --report r.json"
    output, errors = run(options, *python(script), code=124)
    assert output == "", errors

    # The message and both reports give the amount that passed the limit.
    stop = saved_report()["stops"][0]
    mib = stop["process"]["kib"] / 1024
    assert stop["reason"] == "over_own_limit" and 120 <= mib < 140, stop
    shown = re.findall(r"boss \(pid \d+\) at (\S+) MiB .*: it has passed its own limit", errors)
    assert len(shown) == 2 and all(abs(float(amount) - mib) <= 0.1 for amount in shown), errors
    assert 120 <= peak_of(errors)[0] < 160, errors


def test_shared_memory_is_divided_for_the_main_limit():
    script = """
area = mmap.mmap(-1, 120 << 20)
def touch():
    for at in range(0, 120 << 20, 4096): area[at] = 1
ready, tell = os.pipe()
for _ in range(3):
    if os.fork() == 0:
        touch()
        os.write(tell, b".")
        time.sleep(60)
        os._exit(0)
for _ in range(3): os.read(ready, 1)
touch()
time.sleep(1)
print("finished")
"""
    output, errors = run("--hard 1G --main-limit 100M --grace 100ms", *python(script))
    assert output == "finished\n", errors


def test_a_helper_over_the_ceiling_does_not_count_toward_the_main_limit():
    output, errors = run(OPTIONS, *python("helper('hog', 210); print(os.wait()[1])"))
    assert output == "15\n" and stopped(errors) == ["hog"] and "hard ceiling" in errors, errors


def test_a_helper_that_ignores_sigterm_is_killed():
    script = "helper('deaf', 210, on_term=signal.SIG_IGN); sys.exit(os.wait()[1])"
    run(OPTIONS + " --grace 100ms", *python(script), code=9)


def test_a_daemon_that_has_left_its_parent_and_ignores_sigterm_is_killed():
    # The pipe ends when the daemon does.
    script = """
reader, writer = os.pipe()
if os.fork() == 0:
    os.setsid()
    helper("daemon", 170, on_term=signal.SIG_IGN)
    os._exit(0)
os.close(writer)
os.wait()
hold(32)
os.read(reader, 1)
"""
    assert stopped(run(OPTIONS + " --grace 100ms", *python(script))[1]) == ["daemon"]


def test_a_helper_whose_first_thread_has_exited_is_stopped():
    script = """
def work(): time.sleep(0.3); hold(210); time.sleep(60)
if os.fork() == 0: lose_first_thread(then=work)
sys.exit(os.wait()[1])
"""
    run(OPTIONS, *python(script), code=15)


def test_a_helper_is_still_kept_after_its_first_thread_exits():
    script = """
def work(): time.sleep(0.3); hold(210); time.sleep(60)
if os.fork() == 0:
    rename("precious")
    lose_first_thread(then=work)
os.wait()
"""
    # Only the command line can match this pattern.
    _, errors = run(OPTIONS + " --grace 0s --keep *lose_first_thread*", *python(script), code=124)
    assert stopped(errors) == ["boss", "precious"], errors
    assert errors.endswith("it has outlived the main process\n"), errors


def test_a_suspended_helper_gets_to_clean_up():
    script = """
pid = helper("asleep", 170, on_term=lambda *_: os._exit(5))
os.kill(pid, signal.SIGSTOP)
hold(32)
sys.exit(os.waitstatus_to_exitcode(os.wait()[1]))
"""
    run(OPTIONS + " --grace 30s", *python(script), code=5)


TWO_HOGS_IN_TURN = """
for _ in range(2):
    helper("hog", 210)
    assert os.wait()[1] == signal.SIGTERM
open("done", "w").close()
"""


def test_a_full_error_pipe_does_not_hold_up_the_ceiling():
    reader, writer = os.pipe()
    os.set_blocking(writer, False)
    os.write(writer, b"\n" * (8 << 20))  # Only what fits is written.
    os.set_blocking(writer, True)
    process = start(OPTIONS, *python(TWO_HOGS_IN_TURN), stderr=writer)
    os.close(writer)
    wait_until(lambda: os.path.exists("done"))
    assert open(reader).read().count("treecap: stopping hog") == 2
    finish(process, 0)


def test_a_closed_error_pipe_does_not_end_the_run():
    reader, writer = os.pipe()
    os.close(reader)
    run(OPTIONS, *python(TWO_HOGS_IN_TURN), stderr=writer)


run_tests(globals())
