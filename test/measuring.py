#!/usr/bin/env python3
"""What real processes are charged. Each bound allows 20 MiB for Python itself."""
import subprocess

from harness import finish, peak_of, python, run, run_tests, treecap

OPTIONS = "--hard 4G --interval 10ms"


def measure(script):
    return peak_of(run(OPTIONS, *python(script))[1])


def test_shared_pages_are_divided_among_their_users():
    # The last allocation makes sure that the peak comes while all four are running.
    total, shares = measure("""
hold(120)
pids = [helper("twin") for _ in range(3)]
hold(100)
time.sleep(1)
held.pop().close()
time.sleep(0.5)
end(pids)
""")
    assert 220 <= total < 240, total
    assert [name for name, _ in shares] == ["boss", "twin", "twin", "twin"], shares
    assert all(30 <= mib < 35 for _, mib in shares[1:]), shares


def test_pages_are_not_counted_again_when_their_users_exit_during_a_sample():
    script = """
hold(400)
for _ in range(8):
    reader, writer = os.pipe()
    for turn in range(20):
        if os.fork() == 0:
            os.close(writer)
            os.read(reader, 1)
            time.sleep(turn * 0.004)
            os._exit(0)
    time.sleep(0.1)
    os.close(writer)
    for _ in range(20): os.wait()
time.sleep(0.5)
"""
    _, errors = run("--hard 450M --interval 10ms", *python(script))
    assert 400 <= peak_of(errors)[0] < 450 and "stopp" not in errors, errors


def test_a_vforked_child_does_not_double_its_parent():
    # Opening a named pipe keeps the child between vfork and exec for a second.
    total, shares = measure("""
os.mkfifo("gate")
os.system("(sleep 1; : > gate) &")
hold(100)
gate = (os.POSIX_SPAWN_OPEN, 0, "gate", os.O_RDONLY, 0)
os.waitpid(os.posix_spawnp("true", ["true"], {}, file_actions=[gate]), 0)
""")
    assert 100 <= total < 120, shares


def test_a_program_built_with_address_sanitizer_is_counted_once_as_it_exits():
    with open("list.c", "w") as source:
        source.write("""#include <stdlib.h>
void **head;
int main(void) { for (int i = 0; i < 5000000; i++) { void **n = calloc(1, 48); *n = head; head = n; } }
""")
    script = "gcc -fsanitize=address -o list list.c; ./list; echo list=$?"
    output, errors = run("--hard 500M --interval 20ms --keep list", "sh", "-c", script)
    assert output == "list=0\n" and 300 < peak_of(errors)[0] < 400, errors


def test_forked_workers_that_look_like_their_parent_are_charged():
    # Each maps in every page that it can, so the three come to have the same page counts.
    _, shares = measure("""
import ctypes
def populate():
    for line in open("/proc/self/maps").readlines():
        start, end = (int(address, 16) for address in line.split()[0].split("-"))
        for advice in [22, 23]:  # MADV_POPULATE_READ and MADV_POPULATE_WRITE
            ctypes.CDLL(None).madvise(ctypes.c_size_t(start), ctypes.c_size_t(end - start), advice)
hold(10)
populate()
if os.fork(): os.fork()
populate()
time.sleep(0.5)
hold(50)
time.sleep(1)
os._exit(0)
""")
    assert len(shares) == 3 and all(60 <= mib < 80 for _, mib in shares), shares


def test_a_daemon_stays_in_the_tree():
    _, shares = measure("""
if os.fork() == 0:
    os.setsid()
    if os.fork() == 0:
        rename("daemon")
        hold(50)
        time.sleep(1)
    os._exit(0)
time.sleep(1.5)
""")
    assert 50 <= dict(shares)["daemon"] < 70, shares


def test_memory_counts_after_the_first_thread_exits():
    total, _ = measure("""
def work(): time.sleep(0.3); hold(50); time.sleep(1); os._exit(0)
lose_first_thread(then=work)
""")
    assert 50 <= total < 70, total


def test_an_inherited_child_is_not_in_the_tree():
    command = ["sh", "-c", 'sleep 1 & exec "$@"', "sh", *treecap(OPTIONS, *python("time.sleep(0.5)"))]
    _, errors = finish(subprocess.Popen(command, stderr=subprocess.PIPE, text=True), 0)
    assert len(peak_of(errors)[1]) == 1 and "sleep" not in errors, errors


def test_short_lived_processes_fail_no_sample_and_leave_no_zombies():
    script = """
for i in $(seq 1500); do (env true &); done
sleep 1
cat /proc/[0-9]*/stat 2> /dev/null | grep -c ") Z $PPID " || true
"""
    output, errors = run(OPTIONS + " --interval 1ms", "sh", "-c", script)
    assert output == "0\n" and "failed" not in errors, (output, errors)


run_tests(globals())
