#!/usr/bin/env python3
"""A command that stays under its ceiling runs as it would without the wrapper."""
import os
import signal
import subprocess

from harness import finish, run, run_again_in_a_copy, run_tests, start, tests_in

ROOMY = "--hard 4G"


def test_streams_arguments_and_exit_code_pass_through():
    script = 'cat; echo "$@"; echo oops >&2; exit 7'
    process = start(ROOMY, "sh", "-c", script, "sh", "--help", "a b", stdin=subprocess.PIPE)
    output, errors = finish(process, 7, input="in\n")
    assert output == "in\n--help a b\n" and errors.startswith("oops\n"), (output, errors)


def test_an_argument_need_not_be_text():
    output, _ = run(ROOMY, "printf", "%s", b"caf\xe9", text=False)
    assert output == b"caf\xe9", output


def test_other_descriptors_pass_through():
    reader, writer = os.pipe()
    run(ROOMY, "sh", "-c", f"echo hi > /dev/fd/{writer}", pass_fds=[writer])
    assert os.read(reader, 9) == b"hi\n"


def test_death_by_a_signal():
    run(ROOMY, "sh", "-c", "kill -KILL $$", code=137)
    run(ROOMY, "sh", "-c", "kill -INT $$", code=-signal.SIGINT)


def test_a_command_that_cannot_start():
    run(ROOMY, "./missing", code=127)
    assert "no such file" in run(ROOMY, "", code=127)[1]
    open("plain", "w").close()
    run(ROOMY, "./plain", code=126)


def test_any_bad_name_gets_the_exit_code_that_env_gives():
    open("plain", "w").close()
    os.symlink("loop", "loop")
    os.symlink("missing", "dangling")
    with open("no_interpreter", "w") as script:
        script.write("#!/missing\n")
    os.chmod("no_interpreter", 0o755)
    names = ["", " ", "plain", "plain/below", "loop", "dangling", "no_interpreter", "x" * 300]
    for program in [prefix + name for name in names for prefix in ["", "./"]]:
        expected = subprocess.run(["env", program], capture_output=True).returncode
        if program == "x" * 300:
            expected = 127  # It isn't in PATH, as a shell would say. env objects to its length.
        run(ROOMY, program, code=expected)


def test_the_commands_own_options_are_not_the_wrappers():
    run(ROOMY + " --report ours.json", "true", "--report", "theirs.json")
    assert os.listdir() == ["ours.json"]


def test_a_report_that_cannot_be_saved():
    _, errors = run(ROOMY + " --report missing/r.json", "false", code=125)
    assert "ended with code 1, but its report wasn't saved" in errors, errors


run_tests(globals())
run_again_in_a_copy(tests_in(globals()))
