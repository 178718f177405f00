#!/usr/bin/env python3
"""What a real worker reads, and what becomes of the lines that it prints."""
import os
import shlex

from breakrate import breakrate, one_trial, read


def the_worker_gets_the_message_and_may_say_more_than_a_pipe_holds_as_it_ends():
    one_trial(0, "pass 1 0 0 * exit 0", "--message 'Ann B12'", "sh", "-c", "tee got; seq 100000")
    assert read("got") == b"1 Ann B12\n"


def the_worker_gets_the_messages_own_bytes():
    for message in [b"Ren\xe9e B12", b"Ren\xc3\xa9e", b"a\xf4\x8f\xbb\xa9"]:
        option = f"--message {shlex.quote(os.fsdecode(message))}"
        run = breakrate(f"--max 2 --duration 1s --max-delay 20s {option}", "tee", "got")
        assert run.exit_code == 0 and run.summary[0] == "Passed: 2"
        assert read("got") == b"1 %s\n2 %s\n" % (message, message)


def a_startup_log_that_overfills_the_pipe_answers_nothing():
    one_trial(
        1, "FAIL 0 1 0 * exit 0 (replies missing, slow*, 20,001 stray lines)",
        "--startup 3s --max-delay 1s",
        "sh", "-c", "yes loading | head -n 20000; echo 1 skipped; cat > got",
    )


def the_workers_standard_error_is_passed_on():
    run = one_trial(0, "pass 1 0 0 * exit 4", "", "sh", "-c", "cat; echo oops >&2; exit 4")
    assert run.stderr == "oops\n"


the_worker_gets_the_message_and_may_say_more_than_a_pipe_holds_as_it_ends()
the_worker_gets_the_messages_own_bytes()
a_startup_log_that_overfills_the_pipe_answers_nothing()
the_workers_standard_error_is_passed_on()
