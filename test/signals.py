#!/usr/bin/env python3
"""Searches that are ended by real signals."""
import os
import time
from signal import SIGINT, SIGKILL, SIGTERM, default_int_handler, signal as set_handler

from breakrate import finish, is_gone, read, start

# A script that runs in the background may start with SIGINT ignored, and would pass that on.
set_handler(SIGINT, default_int_handler)


def wait_for(condition):
    give_up_at = time.monotonic() + 20
    while not condition():
        assert time.monotonic() < give_up_at, "it didn't happen in 20s"
        time.sleep(0.1)


def start_until_marked(options, script):
    """Starts a search, and returns it once its worker's script has written to the file `mark`."""
    open("mark", "w").close()
    search = start(options, "sh", "-c", script)
    wait_for(lambda: read("mark"))
    return search


def end_by(signal, search):
    search.send_signal(signal)
    run = finish(search)
    assert run.exit_code == -signal
    return run


def signal_during_trial(signal):
    run = end_by(signal, start_until_marked("--duration 1m", "echo $$ > mark; exec sleep 60"))
    wait_for(lambda: is_gone("mark"))
    return run


def sigterm_stops_the_worker_and_reports_its_trial():
    [row] = signal_during_trial(SIGTERM).rows
    assert (row.ending, row.remarks) == ("stopped: SIGTERM", "interrupted")


def sigkill_leaves_no_worker():
    signal_during_trial(SIGKILL)


def a_second_sigint_ends_the_program_without_waiting_for_the_grace():
    search = start_until_marked("--grace 20s", "echo $$ > mark; exec sleep 60")
    for _ in range(2):
        time.sleep(1)
        search.send_signal(SIGINT)

    run = finish(search, timeout=10)
    assert (run.exit_code, run.stdout, run.stderr) == (-SIGINT, "", "")
    wait_for(lambda: is_gone("mark"))


def signal_after_trial(script):
    """The script has to last until its trial has ended and its input is closed."""
    run = end_by(SIGTERM, start_until_marked(
        "--from 2 --duration 1s --max-delay 20s --grace 3s",
        f"echo worker >> starts; {script}; echo ended > mark; exec sleep 60",
    ))

    assert read("starts") == b"worker\n"
    os.remove("starts")
    return run


def a_trial_that_passed_is_still_judged_and_is_the_last():
    run = signal_after_trial("cat")
    assert run.rows[0].matches("2 pass 2 0 0 * stopped: SIGTERM")
    assert run.advice.startswith("Recommended: 2 requests a second. The search was cut short")


def a_trial_that_failed_is_still_judged_and_is_the_last():
    run = signal_after_trial("exec > /dev/null; cat")
    assert run.rows[0].matches("2 FAIL 0 * stopped: SIGTERM (*hung up early)")
    assert "Failed: 2" in run.summary


sigterm_stops_the_worker_and_reports_its_trial()
sigkill_leaves_no_worker()
a_second_sigint_ends_the_program_without_waiting_for_the_grace()
a_trial_that_passed_is_still_judged_and_is_the_last()
a_trial_that_failed_is_still_judged_and_is_the_last()
