#!/usr/bin/env python3
"""How a search with real workers is summed up, and the errors that end one."""
import os

from breakrate import breakrate, one_trial, read


def only_a_rate_that_passed_is_recommended_for_the_headroom():
    options = "--from 2 --max 2 --headroom 50"
    run = one_trial(0, "pass 1 0 0 * exit 0", options, "cat")
    assert run.advice == "Recommended: 1 request a second"

    run = one_trial(1, "FAIL 0 *", options, "sh", "-c", "mkdir started && exec cat")
    assert run.advice == "No rate with that much headroom passed, so none is recommended."


def a_worker_that_goes_missing_still_leaves_a_summary():
    with open("once", "w") as file:
        file.write('#!/bin/sh\nrm "$0"\nexec cat\n')
    os.chmod("once", 0o755)

    run = one_trial(2, "pass 1 0 0 * exit 0", "--max 2", "./once")
    assert "can't start" in run.stderr
    assert run.advice.startswith("Recommended: 1 request a second. The search was cut short")


def a_worker_with_no_permission_to_run_is_an_error():
    open("notes", "w").close()
    run = breakrate("", "./notes")
    assert run.stderr == "breakrate: can't start ./notes: access is denied\n"
    assert run.stdout == "" and run.exit_code == 2


def a_full_disk_ends_the_search_at_its_first_row():
    with open("/dev/full", "w") as full:
        run = breakrate(
            "--from 1 --max 2 --duration 1s", "sh", "-c", "echo worker >> starts; exec cat",
            stdout=full,
        )

    reason = '"standard output": the disk is full'
    assert run.stderr == f"breakrate: the report was cut short: {reason}\n"
    assert run.exit_code == 3 and read("starts") == b"worker\n"


only_a_rate_that_passed_is_recommended_for_the_headroom()
a_worker_that_goes_missing_still_leaves_a_summary()
a_worker_with_no_permission_to_run_is_an_error()
a_full_disk_ends_the_search_at_its_first_row()
