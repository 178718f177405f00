#!/usr/bin/env python3
"""The processes that a worker leaves behind, which README.md calls its helpers."""
import os
import shlex
import sys

from breakrate import breakrate, is_gone, one_trial

# It makes its file once it's ready.
HELPER = """
import os, sys, time
held = b"x" * int(sys.argv[1])
with open("helper", "w") as file:
    print(os.getpid(), file=file)
time.sleep(60)
"""


def helper_holding(size):
    return shlex.join([sys.executable, "-c", HELPER, str(size)])


SMALL = helper_holding(0) + " > /dev/null"
LARGE = helper_holding(2**30) + " > /dev/null"


def report_of(helper, ending, options):
    """Runs a worker that starts `helper`, and then runs `ending` at its first request.

    Returns its row's ending, and the standard error.
    """
    script = f"{helper} & until [ -s helper ]; do sleep 0.05; done; read -r line; {ending}"
    run = breakrate(f"--max 1 {options}", "sh", "-c", script)
    assert is_gone("helper")
    os.remove("helper")
    [row] = run.rows
    assert (row.rate, row.result) == (1, "FAIL")
    return row.ending, run.stderr


NO_GRACE = "--max-delay 60s --grace 0s"

# It closes its output, which ends the trial, and then outstays its grace.
EXITS_ON_SIGTERM = "trap 'exit 7' TERM; exec >&-; sleep 60 & wait"


def a_helper_is_killed_even_in_a_session_of_its_own():
    one_trial(0, "pass 1 0 0 * exit 0", "", "sh", "-c", "setsid sleep 60 & echo $! > apart; cat")
    assert is_gone("apart")


def a_helper_that_ignores_sigterm_is_killed_and_not_waited_for():
    # It makes its file once it's ignoring that.
    one_trial(0, "pass 1 0 0 * exit 0", "", "sh", "-c", r"""
        (trap "" TERM; exec sh -c "echo \$\$ > stubborn; sleep 30; touch spared") &
        until [ -s stubborn ]; do sleep 0.1; done
        cat""")
    assert is_gone("stubborn") and not os.path.exists("spared")


def a_large_helper_hides_no_crash():
    assert report_of(LARGE, "exit 7", f"--startup 2s {NO_GRACE}") == ("exit 7", "")
    assert report_of(LARGE, EXITS_ON_SIGTERM, "--max-delay 60s") == ("stopped: exit 7", "")


def no_helper_changes_a_row_or_standard_error():
    endings = [
        ("exit 0", NO_GRACE, "exit 0"),
        ("kill -TERM $$", NO_GRACE, "SIGTERM"),
        ("kill -KILL $$", NO_GRACE, "SIGKILL"),
        ("exec >&-; sleep 0.1; exit 7", "--max-delay 60s --grace 20s", "exit 7"),
        (EXITS_ON_SIGTERM, "--max-delay 60s", "stopped: exit 7"),
    ]

    for helper in [SMALL, LARGE, f"setsid {LARGE}", f"(trap '' TERM; exec {SMALL})"]:
        for ending, options, expected in endings:
            found = report_of(helper, f"echo bye >&2; {ending}", f"--startup 0s {options}")
            assert found == (expected, "bye\n"), (helper, ending, found)


a_helper_is_killed_even_in_a_session_of_its_own()
a_helper_that_ignores_sigterm_is_killed_and_not_waited_for()
a_large_helper_hides_no_crash()
no_helper_changes_a_row_or_standard_error()
