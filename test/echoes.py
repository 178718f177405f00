#!/usr/bin/env python3
"""Workers that `script` gives a terminal, which makes them flush but may echo their requests."""
import shlex
import sys

from breakrate import breakrate


def search_under_script(options, *worker):
    """Runs a worker under `script`, whose terminal echoes each request."""
    return breakrate(options, "script", "-qc", shlex.join(worker), "/dev/null")


def an_echo_alone_passes_no_rate():
    run = search_under_script("--max 2 --duration 1s --drain 3s --grace 100ms", "sleep", "20")
    two, one = run.rows
    assert two.text.startswith("2 FAIL 0 2 0 ") and two.remarks.endswith(" 2 stray lines")
    assert one.text.startswith("1 FAIL 0 1 0 ") and one.remarks.endswith(" 1 stray line")
    assert run.advice == "No rate passed, so none is recommended." and run.exit_code == 1


# It keeps to 100 a second by the clock, so that it catches up if the machine stalls it.
SLOW_WORKER = """
import sys, time
free_at = None
for line in sys.stdin:
    free_at = (free_at or time.monotonic()) + 0.01
    time.sleep(max(free_at - time.monotonic(), 0))
    print(line.split()[0], "confirmed")
"""


def an_echo_hides_no_slow_worker(options):
    run = search_under_script(
        f"--from 80 --precision 100 --duration 2s --startup 2s --max-delay 1s {options}",
        sys.executable, "-c", SLOW_WORKER,
    )

    assert [(row.rate, row.result) for row in run.trials] == [(80, "pass"), (160, "FAIL")]
    assert run.advice == "Recommended: 80 requests a second"


def a_worker_that_flushes_only_on_a_terminal_passes_as_the_readme_advises():
    # With -E, no variable can make Python flush its output to a pipe.
    worker = [sys.executable, "-E", "-c", "for line in open(0): print(line.split()[0], 'ok')"]
    run = breakrate("--max 2 --duration 1s --max-delay 2s --grace 20s", *worker)
    assert [row.text for row in run.rows] == [
        f"{rate} FAIL 0 {rate} 0 never never never +0 exit 0 (replies missing, slow)"
        for rate in [2, 1]
    ]

    run = breakrate(
        "--max 2 --duration 1s --startup 3s --max-delay 20s",
        "script", "-qc", f"stty -echo -onlcr; exec {shlex.join(worker)}", "/dev/null",
    )
    assert [(row.rate, row.result, row.remarks) for row in run.rows] == [(2, "pass", "")]


an_echo_alone_passes_no_rate()
an_echo_hides_no_slow_worker("")
an_echo_hides_no_slow_worker("--message 'Ann B12'")
an_echo_hides_no_slow_worker("--warmup 500ms")
a_worker_that_flushes_only_on_a_terminal_passes_as_the_readme_advises()
