#!/usr/bin/env python3
"""The timetable, the delays and the highest rates, with real pipes and real time."""
import sys
import time

from breakrate import breakrate


def search(options, *worker):
    """Runs a search to its end, and checks what has to be true of any report."""
    run = breakrate(options, *worker)
    assert run.summary and run.exit_code == (0 if run.recommended else 1)
    passes = [row.rate for row in run.rows if row.result == "pass"]
    assert run.recommended == max(passes, default=None)

    # Every trial and warm-up here lasts a second, so it has as many requests as its rate.
    for row in run.rows:
        assert sum(row.counts) == row.rate, row
    return run


def python_worker(code):
    return sys.executable, "-u", "-c", "import os, sys, time\n" + code


def seconds(delay):
    return float(delay[:-2]) / 1000 if delay.endswith("ms") else float(delay[:-1])


def a_slow_worker_is_never_overrated():
    run = search(
        "--duration 1s --from 40 --precision 25 --max-delay 20s",
        *python_worker("""
print(os.getpid(), file=open("workers", "a"))
for line in sys.stdin:
    time.sleep(0.01)
    print(line.strip())
"""),
    )

    # Only the backlog can fail a rate here, and it allows a rise of one request in 3/8 of a second.
    assert run.recommended <= 104
    assert len(set(open("workers"))) == len(run.rows)


def a_full_pipe_hides_no_delay():
    # The pipe holds 16 of these 100 requests, and the worker reads none for 3s after the first.
    # The 50th is due at 0.49s, so it and the median wait at least 2.5s, mostly to be sent.
    run = search(
        f"--duration 1s --from 100 --max 100 --precision 100 --max-delay 20s --message {'x' * 4000}",
        *python_worker("""
first = sys.stdin.readline()
if not os.path.exists("paused"):
    open("paused", "w").close()
    time.sleep(3)
print(first.split()[0])
for line in sys.stdin:
    print(line.split()[0])
"""),
    )

    assert run.rows[0].counts == [100, 0, 0] and seconds(run.rows[0].delays[0]) >= 2.5


def no_request_arrives_early():
    # The timetable can't begin until --startup after the program does. Only the first trial logs.
    earliest_start = time.monotonic() + 0.3
    search(
        "--duration 1s --from 20 --max 20 --startup 300ms --max-delay 20s",
        *python_worker("""
log = open(os.devnull if os.path.exists("arrivals") else "arrivals", "w", buffering=1)
for line in sys.stdin:
    print(line.strip(), time.monotonic(), file=log)
    print(line.strip())
"""),
    )

    arrivals = [line.split() for line in open("arrivals")]
    assert [int(number) for number, _ in arrivals] == list(range(1, 21))
    for number, arrival in arrivals:
        assert float(arrival) >= earliest_start + (int(number) - 1) / 20, number


def a_trial_waits_for_its_warmup():
    # The warm-up's time is over after 1s, and its last reply comes half a second later still.
    earliest_start = time.monotonic() + 0.3
    run = search(
        "--duration 1s --warmup 1s --warmup-rate 10 --from 20 --max 20 --startup 300ms"
        " --max-delay 20s --settle 60s",
        *python_worker("""
log = open(os.devnull if os.path.exists("warmed") else "warmed", "w", buffering=1)
for line in sys.stdin:
    print(line.strip(), time.monotonic(), file=log)
    if line == "10\\n":
        time.sleep(0.6)
    print(line.strip())
"""),
    )

    assert run.rows[0].text.startswith("10 warmup 10 0 0 ") and len(run.rows[0].words) == 8
    arrivals = {int(number): float(at) for number, at in map(str.split, open("warmed"))}
    assert list(arrivals) == list(range(1, 31))
    for index in range(10):
        assert arrivals[1 + index] >= earliest_start + index / 10, index
    for index in range(20):
        assert arrivals[11 + index] >= arrivals[10] + 0.6 + index / 20, index


def replies_may_come_in_any_order():
    run = search(
        "--duration 1s --from 2 --max 2 --max-delay 20s",
        "sh", "-c", "read -r a; read -r b; echo $b; echo $a; cat",
    )

    assert run.rows[0].text.startswith("2 pass 2 0 0 ")


def the_highest_rate_is_survived_and_our_own_limit_is_named():
    run = search(
        "--duration 1s --from 100000000 --max 100000000 --precision 100 --startup 0s --drain 0s",
        "cat",
    )

    assert run.rows[0].result == "FAIL" and "breakrate itself fell" in run.rows[0].remarks
    assert run.recommended is not None


def the_highest_warmup_rate_is_survived_too():
    run = search(
        "--duration 1s --max 1 --warmup 1s --warmup-rate 100000000 --settle 0s --startup 0s", "cat"
    )

    assert run.rows[1].text.startswith("1 FAIL 0 0 1 ")
    assert run.rows[1].remarks.startswith("warm-up unfinished, breakrate itself fell")


a_slow_worker_is_never_overrated()
a_full_pipe_hides_no_delay()
no_request_arrives_early()
a_trial_waits_for_its_warmup()
replies_may_come_in_any_order()
the_highest_rate_is_survived_and_our_own_limit_is_named()
the_highest_warmup_rate_is_survived_too()
