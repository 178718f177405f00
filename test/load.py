#!/usr/bin/env python3
"""Runs the built program, $PROGRAM, with real pipes and real time.

It expects no particular speed of the machine.
"""
import os
import subprocess
import sys
import time


def search(options, *worker):
    """Returns the report's rows, each split into words, and the recommended rate or None."""
    command = [os.environ["PROGRAM"], *options.split(), *worker]
    run = subprocess.run(command, stdout=subprocess.PIPE, text=True, timeout=100)
    print(run.stdout)
    table, summary = run.stdout.replace(",", "").split("\n\n")
    rows = [line.split() for line in table.splitlines()[1:]]
    advice = summary.splitlines()[-1].split()
    recommended = int(advice[1]) if advice[0] == "Recommended:" else None
    assert run.returncode == (0 if recommended else 1)
    assert recommended == max((int(row[0]) for row in rows if row[1] == "pass"), default=None)

    # Every trial and warm-up here lasts a second, so it has as many requests as its rate.
    for row in rows:
        assert sum(map(int, row[2:5])) == int(row[0]), row
    return rows, recommended


def python_worker(code):
    return sys.executable, "-u", "-c", "import os, sys, time\n" + code


def seconds(delay):
    return float(delay[:-2]) / 1000 if delay.endswith("ms") else float(delay[:-1])


def a_slow_worker_is_never_overrated():
    rows, recommended = search(
        "--duration 1s --from 40 --precision 25 --max-delay 20s",
        *python_worker("""
print(os.getpid(), file=open("workers", "a"))
for line in sys.stdin:
    time.sleep(0.01)
    print(line.strip())
"""),
    )

    # Only the backlog can fail a rate here, and it allows a rise of one request in 3/8 of a second.
    assert recommended <= 104
    assert len(set(open("workers"))) == len(rows)


def a_full_pipe_hides_no_delay():
    # The pipe holds 16 of these 100 requests, and the worker reads none for 3s after the first.
    # The 50th is due at 0.49s, so it and the median wait at least 2.5s, mostly to be sent.
    rows, _ = search(
        f"--duration 1s --from 100 --max 100 --precision 100 --max-delay 20s --message {'x' * 4000}",
        *python_worker("""
first = sys.stdin.readline()
if not os.path.exists("paused"):
    open("paused", "w").close()
    time.sleep(3)
print(first.split()[0])
for line in sys.stdin:
    print(line.split()[0])
"""),
    )

    assert rows[0][2:5] == ["100", "0", "0"] and seconds(rows[0][5]) >= 2.5


def no_request_arrives_early():
    # The timetable can't begin until --startup after the program does. Only the first trial logs.
    earliest_start = time.monotonic() + 0.3
    search(
        "--duration 1s --from 20 --max 20 --startup 300ms --max-delay 20s",
        *python_worker("""
log = open(os.devnull if os.path.exists("arrivals") else "arrivals", "w", buffering=1)
for line in sys.stdin:
    print(line.strip(), time.monotonic(), file=log)
    print(line.strip())
"""),
    )

    arrivals = [line.split() for line in open("arrivals")]
    assert [int(number) for number, _ in arrivals] == list(range(1, 21))
    for number, arrival in arrivals:
        assert float(arrival) >= earliest_start + (int(number) - 1) / 20, number


def a_trial_waits_for_its_warmup():
    # The warm-up's time is over after 1s, and its last reply comes half a second later still.
    earliest_start = time.monotonic() + 0.3
    rows, _ = search(
        "--duration 1s --warmup 1s --warmup-rate 10 --from 20 --max 20 --startup 300ms"
        " --max-delay 20s --settle 60s",
        *python_worker("""
log = open(os.devnull if os.path.exists("warmed") else "warmed", "w", buffering=1)
for line in sys.stdin:
    print(line.strip(), time.monotonic(), file=log)
    if line == "10\\n":
        time.sleep(0.6)
    print(line.strip())
"""),
    )

    assert rows[0][:5] == ["10", "warmup", "10", "0", "0"] and len(rows[0]) == 8
    arrivals = {int(number): float(at) for number, at in map(str.split, open("warmed"))}
    assert list(arrivals) == list(range(1, 31))
    for index in range(10):
        assert arrivals[1 + index] >= earliest_start + index / 10, index
    for index in range(20):
        assert arrivals[11 + index] >= arrivals[10] + 0.6 + index / 20, index


def replies_may_come_in_any_order():
    rows, _ = search(
        "--duration 1s --from 2 --max 2 --max-delay 20s",
        "sh", "-c", "read -r a; read -r b; echo $b; echo $a; cat",
    )

    assert rows[0][:5] == ["2", "pass", "2", "0", "0"]


def the_highest_rate_is_survived_and_our_own_limit_is_named():
    rows, recommended = search(
        "--duration 1s --from 100000000 --max 100000000 --precision 100 --startup 0s --drain 0s",
        "cat",
    )

    assert rows[0][1] == "FAIL" and "breakrate itself fell" in " ".join(rows[0])
    assert recommended is not None


def the_highest_warmup_rate_is_survived_too():
    rows, _ = search(
        "--duration 1s --max 1 --warmup 1s --warmup-rate 100000000 --settle 0s --startup 0s", "cat"
    )

    assert rows[1][:5] == ["1", "FAIL", "0", "0", "1"]
    assert "(warm-up unfinished breakrate itself fell" in " ".join(rows[1])


a_slow_worker_is_never_overrated()
a_full_pipe_hides_no_delay()
no_request_arrives_early()
a_trial_waits_for_its_warmup()
replies_may_come_in_any_order()
the_highest_rate_is_survived_and_our_own_limit_is_named()
the_highest_warmup_rate_is_survived_too()
