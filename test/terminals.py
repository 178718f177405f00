#!/usr/bin/env python3
"""Runs the built program, $PROGRAM, with real terminals.

It expects no particular speed of the machine.
"""
import fcntl
import os
import select
import shlex
import struct
import subprocess
import sys
import termios

PROGRAM = os.environ["PROGRAM"]


def rows_of(report):
    """Returns the trials' rows, each split into words."""
    rows = [line.split() for line in report.splitlines()]
    return [row for row in rows if row[1:2] in (["pass"], ["FAIL"])]


def search_under_script(options, *worker):
    """Runs a worker under `script`, whose terminal echoes each request."""
    command = [PROGRAM, *shlex.split(options), "script", "-qc", shlex.join(worker), "/dev/null"]
    run = subprocess.run(command, stdout=subprocess.PIPE, text=True, timeout=100)
    print(run.stdout)
    return run


def an_echo_alone_passes_no_rate():
    run = search_under_script("--max 2 --duration 1s --drain 3s --grace 100ms", "sleep", "20")
    two, one = rows_of(run.stdout)
    assert two[:5] == ["2", "FAIL", "0", "2", "0"] and two[-3:] == ["2", "stray", "lines)"]
    assert one[:5] == ["1", "FAIL", "0", "1", "0"] and one[-3:] == ["1", "stray", "line)"]
    assert run.stdout.endswith("\nNo rate passed, so none is recommended.\n")
    assert run.returncode == 1


# It keeps to 100 a second by the clock, so that it catches up if the machine stalls it.
SLOW_WORKER = """
import sys, time
free_at = None
for line in sys.stdin:
    free_at = (free_at or time.monotonic()) + 0.01
    time.sleep(max(free_at - time.monotonic(), 0))
    print(line.split()[0], "confirmed")
"""


def an_echo_hides_no_slow_worker(options):
    run = search_under_script(
        f"--from 80 --precision 100 --duration 2s --startup 2s --max-delay 1s {options}",
        sys.executable, "-c", SLOW_WORKER,
    )

    assert [row[:2] for row in rows_of(run.stdout)] == [["80", "pass"], ["160", "FAIL"]]
    assert run.stdout.endswith("\nRecommended: 80 requests a second\n")


def search_on_terminal(script, tostop):
    """Runs a search in a new terminal's foreground, with a shell script for its worker.

    Returns the exit code and what the terminal showed.
    """
    screen, terminal = os.openpty()
    modes = termios.tcgetattr(terminal)
    modes[3] = modes[3] | termios.TOSTOP if tostop else modes[3] & ~termios.TOSTOP
    termios.tcsetattr(terminal, termios.TCSANOW, modes)
    fcntl.ioctl(terminal, termios.TIOCSWINSZ, struct.pack("4H", 30, 100, 0, 0))
    search = subprocess.Popen(
        [PROGRAM, *"--max 2 --duration 1s --max-delay 10s --grace 10s".split(), "sh", "-c", script],
        stdin=terminal, stdout=terminal, stderr=terminal, start_new_session=True,
        preexec_fn=lambda: fcntl.ioctl(0, termios.TIOCSCTTY, 0),
    )

    shown = b""
    while search.poll() is None or select.select([screen], [], [], 0)[0]:
        if select.select([screen], [], [], 0.1)[0]:
            shown += os.read(screen, 65536)

    print(shown[-1000:])
    assert termios.tcgetattr(terminal) == modes
    os.close(screen)
    os.close(terminal)
    return search.returncode, shown.decode("latin-1")


def a_worker_may_log_with_tostop():
    code, shown = search_on_terminal("echo ready >&2; exec cat", tostop=True)
    [row] = rows_of(shown)
    assert shown.startswith("ready\r\n") and code == 0
    assert row[:2] == ["2", "pass"] and row[9:] == ["exit", "0"]


def tostop_makes_no_difference(script):
    def outcome(tostop):
        code, shown = search_on_terminal(script, tostop)
        log, report = shown.split("    rate/s ")
        rows_without_times = [row[:5] + row[9:] for row in rows_of(report)]
        return code, log, rows_without_times, report.split("\r\n\r\n")[1]

    assert outcome(tostop=True) == outcome(tostop=False), script


# A worker's parent tracks its helpers, and the parent of that is breakrate.
SIGNAL_BREAKRATE = 'kill -TERM $(cut -d " " -f 4 /proc/$PPID/stat)'

a_worker_may_log_with_tostop()
for script in [
    "while read -r line; do echo got $line >&2; echo $line; done",
    "seq 100000 >&2; cat; seq 100000 >&2; exit 3",
    r"cat; printf 'Ren\351e\t\033[1m\r\nno newline' >&2",
    "[ -t 2 ] && stty size <&2 >&2; cat",
    "echo one > /dev/tty; echo two > /dev/stderr; timeout 60 echo three >&2; cat",
    "echo bye >&2; exec 2>&-; sleep 0.2; cat",
    f"cat; {SIGNAL_BREAKRATE}; sleep 0.2; seq 100000 >&2",
]:
    tostop_makes_no_difference(script)
an_echo_alone_passes_no_rate()
an_echo_hides_no_slow_worker("")
an_echo_hides_no_slow_worker("--message 'Ann B12'")
an_echo_hides_no_slow_worker("--warmup 500ms")
