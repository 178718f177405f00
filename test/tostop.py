#!/usr/bin/env python3
"""Searches on a real terminal, where `stty tostop` mustn't suspend a worker that logs."""
import fcntl
import os
import select
import struct
import termios

from breakrate import HEADING, Row, Run, start


def search_on_terminal(options, script, tostop):
    """Runs a search in a new terminal's foreground, with a shell script for its worker.

    Returns the exit code and what the terminal showed.
    """
    screen, terminal = os.openpty()
    modes = termios.tcgetattr(terminal)
    modes[3] = modes[3] | termios.TOSTOP if tostop else modes[3] & ~termios.TOSTOP
    termios.tcsetattr(terminal, termios.TCSANOW, modes)
    fcntl.ioctl(terminal, termios.TIOCSWINSZ, struct.pack("4H", 30, 100, 0, 0))
    search = start(
        f"--duration 1s --max-delay 10s --grace 10s {options}", "sh", "-c", script,
        stdin=terminal, stdout=terminal, stderr=terminal, start_new_session=True,
        preexec_fn=lambda: fcntl.ioctl(0, termios.TIOCSCTTY, 0),
    )

    shown = b""
    while search.poll() is None or select.select([screen], [], [], 0)[0]:
        if select.select([screen], [], [], 0.1)[0]:
            shown += os.read(screen, 65536)

    print(shown[-1000:])
    assert termios.tcgetattr(terminal) == modes
    os.close(screen)
    os.close(terminal)
    return search.returncode, shown.decode("latin-1")


def trial_on_terminal(script, tostop):
    """Runs one trial. What the terminal showed before the report is taken for standard error."""
    exit_code, shown = search_on_terminal("--max 2", script, tostop)
    log, report = shown.split(HEADING)
    assert report.count("\n") == report.count("\r\n")
    return Run(exit_code, HEADING + report.replace("\r\n", "\n"), log)


def a_worker_may_log_with_tostop():
    run = trial_on_terminal("echo ready >&2; exec cat", tostop=True)
    [row] = run.rows
    assert run.stderr == "ready\r\n" and run.exit_code == 0
    assert (row.rate, row.result, row.ending, row.remarks) == (2, "pass", "exit 0", "")


def each_workers_log_comes_before_its_rows_with_tostop():
    exit_code, shown = search_on_terminal(
        "--from 1 --max 2 --warmup 1s", "echo ready >&2; exec cat", tostop=True
    )

    table = shown.split("\r\n\r\n")[0].split("\r\n")
    first_log, heading, *first_rows, second_log, second_warmup, second_trial = table
    assert first_log == second_log == "ready" and heading.startswith(HEADING) and exit_code == 0
    rows = map(Row, [*first_rows, second_warmup, second_trial])
    assert [(row.rate, row.result) for row in rows] == [
        (1, "warmup"), (1, "pass"), (2, "warmup"), (2, "pass"),
    ]


def tostop_makes_no_difference(script):
    def outcome(tostop):
        run = trial_on_terminal(script, tostop)
        rows = [(row.rate, row.result, row.counts, row.ending, row.remarks) for row in run.rows]
        assert run.summary
        return run.exit_code, run.stderr, rows, run.summary

    assert outcome(tostop=True) == outcome(tostop=False), script


# A worker's parent tracks its helpers, and the parent of that is breakrate.
SIGNAL_BREAKRATE = 'kill -TERM $(cut -d " " -f 4 /proc/$PPID/stat)'

a_worker_may_log_with_tostop()
each_workers_log_comes_before_its_rows_with_tostop()
for script in [
    "while read -r line; do echo got $line >&2; echo $line; done",
    "seq 100000 >&2; cat; seq 100000 >&2; exit 3",
    r"cat; printf 'Ren\351e\t\033[1m\r\nno newline' >&2",
    "[ -t 2 ] && stty size <&2 >&2; cat",
    "echo one > /dev/tty; echo two > /dev/stderr; timeout 60 echo three >&2; cat",
    "echo bye >&2; exec 2>&-; sleep 0.2; cat",
    f"cat; {SIGNAL_BREAKRATE}; sleep 0.2; seq 100000 >&2",
]:
    tostop_makes_no_difference(script)
