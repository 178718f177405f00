"""What the scripts here share: running the built program, $PROGRAM, and reading its report.

The scripts run side by side, so none of them expects any particular speed of the machine.
"""
import fnmatch
import os
import shlex
import subprocess

HEADING = "    rate/s "


class Row:
    """A trial's or a warm-up's row. `ending` is how the worker ended, without the remarks."""

    def __init__(self, line):
        self.words = line.split()
        self.text = " ".join(self.words)
        self.rate = number_in(self.words[0])
        self.result = self.words[1]
        self.counts = [number_in(word) for word in self.words[2:5]]
        self.delays = self.words[5:8]
        self.ending, _, remarks = " ".join(self.words[9:]).partition(" (")
        self.remarks = remarks.removesuffix(")")

    def matches(self, pattern):
        """In the pattern, a * stands for any text."""
        return fnmatch.fnmatchcase(self.text, pattern)

    def __repr__(self):
        return self.text


class Run:
    """A run that has ended. If a signal ended it, `exit_code` is minus that signal's number."""

    def __init__(self, exit_code, stdout, stderr):
        self.exit_code, self.stdout, self.stderr = exit_code, stdout, stderr
        assert stdout == "" or stdout.startswith(HEADING) and stdout.endswith("\n"), stdout
        table, _, summary = stdout.partition("\n\n")
        self.rows = [Row(line) for line in table.splitlines()[1:]]
        self.trials = [row for row in self.rows if row.result != "warmup"]
        self.summary = summary.splitlines()
        self.advice = self.summary[-1] if self.summary else ""
        is_recommended = self.advice.startswith("Recommended: ")
        self.recommended = number_in(self.advice.split()[1]) if is_recommended else None


def number_in(figure):
    return int(figure.replace(",", ""))


def start(options, *worker, **settings):
    """Starts a search. `options` is split as by a shell, and `settings` are for Popen."""
    print("breakrate", ascii(options[:200]), *worker)
    with open("stderr", "wb") as stderr:
        settings = {"stdout": subprocess.PIPE, "stderr": stderr, **settings}
        return subprocess.Popen([os.environ["PROGRAM"], *shlex.split(options), *worker], **settings)


def finish(search, timeout=100):
    """Waits for the program to exit, even if a process that it left still holds its output."""
    try:
        search.wait(timeout)
    finally:
        search.kill()

    stdout = ""
    if search.stdout:
        os.set_blocking(search.stdout.fileno(), False)
        with search.stdout as pipe:
            stdout = (pipe.read() or b"").decode()

    stderr = read("stderr").decode("latin-1")
    print(stdout + stderr)
    return Run(search.returncode, stdout, stderr)


def breakrate(options, *worker, **settings):
    return finish(start(options, *worker, **settings))


def one_trial(exit_code, pattern, options, *worker):
    """Runs a trial of one request, whose row has to match the pattern after its rate."""
    limits = "--from 1 --max 1 --duration 1s --startup 0s --max-delay 20s --grace 20s"
    run = breakrate(f"{limits} {options}", *worker)
    assert run.exit_code == exit_code
    assert any(row.matches(f"1 {pattern}") for row in run.trials), pattern
    return run


def read(name):
    with open(name, "rb") as file:
        return file.read()


def is_gone(pid_file):
    return not os.path.exists(f"/proc/{int(read(pid_file))}")
