# Notes

## Rules that must always hold
1. Delay is measured from when a request was due, even if a full pipe held it back.
2. Every request is counted once, as answered, unanswered or unsent. A warm-up's are counted in its own row, and nothing from it enters the trial's counts, delays or backlog.
3. The recommended rate is one that was tried and passed, and nothing slower has failed. It's at least `--headroom` percent below the fastest pass.
4. A rate never passes with a reply missing, too many replies late or a backlog that keeps growing. A worker that falls steadily further behind fails even while every reply is on time, and a backlog that only wobbles about one level doesn't fail a rate. README.md gives the rule that tells them apart, and its limits.
5. A timetable is fixed, and so is a warm-up's: no request goes early, and once it has begun a slow worker doesn't move it. A trial's never begins while a warm-up request is unanswered or unsent.
6. Each trial has a fresh worker, and no worker can hang the search, even in its warm-up, or outlive it. One that won't read gets SIGTERM when its `--grace` is up, even with a request unfinished.
7. A worker reads `--message` byte for byte, and its input never ends partway through a request, unless its row says so or the worker went away first.
8. A line that only repeats a request, with CR LF for its end, never helps a rate to pass, or a warm-up to finish.
9. A trial that has ended keeps its verdict, whenever the first signal comes, and nothing that's read afterward can help its rate pass.

## Other rules
These are the ones that neither SPEC.md nor README.md gives.

**Options**
- Rates go up to 100,000,000 a second, and `--duration`, `--max-delay` and `--warmup` up to 24 hours, which keeps the arithmetic exact.

**Feeding**
- Until a trial or a warm-up ends, overdue requests are still sent, and the worker's input stays open. A line whose newline is read after the deadline is neither a reply nor a stray, even if it was breakrate that woke late.
- A worker that answers its whole warm-up and then closes its output has finished the warm-up. Its trial fails with the usual faults and `hung up early`.
- A reply's line may end in LF or CR LF. If `--message` itself ends in CR, that's part of the message. So the request as it was sent is still a reply, and only a line with a second CR is an echo.

**Ending a worker**
- A worker has at least 10ms to take the rest of a request and exit before SIGTERM, even with `--grace 0s`, so that a crash isn't shown as `stopped`.
- The helpers of a worker that ends by itself get SIGTERM and then SIGKILL, with no time between them.
- `tostop` and the terminal's size are read once, when the search begins. With `tostop`, the terminal has a second to take the last of a worker's standard error once that worker has ended, so one that's paused may lose some.

**Signals**
- After SIGINT, SIGTERM or SIGHUP, the program ends by that signal. An unfinished trial is shown but not judged, and its warm-up's row has no delays, even if the warm-up had finished.
- A trial is judged if its last reply or its deadline has come by the time breakrate sees a signal, even if breakrate was suspended, or if its warm-up has failed. But one whose worker's output ends within about a millisecond of the signal isn't, since one `kill` may have hit them both.

**The report**
- Printed delays are percentiles of all the requests, rounded up to three digits. Verdicts use the exact delays.
- `breakrate itself fell … behind` is shown if it was late by more than half of `--max-delay`, either for a request, leaving out time when the pipe was full, or for the trial's deadline. It goes by the trial's timetable, or by the warm-up if that's unfinished, and doesn't change the verdict.
- The trial for `--headroom` is listed under `Passed` or `Failed` like any other. If only that trial was cut short, the summary doesn't say `The search was cut short, so the limit may be higher.`
- If the headroom leaves 0, the last line says that no rate leaves that much, even in a search that was cut short. If it leaves more, but no rate that low has passed, the last line begins `No rate with that much headroom passed`.
- If a worker can't be started partway through a search, and then the summary can't be written either, both are reported and the exit code is 2.
