# Notes

## Rules that must always hold
1. Delay is measured from when a request was due, even if a full pipe held it back.
2. Every request is counted once, as answered, unanswered or unsent, and a warm-up's are counted in its own row. Nothing that's read after a trial ends can help its rate pass.
3. The recommended rate is one that was tried and passed, and nothing slower has failed, with or without `--headroom`.
4. A rate never passes with a reply missing, too many replies late or a backlog that keeps growing. A worker that falls steadily further behind fails even while every reply is on time, and a backlog that only wobbles about one level doesn't fail a rate. README.md gives the rule that tells them apart, and its limits.
5. A timetable is fixed, and so is a warm-up's: no request goes early, and once it has begun a slow worker doesn't move it.
6. Each trial has a fresh worker, and no worker can hang the search, even in its warm-up, or outlive it. One that won't read gets SIGTERM when its `--grace` is up, even with a request unfinished.
7. A worker's input never ends partway through a request, unless its row says so or the worker went away first.
8. A trial's timetable never begins while a warm-up request is unanswered or unsent, and nothing from the warm-up enters the trial's counts, delays or backlog.
9. The recommended rate never has less headroom than was asked for: it's at least `--headroom` percent below the fastest pass.
10. A line that only repeats a request, with CR LF for its end, never helps a rate to pass, or a warm-up to finish.
11. A trial that has ended keeps its verdict, whenever the first signal comes.
12. The worker reads `--message` byte for byte.

## Other rules
- Each rate is tried once. If the first fails, the search halves it, as far as 1 a second. It has found the limit when the slowest failure is within `--precision` percent of the fastest pass, or is the next whole rate.
- The trial for `--headroom` comes once the limit is found, and is the last, even if it fails. It's listed under `Passed` or `Failed` like any other, and the `Headroom` line still names the fastest pass.
- If the headroom leaves 0, the last line says that no rate leaves that much, even in a search that was cut short. If it leaves more, but no rate that low has passed, the last line begins `No rate with that much headroom passed`.
- `The search was cut short, so the limit may be higher.` is said only if the limit wasn't found, so not if just the headroom's trial was cut short.
- Rates go up to 100,000,000 a second and a timetable up to 24 hours, which keeps the arithmetic exact. `--max-delay` and `--warmup` have the same limit as a timetable.
- A trial ends at its last reply, when the worker closes its output, or `--max-delay` plus `--drain` after the timetable does. Until then overdue requests are still sent, and the worker's input stays open. A line that's read any later is neither a reply nor a stray, even if it was breakrate that woke late.
- A warm-up's requests are counted out, spaced, sent and answered by a timetable's rules. Its deadline is `--settle` after its time is over, and `--max-delay` adds nothing to that.
- A worker that answers its whole warm-up and then closes its output has finished the warm-up. Its trial fails with the usual faults and `hung up early`.
- A request is sent once the pipe has taken its newline, even during `--grace`, and a reply counts once its newline has been read.
- A reply's number has to be spelled as it was sent, and be followed by a space, a tab or the end of the line, which is LF or CR LF. Any other line is a *stray*, as is an echo, a second reply or one to a request that wasn't sent. Strays are counted and shown, and don't fail a rate. A trial's include its warm-up's.
- If `--message` itself ends in CR, that's part of the message. So the request as it was sent is still a reply, and only a line with a second CR is an echo.
- Printed delays are percentiles of all the requests, rounded up to three digits, and `never` if that request had no reply. Verdicts use the exact delays.
- `hung up early` means that the worker closed its input or its output during the trial or its warm-up, with requests still to answer.
- `breakrate itself fell … behind` is shown if it was late by more than half of `--max-delay`, either for a request, leaving out time when the pipe was full, or for the trial's deadline. It goes by the trial's timetable, or by the warm-up if that's unfinished, and doesn't change the verdict.
- `late only at first` follows `slow` if that's the only one of the three faults, some requests were due at or after half of `--duration`, and all of those were on time. Other remarks, such as strays, don't hide it.
- A worker has at least 10ms to take the rest of a request and exit before SIGTERM, even with `--grace 0s`, so that a crash isn't shown as `stopped`.
- `tostop` and the terminal's size are read once, when the search begins. With `tostop`, the terminal has a second to take the last of a worker's standard error once that worker has ended, so one that's paused may lose some.
- The helpers of a worker that ends by itself get SIGTERM and then SIGKILL, with no time between them.
- After SIGINT, SIGTERM or SIGHUP, an unfinished trial is shown but not judged, and the program ends by that signal. Its warm-up's row has no delays, even if the warm-up had finished. A trial whose warm-up has failed has ended, and is judged.
- A trial whose last reply or deadline has come by the time breakrate sees a signal is judged, even if breakrate was suspended. But one whose worker's output ends within about a millisecond of that isn't, since one `kill` may have hit them both.
- If a worker can't be started partway through a search, and then the summary can't be written either, both are reported and the exit code is 2.
