# breakrate
Breakrate finds how many requests a second a program can keep up with, so that you know before a rush arrives. It runs on Linux. The program that it tests is called the *worker*. A worker reads one request from each line of its standard input, and prints one line in reply.

Breakrate tries one rate at a time. For each *trial* it starts a fresh worker, and sends it requests on an evenly spaced *timetable*. It doubles the rate until a trial fails, or halves it until one passes, and then narrows in on the limit. A reply's delay is measured from when its request was **due**, so a worker can't hide its slowness by making breakrate wait to send.

## Running a search
From the top of this project, build the program and try it on the sample worker, which needs Python 3. The search takes about a minute.

    stet release -o out/breakrate
    out/breakrate --from 1000 --message 'Ann B12' examples/confirm.py

This starts at 1,000 requests a second. The worker reads lines such as `17 Ann B12`, which are a request's number and the message. It has to answer each with a line that begins with the same number, in any order, so even `cat` is a worker. **It also has to flush its replies,** or they count as late or missing.

The report has a row for each trial, and then a summary. Your figures will differ.

```text
    rate/s result   answered unanswered     unsent     p50     p99     max    backlog  worker
     1,000   pass      5,000          0          0 0.455ms  15.1ms  17.6ms         +0  exit 0
     2,000   pass     10,000          0          0 0.421ms  40.4ms  54.2ms         -8  exit 0
     4,000   FAIL     20,000          0          0   325ms   763ms   769ms     +1,103  exit 0  (slow, backlog growing)
     3,000   pass     15,000          0          0 0.404ms    68ms  76.2ms        -31  exit 0
     3,500   pass     17,500          0          0  12.5ms  84.8ms  87.8ms        -20  exit 0
     3,750   FAIL     18,750          0          0   136ms   330ms   335ms        +62  exit 0  (slow, backlog growing)
     3,625   FAIL     18,125          0          0  25.1ms   110ms   116ms       -128  exit 0  (slow)

Passed: 1,000  2,000  3,000  3,500
Failed: 3,625  3,750  4,000
Recommended: 3,500 requests a second
```

Every request is counted once. It's *answered* if its reply came, *unanswered* if it was sent and no reply came, and *unsent* if it never got into the worker's pipe. The next three columns are the median delay, the 99th percentile and the longest, and say `never` if that request had no reply. The *backlog* is the requests that are due and have no reply yet, and its column shows how much it grew. The last column says how the worker ended, and then gives any remarks.

A rate fails for any of these three faults:

| Remark | Meaning |
|-|-|
| `replies missing` | A request was unanswered or unsent. |
| `slow` | Too many replies were late. By default, 99 percent of the requests have to be answered within 100ms. |
| `backlog growing` | The worker kept falling further behind, even if its replies were still on time. |

The exit code is 0 if a rate is recommended, 1 if none is, 2 for a bad option or a worker that can't be started, and 3 if the report couldn't be written. Ctrl-C stops the search, and prints what's known so far.

### Options
Options go before the worker, and whatever follows the worker is its arguments. A time is written as in `500ms`, `5s` or `2m`. `--help` lists the options too.

| Option | Default | What it does |
|-|-|-|
| `--message TEXT` | none | This text follows each request's number. |
| `--from RATE` | 100, or `--max` if that's lower | The search starts at this many requests a second. |
| `--max RATE` | 1,000,000 | The search tries no rate above this. |
| `--precision PERCENT` | 5 | The limit is found once a failure is within this percent of the fastest pass, or is the next whole rate. |
| `--headroom PERCENT` | 0 | The recommended rate is at least this far below the fastest pass. |
| `--duration TIME` | 5s | Each trial's timetable lasts this long. |
| `--max-delay TIME` | 100ms | A reply is late if it comes more than this long after its request was due. |
| `--percentile PERCENT` | 99 | This percent of all the requests have to be answered on time. The column for that delay is named after it, as `p99` is. |
| `--startup TIME` | 500ms | The worker has this long to start, before its first request. |
| `--warmup TIME` | none | Each worker is first fed a *warm-up* of this length, whose delays aren't judged. |
| `--warmup-rate RATE` | the trial's own | The warm-up runs at this rate, which may be above `--max`. |
| `--settle TIME` | 10s | The worker has this long to catch up after its warm-up. |
| `--drain TIME` | 1s | Late replies are awaited for this long. A trial's *deadline* is `--max-delay` plus `--drain` after its timetable ends. |
| `--grace TIME` | 1s | After its trial, the worker has this long to exit before SIGTERM, and as long again before SIGKILL. |

## What's proved and what's only tested
Stet's prover has checked these for every input:
- No request is sent early, and nothing that the worker does can move a timetable once it has begun.
- A reply's delay is measured from when its request was due.
- In each trial that's judged, every request is counted once, as answered, unanswered or unsent.
- A trial's timetable doesn't begin until its warm-up is all answered. The trial then passes exactly if its figures show none of the three faults.
- The recommended rate is one that was tried and passed. It leaves the headroom that you asked for, and no slower rate failed.

The dealings with the operating system are only tested: starting and stopping workers, waking on time, signals and exit codes. So are parsing the options, the text of the report, and how well the backlog rule tells real growth from wobble. The proofs speak only of the trials that were run, so a rate that passed may fail on another run.

[The proofs in detail](#the-proofs-in-detail), at the end, has the full lists. The sections before it give the fine points of using the program.

## The worker
The `--message` arrives as exactly the bytes that you gave, in any encoding, but can't have a newline. If the worker is slow to start, raise `--startup`. Lines that it prints during that time are read, and answer nothing.

**A reply has to begin with its request's number,** spelled as it was sent, with no blank before it. A space, a tab or the end of the line has to follow, so `17: ok` isn't a reply. The rest of the line isn't checked for errors, so `17 ERROR` counts as one. Any other line is a *stray*, and so is a second reply, or a reply to a request that wasn't sent. A row shows how many strays there were, but they don't fail its rate.

The worker's standard error is passed through. If that's a terminal with `stty tostop`, which would suspend a worker for logging, the worker gets a terminal of its own, and breakrate copies what it writes there to yours. Your terminal's settings are never changed. A worker can't read the terminal, as it would to ask for a password, and it inherits no other open file.

### Flushing, and a terminal's echo
The best way to make a worker flush is in its own code, or by an option such as `python3 -u`. For a program that prints through C's stdio, `stdbuf -oL WORKER` does it. A worker that flushes in batches may need a higher `--from`, since it can fail at low rates, and the search only goes down from a first rate that fails.

If a worker only flushes on a terminal, give it one that doesn't echo:

    breakrate script -qc 'stty -echo -onlcr; exec WORKER' /dev/null

A terminal otherwise echoes each request, which looks like an instant reply. So **a line that's exactly a request's number and message, as sent, but ends in CR LF, is a stray and answers nothing.** That includes a bare number when there's no `--message`. The rule has two limits:
- **A real reply of that form is lost.** A worker that only repeats its requests has to end its lines with LF alone, as `cat` does, or add a word.
- **An echo in any other form still counts,** and can make the recommended rate too high. That happens if the terminal ends lines with LF alone, or changes the message, as it does a control character.

### How a worker ends
After a trial the worker's input is closed, and if it's still running after `--grace` it's `stopped`, by SIGTERM and then SIGKILL. Its ending doesn't change the verdict, so a worker that answers everything in time and then crashes has passed. The remark `hung up early` means that it closed its input or its output during the trial or its warm-up, with requests still to answer.

Any processes that a worker leaves behind, which are its *helpers*, are killed silently before the next trial. They can survive if breakrate gets SIGKILL and so does its second process, which tracks them.

**A worker is `stopped` only if its own process was still running when its grace ran out,** whatever its helpers were doing. The limit is that one which is partway through exiting then, as a very large one may be with `--grace 0s`, still counts as running. A longer `--grace` cures that.

If a trial ends or is interrupted when the pipe has taken only part of a request, the worker is given the rest of that one before its input is closed. That time comes out of its `--grace`. The request is then unanswered, and a reply to it counts as nothing. If the grace runs out first, the request is unsent, and the row's last remark is `last request cut off`. A worker that exits or closes its input before then doesn't get that remark.

## A search that's cut short
Ctrl-C, SIGTERM or SIGHUP stops the worker and prints what's known so far. A trial that had already ended is judged as usual, even if its worker was still being stopped, and no other starts. A second Ctrl-C ends the program at once, with no summary.

The summary is also printed if the worker can't be started after the first trial, and the exit code is still 2. In both cases, if the limit hadn't been found yet, the summary says that the search was cut short.

## Leaving headroom
By default the recommended rate is the fastest pass, which is right at the worker's limit, and may fail on another run. `--headroom PERCENT`, a whole number from 0 to 99, takes that percent off it and rounds down. So 20 percent off 1,000 is 800, and 15 percent off 9 is 7. The result may be below `--from`, and `--precision` still goes by the fastest pass.

```text
Passed: 1,000  2,000  2,800  3,000  3,500
Failed: 3,625  3,750  4,000
Headroom: 20% below 3,500 a second
Recommended: 2,800 requests a second
```

The `Headroom` line names the fastest pass, and is the one that says if the limit may be higher.

**Only a rate that has passed is recommended,** so unless the search has already tried the result, it gets one more trial at the end, which is warmed up and judged like any other. If that fails, or the run is cut short first, the fastest pass below it is recommended, which leaves more headroom than you asked for. If there's no such pass, or the result rounds down to 0, nothing is recommended.

**If that last trial fails, distrust the passes above it,** and raise `--duration`: the worker's results vary from run to run, or it does worse at low rates, as one that holds its replies for a full batch does.

## Warming up
Each trial has a fresh worker, so by default it measures a cold one. A row that says `slow, late only at first` had no other fault, and every request in the second half of `--duration` was on time. **If you see that, try a `--warmup` that's longer than the worker takes to reach its full speed,** or a longer one if you've given it already. The remark changes no verdict, and one early pause can cause it too.

**A rate that's found with a warm-up doesn't hold for a worker that has just restarted.** Search without one to see what that can take.

The warm-up comes after `--startup`, and has the same `--message`. Its requests are numbered from 1, and the trial's go on from there. The trial's timetable begins once the warm-up's time is over and all of its requests have been answered, however late. The warm-up's row shows how the cold worker did, and isn't judged. Its remarks go on the trial's row.

```text
    rate/s result   answered unanswered     unsent     p50     p99     max    backlog  worker
       100 warmup         50          0          0   619ms   820ms   820ms
       100   pass        400          0          0 0.418ms  3.69ms   4.3ms         +0  exit 0
```

If a warm-up request has no reply when `--settle` runs out, or when the worker closes its output, the timetable never begins, and the rate fails with `warm-up unfinished`. **If you see that, try a longer `--settle`, or a lower `--warmup-rate`,** since a cold worker may be too far behind to catch up. Neither helps one that drops requests or doesn't flush its replies, and `hung up early` beside it means that the worker crashed or closed a pipe.

## The backlog rule
The backlog is *watched* from the first reply, or from halfway through the timetable if that's sooner, to the timetable's end.

**The backlog is growing if its lowest point in the last quarter of the watch is above its average in the second quarter,** by more than one request and more than a thousandth of the trial's requests.

The `backlog` column shows that lowest point minus that average, in requests, with the average rounded down. It's about zero for a steady worker, and usually negative for one whose backlog wobbles.

### Where it stops being reliable
The rule can go wrong beyond any of these limits.

| Limit | With the default 5s | Beyond it |
|-|-|-|
| The quickest replies take at most half of `--duration` | 2.5s | A worker that keeps up may fail, since its backlog is still climbing to its level |
| Apart from pauses, the quickest and slowest replies differ by at most a fifteenth of the watch | About 300ms, as from 100 to 400ms, or 200ms if every reply takes 2s | A worker that keeps up may fail. Delays from 0 to 1s fail up to one trial in 50, and an even mix of instant and 2s replies fails most trials |
| A pause and the catching up after it, or any other swing of the backlog, is over well within a quarter of the watch | Well within 1.2s | A worker that keeps up may fail |
| What a slow worker adds to its backlog in 3/8 of the watch is more than the rule's margin plus the backlog's wobble | At 100 a second, 1% too slow if its delays are even, or 10% if they vary by 300ms | A worker that's too slow may pass |

Within the first two limits, a worker that never queues or pauses fails fewer than one trial in 10,000 if its delays are independent and evenly spread. If they're all either very quick or very slow, that's up to about one in 150.

A backlog that starts to grow only in the last quarter passes. One lasting step in delay, as from 1ms to 11ms, can fail as `backlog growing`.

Very few requests or long delays call for a longer `--duration`, and no remark says so. With the default 5s and a lax `--max-delay`, a worker that can do 1.5 a second passes 2, and one pause of 1.6s near the end fails a worker that keeps up.

**If a worker is beyond a limit, or a verdict changes from run to run, raise `--duration`.** That usually helps, since real growth adds up and wobble doesn't. Twice the quickest delay plus fifteen times the delays' range is enough for the first two limits. But the rule's margin grows with the trial too, so a worker that's 0.2% too slow still passes a long one. To check one rate, give it as both `--from` and `--max`, and read the first row.

## Breakrate's own limits
A row that says `breakrate itself fell … behind` may not be the worker's fault: the machine stalled, or the rate was beyond this program. The program fed `cat` about ten million requests a second on a four-core machine. At high rates it needs a core of its own.

Three kinds of breakrate's own slowness can fail a rate with no such remark: a stall that's over before the next request is due, a stall while the pipe is full, and a rate that's beyond breakrate when `--max-delay` is so lax that only the backlog fails it. Each can make the recommended rate too low, so use a quiet machine.

Each unanswered request takes about 30 bytes of memory until its trial ends, and there's no limit on them. A worker that dropped 20 million cost 580 MB, so a long, fast trial can run out of memory.

## The proofs in detail
### What's proved
**The timetable**
- Requests fall due evenly, to the microsecond, with no drift. Once a timetable has begun, nothing moves its start or changes its rate. A warm-up's is a timetable like any other.
- No request goes early, or any part of one. What's written to the worker is the requests' lines, in order and each once, and only those that were due when the clock was last read.
- The message in each line is the bytes of `--message`, whether or not they're UTF-8. That the parsed option still stands for those bytes is only tested.
- While it feeds a worker, a trial never asks to sleep past the next request's time, unless it's waiting for room in the pipe or the worker has closed its input.

**Replies and counts**
- While a worker is being fed, each whole line of its output is looked at once, in order, however long it is and however it was split.
- A line answers a request exactly if that request was sent and has no reply yet, the trial's deadline hasn't passed, and the line's first word is the number as it was sent. A space, a tab or the line's end has to follow the number, and the line mustn't be just the request with CR LF for its end.
- A reply's delay runs from when its request was due to a reading of the clock just after the reply was read. It's never negative.
- A trial's answered, unanswered and unsent requests add up to its timetable's. A request counts as sent exactly if the pipe took its newline, and is answered at most once.
- After the feeding ends, nothing is written but the rest of a request that the pipe has part of, and nothing that's read counts as a reply.
- A worker's input ends with a whole request, unless the worker closed it or ended first, or the request is recorded as cut off. That the row then says `last request cut off` is only tested.

**The warm-up**
- A trial's timetable never begins before its warm-up's time is over and its last reply has been read. By then the worker has had every warm-up request whole, and its output has a reply to each.
- If a warm-up request is left unanswered or unsent, the rate fails, and nothing of the trial's is sent.
- A trial's counts, replies on time and backlog come only from its own requests, whose numbers go on from the warm-up's.
- A warm-up's answered, unanswered and unsent requests add up to its own timetable's. Its deadline is `--settle` after its time is over. While the worker's output is open it never asks to sleep past that, and no later reply counts.

**Verdicts**
- A trial's count of replies on time is exactly those whose delay was within `--max-delay`.
- The backlog's low point is the least of its sizes at every microsecond of the watch's last quarter, with every counted reply taken off. Its average in the second quarter is right too, but for rounding. Before it's rounded down, it may be off by about one request at a million a second, and in proportion at other rates.
- A trial whose timetable began passes exactly if, by those figures, it has none of the three faults: `replies missing`, `slow` and `backlog growing`.
- A trial is marked as late only at first exactly if `slow` is its only fault, and the second half of its timetable had requests, all on time.

**The search**
- The recommended rate is one whose trial was run and passed. Every request of its `--duration` had one reply, and `--percentile` percent of them were within `--max-delay`. Every trial that failed was at a higher rate.
- The recommended rate is at least `--headroom` percent below the fastest pass, and no faster rate that passed leaves that much. It's exactly the fastest pass less that percent, rounded down, unless that's 0, its trial failed or the search was cut short.
- The search runs at most 54 trials, however erratic their results, and never picks a rate twice or one above `--max`.
- Unless it's cut short, the search goes on until `--max` has passed, 1 a second has failed, or a failure is just above the fastest pass: within `--precision`, or at the next whole rate. It also tries the rate that leaves the headroom, if there is one.
- Once a row has been printed, a summary follows, even if the search is cut short, unless the report can't be written.
- A trial that has read its last reply or reached its deadline is judged, whenever a signal comes, and so is one whose warm-up ran out of time. No other is judged unless its worker's output has ended. That such a trial is then judged is only tested. No worker follows a trial without a check that no signal has come.
- Each trial starts a worker of its own, and goes through the steps to stop it, even if the trial is interrupted.
- A trial's deadline is `--max-delay` plus `--drain` after its timetable ends. While the worker's output is open, the feeding never asks to sleep past that, and it stops at its first read from then on. It stops sooner only if every request is answered, the worker's output ends or the trial is interrupted.

### Where the proofs stop
- They start from the options as parsed, and end at the figures that are handed to the report. The counts that are shown for an interrupted trial and its warm-up are only tested.
- They speak only of the trials that were run. A rate that passed may fail on another run. A worker that does worse at low rates may fail below the recommended rate, or pass above one that failed.
- They take the clock, and what the system says a read or a write did, on trust. They don't say how soon a sleep really ends. So a request can go late, and a reply can be read late, even too late to count.
- They bound the number of trials and what each asks to wait for. That a trial really ends also needs the clock to advance and the worker to be stopped, which is only tested.
- They say nothing of a run that crashes, as it would if memory ran out, or that's ended at once, as by a second Ctrl-C, SIGQUIT or SIGKILL. Such a run has no summary, and its worker is killed with no `--grace`.
- That the clock never goes backward is checked at each reading, and the program would crash if it did.

### What's only tested
Parsing the options, beginning at `--from` and doubling, starting the named worker, reading its output during `--startup`, passing its standard error through, telling when the pipe is full, waking on time or when a pipe is ready, giving up on a request only when `--grace` runs out, stopping workers and their helpers, and telling whether a worker was `stopped` are only tested. So are signals, exit codes, the printed percentiles, the count of strays across a warm-up and its trial, the remarks `hung up early` and `breakrate itself fell … behind`, and the text of the report. That `--headroom` adds at most one trial, and changes none of the others, is only tested too. So is whether the backlog rule, whose arithmetic is proved, tells growth from wobble.

The tests in src/ run the whole program in simulated time, with and without faults, and compare it with plain models. Most of those that run the whole program are in src/end_to_end/, by subject. The tests also draw workers within the backlog rule's limits, and check that those with no queue pass and those that are 10% or more too slow fail. The odds above are estimates from simulated trials. The scripts in test/ use real processes, pipes, terminals and signals.
