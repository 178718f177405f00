# breakrate
Finds the fastest fixed rate of requests that a line-based worker can sustain, on Linux. It starts a fresh worker for each trial, feeds it on a fixed timetable, doubles the rate until a trial fails, and then narrows in on the limit.

    stet release -o out/breakrate
    out/breakrate --from 1000 --message 'Ann B12' examples/confirm.py

```text
    rate/s result   answered unanswered     unsent     p50     p99     max    backlog  worker
     1,000   pass      5,000          0          0 0.633ms   4.8ms  7.32ms         +0  exit 0
     2,000   pass     10,000          0          0  1.38ms  5.21ms  7.16ms         +0  exit 0
     4,000   pass     20,000          0          0  2.86ms  21.4ms    28ms         +0  exit 0
     8,000   FAIL     30,204      4,886      4,910   1.55s   never   never     +7,377  stopped: SIGTERM  (replies missing, slow, backlog growing)
     6,000   FAIL     30,000          0          0   585ms   980ms   988ms     +2,503  exit 0  (slow, backlog growing)
     5,000   pass     25,000          0          0  7.61ms    55ms  58.6ms        +10  exit 0
     5,500   FAIL     27,500          0          0   157ms   602ms   611ms     +1,237  exit 0  (slow, backlog growing)
     5,250   FAIL     26,250          0          0  81.5ms   187ms   191ms       +394  exit 0  (slow, backlog growing)

Passed: 1,000  2,000  4,000  5,000
Failed: 5,250  5,500  6,000  8,000
Recommended: 5,000 requests a second
```

Options go before the worker, and whatever follows it is its arguments. `--help` lists them. The exit code is 0 if a rate is recommended, 1 if none passed, 2 for a bad option or a worker that can't be started, and 3 if the report couldn't be written. Ctrl-C stops the worker and prints what's known so far.

## The worker
It reads lines such as `17 Ann B12`, which are a request's number and the `--message`. It answers each with a line whose first word is that number, in any order, so `cat` is a worker. **It has to flush its replies,** or they count as late or missing. The timetable begins after `--startup` (500ms), so raise that for a worker that's slow to start.

## How a rate is judged
A trial's timetable lasts `--duration` (5s). The rate fails for any of these:

| Remark | Meaning |
|-|-|
| replies missing | A request is *unanswered* (it went into the pipe, and no reply came) or *unsent* (it never got into the pipe) |
| slow | Fewer than `--percentile` (99) percent of all the requests were answered within `--max-delay` (100ms) of when they were **due**. Time behind a full pipe counts |
| backlog growing | The backlog is the requests that are due and have no reply. It's watched from the first reply, or from halfway if that's sooner, to the end of the timetable. Its lowest point in the last quarter of that time was above its average in the second quarter, by more than one request and more than a thousandth of the trial's. The `backlog` column shows that rise |

The `worker` column says how the worker ended. After a trial its input is closed, and if it's still running after `--grace` (1s) it's `stopped`, by SIGTERM and then SIGKILL. Its ending doesn't change the verdict, so a worker that answers everything in time and then crashes has passed.

A row that says `breakrate itself fell … behind` may not be the worker's fault: the machine stalled, or the rate was beyond this program. It fed `cat` about ten million requests a second on a four-core machine.

## What's proved
- The timetable spaces requests evenly, to the microsecond, and doesn't drift.
- Given the time that a reply was read, its delay is measured from when its request was due, and it's on time exactly if that's within the limit.
- A trial's answered, unanswered and unsent requests add up to its timetable's. Only a request that's recorded as sent can be answered, and only once.
- Given a trial's measurements, it passes exactly if none of the three faults above applies.
- The recommended rate is one whose trial was run and passed, and every trial that failed was at a higher rate. The search never picks a rate twice.

## What's only tested
Everything that touches the system is only tested: reading the clock, sending on time, telling when a line has been written, and stopping workers and their children. So are reading a reply's number, finding the backlog's average and its low point, the printed percentiles, the text of the report, and that the search ends.

The tests in src/ run the whole program in simulated time, with faults, and compare it with plain models. Those in test/ use real processes, pipes and signals.
