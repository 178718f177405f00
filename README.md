# breakrate
Finds the fastest fixed rate of requests that a line-based worker can sustain, on Linux. It starts a fresh worker for each trial, feeds it on a fixed timetable, doubles the rate until a trial fails, and then narrows in on the limit.

    stet release -o out/breakrate
    out/breakrate --from 1000 --message 'Ann B12' examples/confirm.py

```text
    rate/s result   answered unanswered     unsent     p50     p99     max    backlog  worker
     1,000   pass      5,000          0          0 0.455ms  15.1ms  17.6ms         +0  exit 0
     2,000   pass     10,000          0          0 0.421ms  40.4ms  54.2ms         -8  exit 0
     4,000   FAIL     20,000          0          0   325ms   763ms   769ms     +1,103  exit 0  (slow, backlog growing)
     3,000   pass     15,000          0          0 0.404ms    68ms  76.2ms        -31  exit 0
     3,500   pass     17,500          0          0  12.5ms  84.8ms  87.8ms        -20  exit 0
     3,750   FAIL     18,750          0          0   136ms   330ms   335ms        +62  exit 0  (slow, backlog growing)
     3,625   FAIL     18,125          0          0  25.1ms   110ms   116ms       -128  exit 0  (slow)

Passed: 1,000  2,000  3,000  3,500
Failed: 3,625  3,750  4,000
Recommended: 3,500 requests a second
```

Options go before the worker, and whatever follows it is its arguments. `--help` lists them. The exit code is 0 if a rate is recommended, 1 if none passed, 2 for a bad option or a worker that can't be started, and 3 if the report couldn't be written. Ctrl-C stops the worker and prints what's known so far.

## The worker
It reads lines such as `17 Ann B12`, which are a request's number and the `--message`. It answers each with a line whose first word is that number, in any order, so `cat` is a worker. **It has to flush its replies,** or they count as late or missing. The timetable begins after `--startup` (500ms), so raise that for a worker that's slow to start.

## How a rate is judged
A trial's timetable lasts `--duration` (5s). The rate fails for any of these:

| Remark | Meaning |
|-|-|
| replies missing | A request is *unanswered* (it went into the pipe, and no reply came) or *unsent* (it never got into the pipe) |
| slow | Fewer than `--percentile` (99) percent of all the requests were answered within `--max-delay` (100ms) of when they were **due**. Time behind a full pipe counts |
| backlog growing | Late in the trial, the backlog never got back down to its earlier average. The exact rule is below |

The `worker` column says how the worker ended. After a trial its input is closed, and if it's still running after `--grace` (1s) it's `stopped`, by SIGTERM and then SIGKILL. Its ending doesn't change the verdict, so a worker that answers everything in time and then crashes has passed.

A row that says `breakrate itself fell … behind` may not be the worker's fault: the machine stalled, or the rate was beyond this program. It fed `cat` about ten million requests a second on a four-core machine.

## The backlog rule
The backlog is the requests that are due and have no reply. It's *watched* from the first reply, or from halfway through the timetable if that's sooner, to the timetable's end.

**The backlog is growing if its lowest point in the last quarter of the watch is above its average in the second quarter,** by more than one request and more than a thousandth of the trial's requests.

The `backlog` column shows that lowest point minus that average, in requests, with the average rounded down. It's about zero for a steady worker, and usually negative for one whose backlog wobbles.

### Where it stops being reliable
| Limit | With the default 5s | Beyond it |
|-|-|-|
| The quickest replies take at most half of `--duration` | 2.5s | A worker that keeps up may fail, since its backlog is still climbing to its level |
| Apart from pauses, the quickest and slowest replies differ by at most a fifteenth of the watch | About 300ms, as from 100 to 400ms, or 200ms if every reply takes 2s | A worker that keeps up may fail. Delays from 0 to 1s fail up to one trial in 50, and an even mix of instant and 2s replies fails most trials |
| A pause and the catching up after it, or any other swing of the backlog, is over well within a quarter of the watch | Well within 1.2s | A worker that keeps up may fail |
| What a slow worker adds to its backlog in 3/8 of the watch is more than the rule's margin plus the backlog's wobble | At 100 a second, 1% too slow if its delays are even, or 10% if they vary by 300ms | A worker that's too slow may pass |

Within the first two limits, a worker that never queues or pauses fails fewer than one trial in 10,000 if its delays are independent and evenly spread. If they're all either very quick or very slow, that's up to about one in 150.

**If a worker is beyond a limit, or a verdict changes from run to run, raise `--duration`.** Every limit eases with it: real growth adds up, and wobble doesn't. Twice the quickest delay plus fifteen times the delays' range is enough for the first two. To check one rate, give it as both `--from` and `--max`, and read the first row.

## What's proved
- The timetable spaces requests evenly, to the microsecond, and doesn't drift.
- Given the time that a reply was read, its delay is measured from when its request was due, and it's on time exactly if that's within the limit.
- A trial's answered, unanswered and unsent requests add up to its timetable's. Only a request that's recorded as sent can be answered, and only once.
- Given a trial's measurements, it passes exactly if none of the three faults above applies.
- The recommended rate is one whose trial was run and passed, and every trial that failed was at a higher rate. The search never picks a rate twice.

## What's only tested
Everything that touches the system is only tested: reading the clock, sending on time, telling when a line has been written, and stopping workers and their children. So are reading a reply's number, finding the backlog's average and its low point, the printed percentiles, the text of the report, and that the search ends.

The tests in src/ run the whole program in simulated time, with faults, and compare it with plain models. They also draw workers within the backlog rule's limits, and check that those with no queue pass and those that are 10% or more too slow fail. The odds above are estimates from simulated trials. The scripts in test/ use real processes, pipes and signals.
