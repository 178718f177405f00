# Reviews

## 2027-01-07, at 66eeefe
Two small bugs were found. None was found in the counts, the delays, the search or `--headroom`.

### What was tried
All of it was in the built program, with real workers.
- **Options:** odd spellings and the edges of `--headroom` and `--percentile`, times from 1us to a million hours, and messages that are empty, 120,000 bytes long or not UTF-8.
- **Workers:** one with an exact limit of 1,000 a second, which was found, with and without a warm-up and a headroom. Others that batch, pause, drop a request, answer twice, use CR LF, crash, suspend themselves, kill their parent or leave children behind. Programs that can't be started, and breakrate as its own worker.
- **Endings:** SIGINT, SIGTERM, SIGHUP, SIGQUIT, SIGKILL, Ctrl-Z and `nohup`, and SIGINT in a warm-up and in the headroom's trial. No worker or child was left running. Closed standard streams, a full disk and a real terminal.
- **Load:** `cat` at up to 100,000,000 a second.

### Bugs
**1. On a terminal with `stty tostop`, a healthy worker that logs a line fails every rate.**

    stty tostop
    breakrate --max 2 --duration 1s sh -c 'echo ready >&2; exec cat'

- Right: `ready` appears, and 2 a second passes. NOTES.md says that the worker's standard error is passed through. That's what happens without `tostop`, and the worker runs by itself on the same terminal with it.
- Seen: `ready` never appears, and the worker is suspended (state T). Each row is `FAIL … stopped: SIGTERM  (replies missing, slow)`, the last line is `No rate passed, so none is recommended.`, and the exit code is 1. Nothing says that the worker was suspended.

**2. A `--message` that isn't UTF-8 reaches the worker as other bytes.** In bash, with a name in Latin-1:

    breakrate --max 2 --duration 1s --message $'Ren\xe9e B12' tee got

- Right: the worker reads the number and the message as given, as README.md says, or else the option is refused with exit code 2. The same byte in one of the worker's arguments arrives unchanged.
- Seen: in each line of `got`, the byte `e9` has become `f4 8f bb a9`. There's no warning and the exit code is 0, so the rate was measured on a request that wasn't asked for.

### For the owner to decide
Each of these was seen. They follow the written rules, or may be deliberate, but could hurt a user.

1. **Should a backlog that starts to grow in the last quarter fail?** A worker answers 3,750 requests at once and then only 500 a second, as one with a burst allowance would. With `--from 1000 --max 1000 --max-delay 2s`, it ends 625 requests behind and still falling back. It passes, with a backlog of `+0`, and 1,000 is recommended. That's README.md's exact rule, but rule 4 of NOTES.md suggests a failure, and README.md's table of limits doesn't have this case.
2. **Should the summary warn when the headroom's trial fails?** With `--max 400 --duration 1s --headroom 49`, and a worker that crashes on its fourth start, 204 fails. The last line is a plain `Recommended: 200 requests a second`, with exit code 0. Only README.md says to distrust the passes.
3. **Should a search whose first rate fails ever try a higher one?** A worker that flushes every 50 replies passes 1,000 and 2,000 with `--from 1000`. From the default of 100, it fails all the way down to 1, and the summary says that no rate passed.
4. **Should breakrate's own stalls reach the summary?** Ctrl-Z for a second made `cat` fail 100. The row said so, but the summary was a plain `Recommended: 96 requests a second`. Two stalls that README.md names, between requests and behind a full pipe, each failed a good rate with `slow, late only at first`, which points at the worker. The third, a rate beyond breakrate with a lax `--max-delay`, showed only `backlog growing`.
5. **Should a second Ctrl-C still print the summary?** If it comes while a worker is being stopped, the program ends at once with rows and no summary. So does SIGQUIT. The worker is killed either way.
6. **Should a worker be able to ask for a password?** One that reads `/dev/tty` never gets what's typed, and fails every rate with `replies missing, slow`, as in bug 1.
7. **Should a worker inherit open files?** `breakrate python3 <(cat worker.py)` fails every rate, since the worker can't open `/dev/fd/63`. The same command works under `timeout` or `env`.
8. **Is a line's first word enough to make it a reply?** A worker that drops request 12 passed, since its replies have a second line, `12 Main Street`. The row did show strays. One that answers every request with `N ERROR bad request` passes with no remark.
9. **Should a row say when its trial was too short for the backlog rule?** As README.md warns, with `--max-delay 10s` a worker that can do 1.5 a second passes 2, and one pause of 1.6s fails a worker that keeps up.
10. **Should unanswered requests have a limit?** A worker that dropped 5 million cost 148 MB, in line with README.md. At a million a second, a trial of an hour would need about 100 GB.

## 2027-01-07, at e374643
A second review of the same code, which looked where the first didn't. Two more small bugs were found, and neither makes the recommended rate too high. The first review's two bugs and ten questions weren't tried again.

### What was tried
All of it was in the built program, debug or release, with real workers.
- **What's inherited:** the worker's limits, signals and environment, compared with a shell's. Starting with SIGCHLD ignored, every signal blocked, few files allowed, children of its own, or an output pipe that the worker fills and makes non-blocking.
- **Endings:** the name of every fatal signal, exit codes above 125, `kill 0`, and helpers that ignore SIGTERM or hold the output, a lock or a gigabyte. A signal after a trial has ended, and one sent to breakrate's whole group.
- **Workers:** behind `timeout`, `flock`, `setsid`, `nohup` and `script`. Replies that are padded, begin with a byte order mark or are 100 KB long. A worker reached through a link that changes during the search.
- **Figures:** the printed percentiles against known delays, delays of over a minute, a trial of a minute, and a single core. A search of 50 trials leaked no files, and grew by about 1 MB.
- **Options:** repeated, misspelled, joined by `=`, and after the worker. Times too large or too fine to hold.

### Bugs
**1. Ctrl-C while a worker is being stopped throws away a trial that had finished.** This worker is slow to exit, and its first trial ends at 5.5s:

    timeout -s INT 6 breakrate sh -c 'cat; sleep 60'

- Right: the row is `100 pass` with its delays, and the summary recommends 100 and says that the search was cut short. NOTES.md says that a trial ends at its last reply, and that it's the *unfinished* trial that isn't judged. README.md says that Ctrl-C prints what's known so far, and that a worker's ending doesn't change the verdict. A signal at 7s does show `100 pass`.
- Seen: the row has all 500 answered, but no result, delays or backlog, and says `interrupted`. The summary is `Passed: none` and `No rate passed before the search was cut short, so none is recommended.` The whole trial is lost, however long its `--duration` was.

**2. With `--grace 0s`, a crash is shown as `stopped` if the worker had a large helper.** This worker exits with 7 at its first request, and leaves a child that holds 1 GB:

    breakrate --max 1 --startup 2s --grace 0s sh -c \
      'python3 -c "import time; b = b\"x\" * 2**30; time.sleep(60)" > /dev/null & read l; exit 7'

- Right: `exit 7`. README.md says that `stopped` is for a worker that's still running after its grace, and NOTES.md that a crash isn't shown as `stopped`, even with `--grace 0s`.
- Seen: `stopped: exit 7` in six runs of six, as if the 7 were its answer to breakrate's SIGTERM. It's `exit 7` with the default grace, or with a helper of 300 MB. The verdict is right.

### For the owner to decide
Each of these was seen. They follow the written rules, or may be deliberate, but could hurt a user.

1. **Should a terminal's echo count as a reply?** A common way to make a program flush is to give it a terminal, which echoes each request. A worker that can do 100 a second had 100 recommended by itself, and **500** as `script -qc 'python3 slow.py' /dev/null`, with `--from 50 --duration 2s --precision 25`. Its real replies showed only as strays. `script -qc 'sleep 100' /dev/null`, which answers nothing, passed 50 and 100 with no remark. README.md tells users to flush, and doesn't warn of this.
2. **Should one small step in delay count as a growing backlog?** A worker with no queue answers in 1ms for 3 seconds, and in 11ms from then on. With `--from 1000 --max 1000`, it fails 1,000, 500, 250 and 187 with `backlog growing`, and 179 is recommended, though no reply took over 13ms. With the default `--duration`, the rule's margin is only 5ms of delay. README.md's limits cover this as a swing that isn't over, but the figure that they give for delays is 300ms.
3. **Should a longer trial catch a worker that's only just too slow?** With `--max-delay 1s`, a worker that can do 998 a second passes 1,000 in 5s, and again in 60s, when it ends 120 requests behind. README.md says that every limit eases with `--duration`, but the margin of a thousandth grows as fast as the backlog does.
4. **Should a search notice that its worker has changed?** The worker was a link to a fast program, and after three trials to one that can do 100 a second, as a rebuild might leave it. The summary was a plain `Recommended: 400 requests a second`.
5. **May a reply begin with blanks?** A worker that answers by `printf '%6d confirmed\n'` has only strays, and fails every rate. A test shows that this is meant, but README.md asks only that the number be the line's first word. `--help` asks only that the line start with it, yet `17: confirmed` is a stray too.
6. **Should README.md say that breakrate needs a core of its own?** It uses a fifth of one at 10,000 a second, and all of one at 100,000. Sharing a single core, one worker's recommended rate fell from 8,750 to 8,000, and another's from 192,000 to 160,000, in one search each. The rows that set those limits said only `backlog growing`.
7. **Does "no worker outlives the search" need an exception?** `pidof`, given breakrate's full path, lists a second process, which tracks the worker. After SIGKILL to both, a program that the worker's shell had started kept running. It didn't after SIGKILL to breakrate's group.
