# Reviews

## 2027-01-07, at 66eeefe
Two small bugs were found. None was found in the counts, the delays, the search or `--headroom`.

### What was tried
All of it was in the built program, with real workers.
- **Options:** odd spellings and the edges of `--headroom` and `--percentile`, times from 1us to a million hours, and messages that are empty, 120,000 bytes long or not UTF-8.
- **Workers:** one with an exact limit of 1,000 a second, which was found, with and without a warm-up and a headroom. Others that batch, pause, drop a request, answer twice, use CR LF, crash, suspend themselves, kill their parent or leave children behind. Programs that can't be started, and breakrate as its own worker.
- **Endings:** SIGINT, SIGTERM, SIGHUP, SIGQUIT, SIGKILL, Ctrl-Z and `nohup`, and SIGINT in a warm-up and in the headroom's trial. No worker or child was left running. Closed standard streams, a full disk and a real terminal.
- **Load:** `cat` at up to 100,000,000 a second.

### Bugs
**1. On a terminal with `stty tostop`, a healthy worker that logs a line fails every rate.**

    stty tostop
    breakrate --max 2 --duration 1s sh -c 'echo ready >&2; exec cat'

- Right: `ready` appears, and 2 a second passes. NOTES.md says that the worker's standard error is passed through. That's what happens without `tostop`, and the worker runs by itself on the same terminal with it.
- Seen: `ready` never appears, and the worker is suspended (state T). Each row is `FAIL … stopped: SIGTERM  (replies missing, slow)`, the last line is `No rate passed, so none is recommended.`, and the exit code is 1. Nothing says that the worker was suspended.

**2. A `--message` that isn't UTF-8 reaches the worker as other bytes.** In bash, with a name in Latin-1:

    breakrate --max 2 --duration 1s --message $'Ren\xe9e B12' tee got

- Right: the worker reads the number and the message as given, as README.md says, or else the option is refused with exit code 2. The same byte in one of the worker's arguments arrives unchanged.
- Seen: in each line of `got`, the byte `e9` has become `f4 8f bb a9`. There's no warning and the exit code is 0, so the rate was measured on a request that wasn't asked for.

### For the owner to decide
Each of these was seen. They follow the written rules, or may be deliberate, but could hurt a user.

1. **Should a backlog that starts to grow in the last quarter fail?** A worker answers 3,750 requests at once and then only 500 a second, as one with a burst allowance would. With `--from 1000 --max 1000 --max-delay 2s`, it ends 625 requests behind and still falling back. It passes, with a backlog of `+0`, and 1,000 is recommended. That's README.md's exact rule, but rule 4 of NOTES.md suggests a failure, and README.md's table of limits doesn't have this case.
2. **Should the summary warn when the headroom's trial fails?** With `--max 400 --duration 1s --headroom 49`, and a worker that crashes on its fourth start, 204 fails. The last line is a plain `Recommended: 200 requests a second`, with exit code 0. Only README.md says to distrust the passes.
3. **Should a search whose first rate fails ever try a higher one?** A worker that flushes every 50 replies passes 1,000 and 2,000 with `--from 1000`. From the default of 100, it fails all the way down to 1, and the summary says that no rate passed.
4. **Should breakrate's own stalls reach the summary?** Ctrl-Z for a second made `cat` fail 100. The row said so, but the summary was a plain `Recommended: 96 requests a second`. Two stalls that README.md names, between requests and behind a full pipe, each failed a good rate with `slow, late only at first`, which points at the worker. The third, a rate beyond breakrate with a lax `--max-delay`, showed only `backlog growing`.
5. **Should a second Ctrl-C still print the summary?** If it comes while a worker is being stopped, the program ends at once with rows and no summary. So does SIGQUIT. The worker is killed either way.
6. **Should a worker be able to ask for a password?** One that reads `/dev/tty` never gets what's typed, and fails every rate with `replies missing, slow`, as in bug 1.
7. **Should a worker inherit open files?** `breakrate python3 <(cat worker.py)` fails every rate, since the worker can't open `/dev/fd/63`. The same command works under `timeout` or `env`.
8. **Is a line's first word enough to make it a reply?** A worker that drops request 12 passed, since its replies have a second line, `12 Main Street`. The row did show strays. One that answers every request with `N ERROR bad request` passes with no remark.
9. **Should a row say when its trial was too short for the backlog rule?** As README.md warns, with `--max-delay 10s` a worker that can do 1.5 a second passes 2, and one pause of 1.6s fails a worker that keeps up.
10. **Should unanswered requests have a limit?** A worker that dropped 5 million cost 148 MB, in line with README.md. At a million a second, a trial of an hour would need about 100 GB.
