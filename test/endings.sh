#!/bin/sh
# Runs the built program, $PROGRAM, against real workers that end in every way.
set -eu

fail() { echo "$1"; cat out err; exit 1; }

# one_trial EXIT_CODE ROW [OPTION...] WORKER...: runs a trial of one request, whose row has to match
# the pattern ROW. The time limits are long enough for a busy machine.
one_trial() {
  expected_code=$1 row=$2
  shift 2
  code=0
  "$PROGRAM" --from 1 --max 1 --duration 1s --startup 0s --max-delay 20s --grace 20s "$@" \
    > out 2> err || code=$?
  [ "$code" = "$expected_code" ] || fail "$*: expected exit code $expected_code, but got $code"
  tr -s ' ' < out | grep -qx -- " 1 $row" || fail "$*: no row matches '$row'"
}

# wait_for TEST...: waits up to twenty seconds for the test to pass.
wait_for() {
  for _ in $(seq 200); do
    if "$@"; then return; fi
    sleep 0.1
  done
  fail "still not true: $*"
}

is_gone() { ! kill -0 "$(cat "$1")" 2> /dev/null; }

one_trial 0 'pass 1 0 0 .* exit 0' cat
one_trial 0 'pass 1 0 0 .* exit 4' sh -c 'cat; echo oops >&2; exit 4'
grep -qx oops err || fail "the worker's errors weren't passed on"
one_trial 1 'FAIL 0 1 0 .* SIGUSR1 (replies missing, slow, hung up early)' \
  sh -c 'read -r line; kill -USR1 $$'

# The worker gets the message, and can write more than a pipe holds after its input ends.
one_trial 0 'pass 1 0 0 .* exit 0' --message 'Ann B12' sh -c 'tee got; seq 100000'
[ "$(cat got)" = '1 Ann B12' ] || fail "the worker got: $(cat got)"

# It gets the message's own bytes, whether or not they're UTF-8.
for message in 'Ren\351e B12' 'Ren\303\251e' 'a\364\217\273\251'; do
  "$PROGRAM" --max 2 --duration 1s --max-delay 20s --message "$(printf "$message")" tee got \
    > out 2> err || fail "$message: no rate passed"
  grep -qx 'Passed: 2' out || fail "$message: 2 a second didn't pass"
  printf "1 $message\n2 $message\n" | cmp - got || fail "$message: the worker got other bytes"
done

one_trial 0 'pass 1 0 0 .* stopped: SIGTERM' --grace 1s sh -c 'cat; exec sleep 60'
one_trial 0 'pass 1 0 0 .* stopped: SIGKILL' --grace 200ms sh -c 'trap "" TERM; cat; sleep 60'

# Neither a flood of output nor a line that never ends keeps a trial going.
one_trial 1 'FAIL 0 1 0 .* stopped: SIGTERM (replies missing, slow, .* stray lines.*)' \
  --max-delay 1s --grace 1s yes
one_trial 1 'FAIL 0 1 0 .* stopped: SIGTERM (replies missing, slow.*)' \
  --max-delay 1s --grace 1s cat /dev/zero

# A log that overfills the pipe is read during --startup, so none of it is taken for a reply.
one_trial 1 'FAIL 0 1 0 .* exit 0 (replies missing, slow.*, 20,001 stray lines)' \
  --startup 3s --max-delay 1s sh -c 'yes loading | head -n 20000; echo 1 skipped; cat > got'

# huge_request ROW GRACE SCRIPT: the trial ends after 1.1s, with part of its request in the pipe.
huge_request() {
  one_trial 1 "$1" --max-delay 100ms --drain 0s --grace "$2" \
    --message "$(printf %0120000d 0)" sh -c "$3"
}

# The worker gets the rest, even if it has to be heard first or has closed its output.
huge_request 'FAIL 0 1 0 .* exit 0 (replies missing, slow.*)' 20s 'sleep 3; seq 100000; tee got'
[ "$(wc -c < got)" = 120003 ] || fail "the worker got $(wc -c < got) bytes"
huge_request 'FAIL 0 1 0 .* exit 0 (replies missing, slow, hung up early.*)' 20s \
  'head -c 1 > /dev/null; exec > got; sleep 1; cat'
[ "$(wc -c < got)" = 120002 ] || fail "the worker got $(wc -c < got) more bytes"

# A request is cut off only if the worker is still there for it when the grace runs out.
huge_request 'FAIL 0 0 1 .* stopped: SIGTERM (.*, last request cut off)' 1s 'exec sleep 60'
huge_request 'FAIL 0 0 1 .* exit 7 (replies missing, slow.*)' 20s 'sleep 3; exit 7'
! grep -q 'cut off' out || fail "the worker had exited"
huge_request 'FAIL 0 0 1 .* stopped: SIGTERM (replies missing, slow.*)' 4s \
  'sleep 2; exec sleep 60 <&-'
! grep -q 'cut off' out || fail "the worker had closed its input"

# No worker can hang its warm-up, and it's ended as after any trial.
unfinished='FAIL 0 0 1 - - - -'
one_trial 1 "$unfinished exit 7 (warm-up unfinished, hung up early)" \
  --warmup 1s --settle 1h sh -c 'read -r line; exit 7'
one_trial 1 "$unfinished stopped: SIGTERM (warm-up unfinished, .* stray lines)" \
  --warmup 500ms --settle 500ms --grace 200ms yes
one_trial 1 "$unfinished stopped: SIGTERM (warm-up unfinished, last request cut off)" \
  --warmup 500ms --settle 500ms --grace 200ms --message "$(printf %0120000d 0)" sleep 60
tr -s ' ' < out | grep -qx ' 1 warmup 0 0 1 never never never' || fail "no row for the warm-up"

# One that has answered its whole warm-up has finished it, even if it then leaves.
one_trial 1 'FAIL 0 .* exit 0 (replies missing, slow, hung up early)' --warmup 1s head -n 1

# A worker that goes missing after its first trial still leaves a summary.
printf '#!/bin/sh\nrm "$0"\nexec cat\n' > once
chmod +x once
one_trial 2 'pass 1 0 0 .* exit 0' --max 2 ./once
grep -qF "can't start" err || fail "the missing worker wasn't reported"
grep -q '^Recommended: 1 request a second. The search was cut short' out || fail "no summary"

# The rate that leaves the headroom is recommended only once a worker has passed it.
one_trial 0 'pass 1 0 0 .* exit 0' --from 2 --max 2 --headroom 50 cat
grep -qx 'Recommended: 1 request a second' out || fail "the headroom wasn't taken off"
one_trial 1 'FAIL 0 .*' --from 2 --max 2 --headroom 50 sh -c 'mkdir started && exec cat'
grep -qx 'No rate with that much headroom passed, so none is recommended.' out \
  || fail "a rate that failed was recommended"

# signal_during_trial SIGNAL EXIT_CODE
signal_during_trial() {
  rm -f worker
  "$PROGRAM" --duration 1m sh -c 'echo $$ > worker; exec sleep 60' > out 2> err &
  search=$!
  wait_for test -s worker
  kill "-$1" "$search"
  code=0
  wait "$search" || code=$?
  [ "$code" = "$2" ] || fail "expected exit code $2 after SIG$1, but got $code"
  wait_for is_gone worker
}

signal_during_trial TERM 143
grep -qF 'stopped: SIGTERM  (interrupted)' out || fail "the interrupted trial wasn't reported"
signal_during_trial KILL 137

# signal_after_trial ROW SCRIPT: the worker runs SCRIPT, which lasts until its trial has ended and its
# input is closed. That trial is still judged, and is the last.
signal_after_trial() {
  rm -f starts ended
  "$PROGRAM" --from 2 --duration 1s --max-delay 20s --grace 3s \
    sh -c "echo worker >> starts; $2; touch ended; exec sleep 60" > out 2> err &
  search=$!
  wait_for test -e ended
  kill -TERM "$search"
  code=0
  wait "$search" || code=$?
  [ "$code" = 143 ] || fail "expected exit code 143 after SIGTERM, but got $code"
  tr -s ' ' < out | grep -qx -- " 2 $1" || fail "no row matches '$1'"
  [ "$(cat starts)" = worker ] || fail "another worker was started"
}

signal_after_trial 'pass 2 0 0 .* stopped: SIGTERM' cat
grep -q '^Recommended: 2 requests a second. The search was cut short' out || fail "no summary"
signal_after_trial 'FAIL 0 .* stopped: SIGTERM (.*hung up early)' 'exec > /dev/null; cat'
grep -qx 'Failed: 2' out || fail "the failure wasn't summed up"
