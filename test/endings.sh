#!/bin/sh
# Runs the built program, $PROGRAM, against real workers that end in every way.
set -eu

fail() { echo "$1"; cat out err; exit 1; }

# one_trial EXIT_CODE ROW [OPTION...] WORKER...: runs a trial of one request, whose row has to match
# the pattern ROW. The time limits are long enough for a busy machine.
one_trial() {
  expected_code=$1 row=$2
  shift 2
  code=0
  "$PROGRAM" --from 1 --max 1 --duration 1s --startup 0s --max-delay 20s --grace 20s "$@" \
    > out 2> err || code=$?
  [ "$code" = "$expected_code" ] || fail "$*: expected exit code $expected_code, but got $code"
  tr -s ' ' < out | grep -qx -- " 1 $row" || fail "$*: no row matches '$row'"
}

one_trial 0 'pass 1 0 0 .* exit 0' cat
one_trial 1 'FAIL 0 1 0 .* SIGUSR1 (replies missing, slow, hung up early)' \
  sh -c 'read -r line; kill -USR1 $$'

one_trial 0 'pass 1 0 0 .* stopped: SIGTERM' --grace 1s sh -c 'cat; exec sleep 60'
one_trial 0 'pass 1 0 0 .* stopped: SIGKILL' --grace 200ms sh -c 'trap "" TERM; cat; sleep 60'

# Neither a flood of output nor a line that never ends keeps a trial going.
one_trial 1 'FAIL 0 1 0 .* stopped: SIGTERM (replies missing, slow, .* stray lines.*)' \
  --max-delay 1s --grace 1s yes
one_trial 1 'FAIL 0 1 0 .* stopped: SIGTERM (replies missing, slow.*)' \
  --max-delay 1s --grace 1s cat /dev/zero

# huge_request ROW GRACE SCRIPT: the trial ends after 1.1s, with part of its request in the pipe.
huge_request() {
  one_trial 1 "$1" --max-delay 100ms --drain 0s --grace "$2" \
    --message "$(printf %0120000d 0)" sh -c "$3"
}

# The worker gets the rest, even if it has to be heard first or has closed its output.
huge_request 'FAIL 0 1 0 .* exit 0 (replies missing, slow.*)' 20s 'sleep 3; seq 100000; tee got'
[ "$(wc -c < got)" = 120003 ] || fail "the worker got $(wc -c < got) bytes"
huge_request 'FAIL 0 1 0 .* exit 0 (replies missing, slow, hung up early.*)' 20s \
  'head -c 1 > /dev/null; exec > got; sleep 1; cat'
[ "$(wc -c < got)" = 120002 ] || fail "the worker got $(wc -c < got) more bytes"

# A request is cut off only if the worker is still there for it when the grace runs out.
huge_request 'FAIL 0 0 1 .* stopped: SIGTERM (.*, last request cut off)' 1s 'exec sleep 60'
huge_request 'FAIL 0 0 1 .* exit 7 (replies missing, slow.*)' 20s 'sleep 3; exit 7'
! grep -q 'cut off' out || fail "the worker had exited"
huge_request 'FAIL 0 0 1 .* stopped: SIGTERM (replies missing, slow.*)' 4s \
  'sleep 2; exec sleep 60 <&-'
! grep -q 'cut off' out || fail "the worker had closed its input"

# No worker can hang its warm-up, and it's ended as after any trial.
unfinished='FAIL 0 0 1 - - - -'
one_trial 1 "$unfinished exit 7 (warm-up unfinished, hung up early)" \
  --warmup 1s --settle 1h sh -c 'read -r line; exit 7'
one_trial 1 "$unfinished stopped: SIGTERM (warm-up unfinished, .* stray lines)" \
  --warmup 500ms --settle 500ms --grace 200ms yes
one_trial 1 "$unfinished stopped: SIGTERM (warm-up unfinished, last request cut off)" \
  --warmup 500ms --settle 500ms --grace 200ms --message "$(printf %0120000d 0)" sleep 60
tr -s ' ' < out | grep -qx ' 1 warmup 0 0 1 never never never' || fail "no row for the warm-up"

# One that has answered its whole warm-up has finished it, even if it then leaves.
one_trial 1 'FAIL 0 .* exit 0 (replies missing, slow, hung up early)' --warmup 1s head -n 1
