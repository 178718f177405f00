// Warm-ups that finish, and those that don't.
import exec { Exec, Script }
import server/scenarios
import /src/main { with_workers }
import ./runs { Run, breakrate, inputs_of }

with scenarios

const ten_then_two = "--from 1 --max 1 --duration 2s --warmup 1s --warmup-rate 10 --settle 500ms"

// A warm-up that finishes

test "one worker gets the warm-up and then the trial, and the numbers go on" {
  with_workers(() => {
    report = """
          rate/s result   answered unanswered     unsent     p50     p99     max    backlog  worker
             100 warmup         50          0          0      0s      0s      0s
             100   pass        100          0          0      0s      0s      0s         +0  exit 0

      Warm-up: 500ms at each trial's rate
      Passed: 100
      Failed: none
      Recommended: 100 requests a second. That's --max, so the limit may be higher.
      """
    expect breakrate("--from 100 --max 100 --duration 1s --warmup 500ms --message hi instant")
      == Run { exit_code: 0, stdout: "{report}\n" }
    expect inputs_of("instant") == [List.filled_by(150, index => "{index + 1} hi\n").join("")]
  })
}

// Request 51 goes 1s after the first, and request 450 another 3.99s later.
test "a worker that's only slow while it's cold passes after a warm-up" {
  with_workers(() => {
    start = Clock.monotonic()
    run = breakrate("--from 100 --max 100 --duration 4s --warmup 500ms starts-cold")
    expect Clock.monotonic() - start == 500ms + 1s + 3990ms
    expect run.table()
      == ["100 warmup 50 0 0 610ms 810ms 810ms", "100 pass 400 0 0 0s 0s 0s +0 exit 0"]
  })
}

test "--warmup-rate holds for every trial, and is no part of the search" {
  with_workers(() => {
    run = breakrate("--from 100 --max 200 --duration 1s --warmup 1s --warmup-rate 1000 instant")
    expect run.table() == [
      "1,000 warmup 1,000 0 0 0s 0s 0s",
      "100 pass 100 0 0 0s 0s 0s +0 exit 0",
      "1,000 warmup 1,000 0 0 0s 0s 0s",
      "200 pass 200 0 0 0s 0s 0s +0 exit 0",
    ]

    expect run.summary() == [
      "Warm-up: 1s at 1,000 a second",
      "Passed: 100  200",
      "Failed: none",
      "Recommended: 200 requests a second. That's --max, so the limit may be higher.",
    ]
  })
}

test "a second reply to a warm-up request is a stray, even during the trial" {
  with_workers(() => {
    expect breakrate("{ten_then_two} repeats-first-at 11").table()[1]
      == "1 pass 2 0 0 0s 0s 0s +0 exit 0 (1 stray line)"
  })
}

test "a worker that leaves after its whole warm-up fails in the usual way" {
  with_workers(() => {
    Exec.register("leaves", Script { steps: [:read_until("1\n"), :stdout("ready\n1\n")], code: 7 })
    expect breakrate("--max 1 --duration 1s --warmup 1s leaves").verdicts()
      == ["1 FAIL 0 (replies missing, slow, hung up early, 1 stray line)"]
  })
}

// An unfinished warm-up

test "a dropped warm-up request fails the rate when --settle runs out" {
  with_workers(() => {
    start = Clock.monotonic()
    run = breakrate("{ten_then_two} drops 3")
    expect Clock.monotonic() - start == 2s and run.exit_code == 1
    expect inputs_of("drops")[0].count("\n") == 10
    expect run.table()
      == ["10 warmup 9 1 0 0s never never", "1 FAIL 0 0 2 - - - - exit 0 (warm-up unfinished)"]
    expect run.summary() == [
      "Warm-up: 1s at 10 a second",
      "Passed: none",
      "Failed: 1",
      "No rate passed, so none is recommended.",
    ]
  })
}

test "a worker has 10s to settle by default, whatever --max-delay and --drain are" {
  with_workers(() => {
    start = Clock.monotonic()
    _ = breakrate("--max 1 --warmup 3s --max-delay 1h --drain 1h drops 3")
    expect Clock.monotonic() - start == 500ms + 3s + 10s
  })
}

test "a crash in the warm-up fails the rate at once" {
  with_workers(() => {
    start = Clock.monotonic()
    run = breakrate("{ten_then_two} crashes-at 5")
    expect Clock.monotonic() - start == 900ms + 1ms  // It waits that long for a signal.
    expect run.table() == [
      "10 warmup 4 1 5 never never never",
      "1 FAIL 0 0 2 - - - - exit 42 (warm-up unfinished, hung up early)",
    ]
  })
}
