// What a signal stops, and which trials are still judged.
import exec { Exec, Script }
import tasks
import unix { SignalKind }
import server/scenarios { start_command }
import /src/main { with_workers }
import ./runs { disturbed, interrupted, so_far, starts_of }

with scenarios

const none_passed = "No rate passed before the search was cut short, so none is recommended."

// A trial that's still running

// The second trial's timetable starts 1.9s in, so its third request is the last to be sent.
test "a signal ends the search, and the unfinished trial isn't judged" {
  signal = each(SignalKind.int, SignalKind.term, SignalKind.hup)
  with_workers(() => {
    run = interrupted("--from 10 --duration 1s instant", at: 2020ms, limit: 1s, signal)
    expect run.stdout.ends_with("""
              20      -          3          0         17       -       -       -          -  exit 0  (interrupted)

      Passed: 10
      Failed: none
      Recommended: 10 requests a second. The search was cut short, so the limit may be higher.

      """)
  })
}

test "a signal in the warm-up shows both rows" {
  with_workers(() => {
    run = interrupted("--from 100 --max 100 --warmup 10s instant", at: 1995ms, limit: 1s)
    expect run.table()
      == ["100 warmup 150 0 850 - - -", "100 - 0 0 500 - - - - exit 0 (interrupted)"]
    expect run.summary()
      == ["Warm-up: 10s at each trial's rate", "Passed: none", "Failed: none", none_passed]
  })
}

// Stopping the worker

// The trial's deadline is at 2.6s.
test "whenever a signal comes, the worker's ending is reported" {
  (at, remarks, failed) = each(
    (100ms, "interrupted", "none"),
    (1s, "interrupted", "none"),
    (2s, "interrupted", "none"),
    (5s, "replies missing, slow", "2"),
  )

  with_workers(() => {
    run = interrupted("--from 2 --duration 1s --grace 10s deaf", at, limit: 11s)
    expect run.rows().map(row => row.ending()) == ["stopped: SIGTERM  ({remarks})"]
    expect run.summary() == ["Passed: none", "Failed: {failed}", none_passed]
  })
}

test "a signal leaves time for both graces of a worker that ignores SIGTERM" {
  with_workers(() => {
    Exec.register("stubborn", Script { steps: [:sleep(24h)], ignores_signals: true })
    run = interrupted("--from 2 --grace 10s stubborn", at: 1s, limit: 21s)
    expect run.rows()[0].ending() == "stopped: SIGKILL  (interrupted)"
  })
}

// A trial that has ended

test "a trial that passed before a signal is still recommended" {
  signal = each(SignalKind.int, SignalKind.term, SignalKind.hup)
  (max, caveat) = each(("", "The search was cut short"), ("--max 100", "That's --max"))
  with_workers(() => {
    command = "--duration 1s --grace 3s {max} lingers instant"
    run = interrupted(command, at: 2500ms, limit: 1m, signal)
    expect run.table() == ["100 pass 100 0 0 0s 0s 0s +0 stopped: SIGTERM"]
    expect run.summary() == [
      "Passed: 100",
      "Failed: none",
      "Recommended: 100 requests a second. {caveat}, so the limit may be higher.",
    ]

    expect starts_of("lingers") == 1
  })
}

test "a trial that failed before a signal is still summed up" {
  command = "--duration 1s --grace 3s deaf"
  with_workers(() => {
    ended = interrupted(command, at: 3500ms, limit: 1m, signal: :term)
    expect ended.summary() == ["Passed: none", "Failed: 100", none_passed]
    expect ended.table() == [
      "100 FAIL 0 100 0 never never never +19 stopped: SIGTERM "
        + "(replies missing, slow, backlog growing)",
    ]

    running = interrupted(command, at: 1005ms, limit: 1m, signal: :term)
    expect running.summary() == ["Passed: none", "Failed: none", none_passed]
    expect running.table() == ["100 - 0 51 49 - - - - stopped: SIGTERM (interrupted)"]
  })
}

test "a signal while the last worker is being stopped skips the headroom's trial" {
  with_workers(() => {
    command = "--max 2 --duration 1s --headroom 50 --grace 3s lingers instant"
    run = interrupted(command, at: 2500ms, limit: 1m)
    expect run.table() == ["2 pass 2 0 0 0s 0s 0s +0 stopped: SIGTERM"]
      and starts_of("lingers") == 1
    expect run.summary() == [
      "Passed: 2",
      "Failed: none",
      "Headroom: 50% below 2 a second. That's --max, so the limit may be higher.",
      "No rate with that much headroom passed before the search was cut short, "
        + "so none is recommended.",
    ]
  })
}

type SignalMs = Int where 1 <= it <= 12_000

// These workers outstay their grace, so with no signal each row comes 1s after its trial has ended.
// A trial that ends in the same millisecond as the signal may go either way.
test "a signal leaves the rows of just the trials that had ended, and starts no worker" (
  drops_one: Bool,
  has_warmup: Bool,
  at: SignalMs,
) {
  worker = if drops_one { "drops 7" } else { "instant" }
  warmup = if has_warmup { "--warmup 1s --settle 500ms" } else { "" }
  command = "--from 2 --max 16 --duration 1s --drain 200ms {warmup} lingers {worker}"
  with_workers(() => {
    undisturbed = start_command(command)
    _ = tasks.sleep(at * 1ms + 999ms)
    ended_before = so_far(undisturbed).judged_rows()
    _ = tasks.sleep(2ms)
    ended_by_then = so_far(undisturbed).judged_rows()
    _ = undisturbed.wait_for_exit(1m)

    var started = 0
    run = disturbed(command, at * 1ms, process => {
      process.signal(:int)
      _ = tasks.sleep(1ms)
      started = starts_of("lingers")
    })

    expect [ended_before, ended_by_then].has(run.judged_rows())
    expect starts_of("lingers") == started
  })
}

// Breakrate is suspended from 1.485s to 1.59s. The signal comes meanwhile, and so does the last
// reply, or else the deadline.
test "a trial is judged even if we only see that it has ended after the signal" {
  (options, expected) = each(
    ("takes 10ms", "50 pass 50"),
    (
      "--max-delay 50ms --drain 0s drops 7",
      "50 FAIL 49 (replies missing, slow, breakrate itself fell 40ms behind)",
    ),
  )

  with_workers(() => {
    run = disturbed("--from 50 --duration 1s --max-delay 1s {options}", at: 1485ms, process => {
      process.signal(:stop)
      _ = tasks.sleep(105ms)
      process.signal(:term)
      process.signal(:cont)
    })

    expect run.exit_code == 143 and run.verdicts() == [expected]
  })
}

// Breakrate is suspended from 1.5s to 2.5s. The deadline is at 1.6s, and the worker dies at 2.41s.
test "a deadline outranks a signal and a closed output, and the row still has the hang-up" {
  options = "--from 11 --duration 1s --percentile 90 --drain 0s"
  with_workers(() => {
    run = disturbed("{options} pauses-at 11 1s crashes-at 11", at: 1500ms, process => {
      process.signal(:stop)
      _ = tasks.sleep(1s)
      process.signal(:term)
      process.signal(:cont)
    })

    expect run.exit_code == 143
    expect run.verdicts()
      == ["11 FAIL 10 (replies missing, hung up early, breakrate itself fell 900ms behind)"]
  })
}

// The worker dies 1.1s in.
test "a worker that dies with the signal is interrupted, and one that died before it has failed" {
  (at, expected) = each((1100ms, "-"), (1102ms, "FAIL"))
  with_workers(() => {
    run = disturbed("--from 10 crashes-at 7", at, process => {
      _ = tasks.sleep(0s)
      process.signal(:term)
    })

    expect run.exit_code == 143 and run.table()[0].starts_with("10 {expected} 6 1 43 ")
  })
}
