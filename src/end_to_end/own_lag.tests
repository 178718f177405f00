// What's reported when it's breakrate that falls behind.
import tasks
import server/scenarios { main_host }
import /src/main { with_workers }
import ./runs { Run, disturbed }

with scenarios

// The whole machine freezes for 500ms.
fn frozen(command: Str, at: Duration) -> Run {
  disturbed(command, at, _ => main_host().pause(500ms))
}

// The seventh request is due at 1.1s.
test "a failure that may be our own says so" {
  with_workers(() => {
    run = frozen("--from 10 --max 10 --duration 2s instant", at: 1050ms)
    expect run.exit_code == 0 and run.stdout.count("breakrate itself") == 1
    expect run.rows()[0].ending()
      == "exit 0  (slow, late only at first, breakrate itself fell 450ms behind)"
  })
}

test "our own lag is shown only if it's over half of --max-delay" {
  max_delay = each(899ms, 900ms)
  with_workers(() => {
    row = frozen("--from 10 --max 10 --max-delay {max_delay} instant", at: 1050ms).rows()[0]
    expect row.ending().contains("breakrate itself fell 450ms behind") == (max_delay == 899ms)
  })
}

// The pipe is full for most of the worker's pause, which is over long before the freeze.
test "a pipe that was full earlier doesn't excuse our own lag" {
  with_workers(() => {
    command = "--from 100 --max 100 --precision 100 --message {"x".repeat(4000)} pauses-at 11 1s"
    row = frozen(command, at: 3005ms).rows()[0]
    expect row.ending().contains("breakrate itself fell 495ms behind")
  })
}

// The seventh warm-up request is due at 1.1s.
test "our own lag in a warm-up is shown only if that's unfinished" {
  (worker, ending) = each(
    ("instant", "exit 0"),
    ("drops 3", "exit 0  (warm-up unfinished, breakrate itself fell 450ms behind)"),
  )

  with_workers(() => {
    run = frozen("--max 1 --warmup 2s --warmup-rate 10 {worker}", at: 1050ms)
    expect run.rows()[1].ending() == ending
  })
}

// The timetable starts 500ms in, so its deadline is at 1.6s. The last reply comes at 2.41s, while
// only breakrate is suspended.
test "a reply after the deadline is missing, even if we wake too late to stop" {
  with_workers(() => {
    command = "--from 11 --max 11 --duration 1s --percentile 90 --drain 0s pauses-at 11 1s"
    run = disturbed(command, at: 1500ms, process => {
      process.signal(:stop)
      _ = tasks.sleep(1s)
      process.signal(:cont)
    })

    expect run.exit_code == 0
    expect run.table()[0]
      == "11 FAIL 10 1 0 0.455ms 0.819ms never +0 exit 0 "
        + "(replies missing, breakrate itself fell 900ms behind)"
  })
}
