// Which rates pass and fail, by their delays and their backlog, and what their rows say.
import server/scenarios
import /src/main { with_workers }
import ./runs { breakrate }

with scenarios

fn first_verdict(command: Str) -> Text { breakrate(command).verdicts()[0] }

// Delays

test "--max-delay and --percentile decide how many replies may be how late" {
  with_workers(() => {
    expect first_verdict("--from 50 --max 50 --max-delay 10ms takes 10ms") == "50 pass 250"
    expect first_verdict("--from 50 --max 50 --max-delay 9.999ms takes 10ms")
      == "50 FAIL 250 (slow)"

    // The pause makes 9 of the 50 replies late.
    expect first_verdict("--from 10 --max 10 --percentile 82 pauses-at 11 1s") == "10 pass 50"
    expect first_verdict("--from 10 --max 10 --percentile 82.001 pauses-at 11 1s")
      == "10 FAIL 50 (slow, late only at first)"
  })
}

test "a worker that's only slow while it's cold fails, and is called late only at first" {
  with_workers(() => {
    row = breakrate("--from 100 --max 100 --duration 4s starts-cold").rows()[0]
    expect row.text().starts_with("100 FAIL 400 0 0 ")
    expect row.ending() == "exit 0  (slow, late only at first)"
  })
}

test "a worker isn't late only at first if the second half is late too, or has no requests" {
  with_workers(() => {
    expect first_verdict("--from 100 --max 100 --duration 1.5s starts-cold")
      == "100 FAIL 150 (slow)"
    expect first_verdict("--from 1 --max 1 --duration 1s --max-delay 1ms takes 10ms")
      == "1 FAIL 1 (slow)"
  })
}

test "a worker isn't late only at first if its rate has another fault" {
  with_workers(() => {
    expect first_verdict("--from 10 --max 10 drops 7") == "10 FAIL 49 (replies missing, slow)"
  })
}

// The backlog

test "a worker whose delays are random passes every rate" {
  set_time_limit(120s)
  command = each("--max-delay 1s looks-up 0s 100ms 400ms", "looks-up 0s 20ms 80ms")
  seed = each(0..20)
  with_workers(() => {
    run = breakrate("--max 3200 {command} {seed}")
    expect run.exit_code == 0
    expect run.summary() == [
      "Passed: 100  200  400  800  1,600  3,200",
      "Failed: none",
      "Recommended: 3,200 requests a second. That's --max, so the limit may be higher.",
    ]
  })
}

test "a worker whose every reply takes 2s passes every rate" {
  with_workers(() => {
    expect breakrate("--max 400 --max-delay 3s looks-up 0s 2s 2s 0").verdicts()
      == ["100 pass 500", "200 pass 1,000", "400 pass 2,000"]
  })
}

test "a worker that's 3% too slow fails on its backlog alone" {
  with_workers(() => {
    expect first_verdict("--from 103 --max 103 --max-delay 1s takes 10ms")
      == "103 FAIL 515 (backlog growing)"
  })
}

test "random delays neither hide a queue nor look like one" {
  worker = "looks-up 10ms 100ms 400ms {each(0..20)}"
  with_workers(() => {
    expect first_verdict("--from 110 --max 110 --max-delay 2s {worker}")
      == "110 FAIL 550 (backlog growing)"
    expect first_verdict("--from 90 --max 90 --max-delay 2s {worker}") == "90 pass 450"
  })
}

test "a pause neither hides a queue nor looks like one" {
  worker = "takes 10ms pauses-at {each(100, 200)} 300ms"
  with_workers(() => {
    expect first_verdict("--from 50 --max 50 --max-delay 1s {worker}") == "50 pass 250"
    expect first_verdict("--from 110 --max 110 --max-delay 2s {worker}")
      == "110 FAIL 550 (backlog growing)"
  })
}

// Crashes

test "a crash is shown beside its rate" {
  with_workers(() => {
    run = breakrate("--from 6 --duration 1s crashes-at 7")
    expect run.rows()[1].ending()
      == "exit 42  (replies missing, slow, backlog growing, hung up early)"
    expect run.advice() == "Recommended: 6 requests a second"
  })
}

test "a crash isn't shown as our doing, even with no grace" {
  with_workers(() => {
    expect breakrate("--from 7 --duration 1s --grace 0s crashes-at 7").rows()[0].ending()
      == "exit 42  (replies missing, slow, hung up early)"
  })
}
