// What --headroom adds to a search and its summary.
import exec { Exec, Script }
import server/scenarios
import /src/main { with_workers }
import ./runs { breakrate, starts_of }

with scenarios

test "--headroom comes off the fastest pass, and gets the remark about --max" {
  with_workers(() => {
    run = breakrate("--from 80 --max 100 --duration 1s --headroom 20 instant")
    expect run.verdicts() == ["80 pass 80", "100 pass 100"] and run.exit_code == 0
    expect run.summary() == [
      "Passed: 80  100",
      "Failed: none",
      "Headroom: 20% below 100 a second. That's --max, so the limit may be higher.",
      "Recommended: 80 requests a second",
    ]
  })
}

test "the headroom's line has no remark if a faster rate failed" {
  with_workers(() => {
    run = breakrate("--from 200 --precision 100 --duration 1s --headroom 50 drops 401")
    expect run.summary() == [
      "Passed: 200  400",
      "Failed: 800",
      "Headroom: 50% below 400 a second",
      "Recommended: 200 requests a second",
    ]
  })
}

test "the rate that leaves the headroom is rounded down" {
  with_workers(() => {
    expect breakrate("--from 7 --max 9 --duration 1s --headroom 15 instant").advice()
      == "Recommended: 7 requests a second"
  })
}

test "a summary can have both a warm-up and a headroom" {
  with_workers(() => {
    run = breakrate("--from 1000 --max 2000 --duration 1s --warmup 500ms --headroom 50 instant")
    expect run.summary() == [
      "Warm-up: 500ms at each trial's rate",
      "Passed: 1,000  2,000",
      "Failed: none",
      "Headroom: 50% below 2,000 a second. That's --max, so the limit may be higher.",
      "Recommended: 1,000 requests a second",
    ]
  })
}

test "nothing is recommended if the headroom leaves less than 1 a second" {
  with_workers(() => {
    run = breakrate("--max 1 --duration 1s --headroom 20 instant")
    expect run.exit_code == 1
    expect run.summary() == [
      "Passed: 1",
      "Failed: none",
      "Headroom: 20% below 1 a second. That's --max, so the limit may be higher.",
      "No rate leaves that much headroom, so none is recommended.",
    ]
  })
}

test "the headroom isn't mentioned if nothing passes" {
  with_workers(() => {
    Exec.register("leaves", Script { steps: [] })
    run = breakrate("--max 2 --duration 1s --headroom 20 leaves")
    expect run.exit_code == 1
    expect run.summary()
      == ["Passed: none", "Failed: 1  2", "No rate passed, so none is recommended."]
  })
}

test "a headroom of 0 is the same as none" {
  with_workers(() => {
    run = breakrate("--max 100 --duration 1s --headroom 0 instant")
    expect run == breakrate("--max 100 --duration 1s instant")
    expect run.summary() == [
      "Passed: 100",
      "Failed: none",
      "Recommended: 100 requests a second. That's --max, so the limit may be higher.",
    ]
  })
}

// The headroom's own trial

test "a rate that leaves the headroom is warmed up and tried, even below --from" {
  with_workers(() => {
    run = breakrate("--max 100 --duration 1s --warmup 500ms --headroom 80 instant")
    expect run.exit_code == 0 and starts_of("instant") == 2
    expect run.table() == [
      "100 warmup 50 0 0 0s 0s 0s",
      "100 pass 100 0 0 0s 0s 0s +0 exit 0",
      "20 warmup 10 0 0 0s 0s 0s",
      "20 pass 20 0 0 0s 0s 0s +0 exit 0",
    ]

    expect run.summary() == [
      "Warm-up: 500ms at each trial's rate",
      "Passed: 20  100",
      "Failed: none",
      "Headroom: 80% below 100 a second. That's --max, so the limit may be higher.",
      "Recommended: 20 requests a second",
    ]
  })
}

// At 85 a second, this worker keeps its last five replies back.
test "if the headroom's trial fails, a slower pass is recommended" {
  with_workers(() => {
    options = "--from 50 --max 100 --duration 1s --max-delay 1s --headroom 15"
    run = breakrate("{options} answers-in-batches 10")
    expect run.exit_code == 0
    expect run.summary() == [
      "Passed: 50  100",
      "Failed: 85",
      "Headroom: 15% below 100 a second. That's --max, so the limit may be higher.",
      "Recommended: 50 requests a second",
    ]
  })
}

// At 50 a second, a reply waits up to 180ms for the rest of its ten.
test "if the headroom's trial fails and there's no slower pass, nothing is recommended" {
  with_workers(() => {
    run = breakrate("--max 100 --duration 1s --headroom 50 answers-in-batches 10")
    expect run.exit_code == 1
    expect run.summary() == [
      "Passed: 100",
      "Failed: 50",
      "Headroom: 50% below 100 a second. That's --max, so the limit may be higher.",
      "No rate with that much headroom passed, so none is recommended.",
    ]
  })
}
