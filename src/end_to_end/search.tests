// The rates that a search tries, and how it sums them up, even if it's cut short.
import exec { Exec }
import server/scenarios { HostProcess }
import /src/main { with_workers }
import /src/search { Headroom }
import ./runs { Run, breakrate, disturbed, interrupted, remove_workers, starts_of }

with scenarios

// A search that runs to its end

// The simulated clock ticks in milliseconds, so at 80 a second every other request goes 0.5ms late.
test "the search narrows in on a worker that can do 100 a second" {
  with_workers(() => {
    report = """
          rate/s result   answered unanswered     unsent     p50     p99     max    backlog  worker
              40   pass         40          0          0    10ms    10ms    10ms         +0  exit 0
              80   pass         80          0          0    10ms  10.5ms  10.5ms         +0  exit 0
             160   FAIL        160          0          0   307ms   603ms   607ms        +23  exit 0  (slow, backlog growing)
             120   FAIL        120          0          0   109ms   207ms   209ms         +8  exit 0  (slow, backlog growing)
             100   pass        100          0          0    10ms    10ms    10ms         +0  exit 0
             110   FAIL        110          0          0  59.1ms   109ms   110ms         +4  exit 0  (slow, backlog growing)
             105   FAIL        105          0          0  34.8ms  59.1ms  59.6ms         +2  exit 0  (backlog growing)

      Passed: 40  80  100
      Failed: 105  110  120  160
      Recommended: 100 requests a second
      """
    expect breakrate("--from 40 --duration 1s takes 10ms")
      == Run { exit_code: 0, stdout: "{report}\n" }
    expect starts_of("takes") == 7
  })
}

test "--precision decides when the search is close enough" {
  with_workers(() => {
    expect breakrate("--from 40 --duration 1s --precision 20 takes 10ms").summary()
      == ["Passed: 40  80  100", "Failed: 120  160", "Recommended: 100 requests a second"]
  })
}

test "the summary says when the limit may be above --max" {
  with_workers(() => {
    run = breakrate("--from 10 --max 30 --duration 1s --percentile 99.9 stutters --max 5")
    expect run.exit_code == 0 and run.stdout.contains(" p99.9 ")
    expect run.rows()[2].ending() == "exit 0  (60 stray lines)"
    expect run.summary() == [
      "Passed: 10  20  30",
      "Failed: none",
      "Recommended: 30 requests a second. That's --max, so the limit may be higher.",
    ]

    expect Exec.calls.last() == ["stutters", "--max", "5"]
  })
}

test "nothing is recommended if nothing passes" {
  with_workers(() => {
    run = breakrate("--from 3 deaf")
    expect run.exit_code == 1
    expect run.rows()[0].ending() == "stopped: SIGTERM  (replies missing, slow, backlog growing)"
    expect run.summary()
      == ["Passed: none", "Failed: 1  3", "No rate passed, so none is recommended."]
  })
}

// A search that's cut short

const none_yet =
  "No rate with that much headroom passed before the search was cut short, so none is recommended."

// Each trial takes about 1.5s.
test "a search that's cut short recommends only a pass that leaves the headroom" {
  caveat = "The search was cut short, so the limit may be higher."
  (from, at, last_lines) = each(
    ("", 4s, "Headroom: 20% below 200 a second. {caveat}\nRecommended: 100 requests a second"),
    ("", 2s, "Headroom: 20% below 100 a second. {caveat}\n{none_yet}"),
    (
      "--from 1",
      1s,
      "Headroom: 20% below 1 a second. {caveat}\n"
        + "No rate leaves that much headroom, so none is recommended.",
    ),
    (
      "",
      1s,
      "Failed: none\nNo rate passed before the search was cut short, so none is recommended.",
    ),
  )

  with_workers(() => {
    run = interrupted("--duration 1s --headroom 20 {from} instant", at, limit: 1s)
    expect run.summary().last_items(2).join("\n") == last_lines
  })
}

// 400 passes and 800 fails, which takes 4.1s. The trial of 320 is next.
test "a signal in the headroom's trial leaves no doubt about the limit" {
  with_workers(() => {
    command = "--from 400 --precision 100 --duration 1s --headroom 20 drops 401"
    expect interrupted(command, at: 5s, limit: 1s).summary()
      == ["Passed: 400", "Failed: 800", "Headroom: 20% below 400 a second", none_yet]
  })
}

type Cut = signal | missing_worker
type CutMs = Int where 1 <= it <= 6000
type Pace = Int where 1 <= it <= 1000

fn Cut.apply(self, process: HostProcess) {
  match self {
    :signal => process.signal(:int)
    :missing_worker => remove_workers()
  }
}

fn rates_with(result: Str, run: Run) -> List<Int> {
  run.rows().filter(row => row.result() == result).map(row => row.rate())
}

// Whether every rate passes, some do or none does depends on the worker's pace.
test "wherever a search is cut short, its last line says where it stands" (
  cut: Cut,
  at: CutMs,
  work: Pace,
) {
  command = "--from 4 --max 8 --duration 1s --startup 0s --max-delay 300ms parses 0s {work}ms"
  with_workers(() => {
    whole = breakrate(command)
    run = disturbed(command, at * 1ms, process => cut.apply(process))
    is_short = run.judged_rows().size < whole.judged_rows().size
    expect run.advice().contains("cut short") == is_short
    expect run.advice().starts_with(
      if rates_with("pass", run).is_empty() { "No rate passed" } else { "Recommended: " }
    )

    if cut is :missing_worker { expect (run.exit_code == 2) == is_short }
  })
}

// The worker passes only multiples of 10, so the headroom's trial can go either way.
test "however a search ends, it recommends its fastest pass that leaves the headroom" (
  headroom: Headroom,
  cut: Cut?,
  at: CutMs,
) {
  options = "--from 20 --max 80 --duration 1s --startup 0s --max-delay 1s --drain 0s"
  with_workers(() => {
    run = disturbed("{options} --headroom {headroom} answers-in-batches 10", at * 1ms, process => {
      if cut is some(how) { how.apply(process) }
    })

    passes = rates_with("pass", run)
    fastest = passes.max() else 0
    best = passes.filter(rate => (fastest - rate) * 100 >= fastest * headroom).max()
    expect run.recommended() == best
    if best is none { expect run.advice().starts_with("No rate ") }
    expect rates_with("FAIL", run).all(rate => rate > (best else 0))
    expect run.stdout.contains("Headroom: {headroom}% below {fastest} a second")
      == (headroom > 0 and fastest > 0)
    if cut is none {
      expect run.exit_code == if best is none { 1 } else { 0 }
    }
  })
}
