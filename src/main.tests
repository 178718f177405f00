// These tests run the real main on a simulated machine, against the workers in fake_workers.tests.
import exec { Exec, Script }
import sim
import tasks
import server/scenarios { CommandResult, main_host, run_command, start_command }
import ./fake_workers

// Runs `scene` on a simulated machine that has breakrate and the fake workers.
fn with_machine(scene: fn()) {
  scenarios.run(main, autostart: false, other_programs: name => fake_workers.play(name), () => {
    scene()
  })
}

// The same, but no task resumes late, so every time is exact.
pub fn with_workers(scene: fn()) {
  with_machine(() => {
    sim.set_max_delay(0ms)
    scene()
  })
}

// The simulated clock ticks in milliseconds, so at 80 a second every other request goes 0.5ms late.
test "it narrows in on a worker that can do 100 a second" with scenarios {
  with_workers(() => {
    report = """
          rate/s result   answered unanswered     unsent     p50     p99     max    backlog  worker
              40   pass         40          0          0    10ms    10ms    10ms         +0  exit 0
              80   pass         80          0          0    10ms  10.5ms  10.5ms         +0  exit 0
             160   FAIL        160          0          0   307ms   603ms   607ms        +23  exit 0  (slow, backlog growing)
             120   FAIL        120          0          0   109ms   207ms   209ms         +8  exit 0  (slow, backlog growing)
             100   pass        100          0          0    10ms    10ms    10ms         +0  exit 0
             110   FAIL        110          0          0  59.1ms   109ms   110ms         +4  exit 0  (slow, backlog growing)
             105   FAIL        105          0          0  34.8ms  59.1ms  59.6ms         +2  exit 0  (backlog growing)

      Passed: 40  80  100
      Failed: 105  110  120  160
      Recommended: 100 requests a second
      """
    expect run_command("--from 40 --duration 1s takes 10ms")
      == CommandResult { stdout: "{report}\n" }
    expect Exec.calls.count(words => words == ["takes", "10ms"]) == 7
  })
}

test "--precision decides when the search is close enough" with scenarios {
  with_workers(() => {
    expect run_command("--from 40 --duration 1s --precision 20 takes 10ms").stdout
      .ends_with("Passed: 40  80  100\nFailed: 120  160\nRecommended: 100 requests a second\n")
  })
}

test "it says so when the limit is above --max" with scenarios {
  with_workers(() => {
    result = run_command("--from 10 --max 30 --duration 1s --percentile 99.9 stutters --max 5")
    expect result.exit_code == 0 and result.stdout.contains(" p99.9 ")
    expect result.stdout.ends_with("""
      exit 0  (60 stray lines)

      Passed: 10  20  30
      Failed: none
      Recommended: 30 requests a second. That's --max, so the limit may be higher.

      """)
    expect Exec.calls.last() == ["stutters", "--max", "5"]
  })
}

// Each row's rate, result and number answered, and then its remarks.
fn verdicts(result: CommandResult) -> List<Text> {
  var found = List<Text>()
  for line in result.stdout.lines() {
    [rate, verdict, answered, ..] = line.words().list() else continue
    if verdict is not "pass" | "FAIL" { continue }
    (_, remarks) = line.cut('(')
    found.push("{rate} {verdict} {answered}" + if remarks is some(text) { " ({text}" } else { "" })
  }

  found
}

test "nothing is recommended if nothing passes" with scenarios {
  with_workers(() => {
    result = run_command("--from 3 deaf")
    expect result.exit_code == 1
    expect result.stdout.contains("stopped: SIGTERM  (replies missing, slow, backlog growing)")
    expect result.stdout.ends_with(
      "Passed: none\nFailed: 1  3\nNo rate passed, so none is recommended.\n"
    )
  })
}

type Cut = signal | missing_worker
type CutMs = Int where 1 <= it <= 6000
type Pace = Int where 1 <= it <= 1000

// Whether every rate passes, some do or none does depends on the worker's pace.
test "wherever a search is cut short, its last line says where it stands" (
  cut: Cut,
  at: CutMs,
  work: Pace,
) with scenarios {
  with_workers(() => {
    command = "--from 4 --max 8 --duration 1s --startup 0s --max-delay 300ms parses 0s {work}ms"
    whole = verdicts(run_command(command))
    process = start_command(command)
    _ = tasks.sleep(at * 1ms)
    match cut {
      :signal => process.signal(:int)
      :missing_worker => Exec.only_scripts = true
    }

    exit_code = process.wait_for_exit(1m)
    judged = verdicts(CommandResult { stdout: process.stdout() })
    is_short = judged.size < whole.size
    advice = process.stdout().lines().last() else ""
    expect advice.contains("cut short") == is_short
    expect advice.starts_with(
      if judged.any(row => row.contains("pass")) { "Recommended: " } else { "No rate passed" }
    )

    if cut is :missing_worker { expect (exit_code == 2) == is_short }
  })
}

// The report's lines after its heading, with one space between words.
fn report_of(stdout: Str) -> List<Text> {
  stdout.lines()[1..].map(line => line.words().list().join(" "))
}

fn summary_of(stdout: Str) -> List<Str> {
  (_, summary) = stdout.cut_text("\n\n")
  (summary else panic("there's no summary")).lines()
}

// The summary's last two lines, after a signal. Each trial takes about 1.5s.
fn interrupted_advice(options: Str, at: Duration) -> Text {
  process = start_command("--duration 1s {options}")
  _ = tasks.sleep(at)
  process.signal(:int)
  expect process.wait_for_exit(1s) == 130
  summary_of(process.stdout()).last_items(2).join("\n")
}

const none_yet =
  "No rate with that much headroom passed before the search was cut short, so none is recommended."

test "a search that's cut short recommends only a pass that leaves the headroom" with scenarios {
  caveat = "The search was cut short, so the limit may be higher."
  with_workers(() => {
    expect interrupted_advice("--headroom 20 instant", at: 4s)
      == "Headroom: 20% below 200 a second. {caveat}\nRecommended: 100 requests a second"
    expect interrupted_advice("--headroom 20 instant", at: 2s)
      == "Headroom: 20% below 100 a second. {caveat}\n{none_yet}"
    expect interrupted_advice("--headroom 20 --from 1 instant", at: 1s)
      == "Headroom: 20% below 1 a second. {caveat}\n"
        + "No rate leaves that much headroom, so none is recommended."
    expect interrupted_advice("--headroom 20 instant", at: 1s)
      == "Failed: none\nNo rate passed before the search was cut short, so none is recommended."
  })
}

// 400 passes and 800 fails, which takes 4.1s. The trial of 320 is next.
test "a signal in the headroom's trial leaves no doubt about the limit" with scenarios {
  with_workers(() => {
    expect interrupted_advice("--from 400 --precision 100 --headroom 20 drops 401", at: 5s)
      == "Headroom: 20% below 400 a second\n{none_yet}"
  })
}

// The rates of the rows with this result.
fn rates_in(stdout: Str, result: Str) -> List<Int> {
  rows = verdicts(CommandResult { stdout }).filter(row => row.contains(result))
  rows.map(row => row.cut(' ').0.to_int() else panic("it isn't a rate"))
}

// The worker passes only multiples of 10, so the headroom's trial can go either way.
test "however a search ends, it recommends its fastest pass that leaves the headroom" (
  headroom: Headroom,
  cut: Cut?,
  at: CutMs,
) with scenarios {
  with_workers(() => {
    options = "--from 20 --max 80 --duration 1s --startup 0s --max-delay 1s --drain 0s"
    process = start_command("{options} --headroom {headroom} answers-in-batches 10")
    _ = tasks.sleep(at * 1ms)
    if cut == :signal { process.signal(:int) }
    if cut == :missing_worker { Exec.only_scripts = true }
    exit_code = process.wait_for_exit(1m)

    stdout = process.stdout()
    passes = rates_in(stdout, "pass")
    fastest = passes.max() else 0
    best = passes.filter(rate => (fastest - rate) * 100 >= fastest * headroom).max()
    advice = summary_of(stdout).last() else ""
    expect advice.starts_with(if best is some(rate) { "Recommended: {rate} " } else { "No rate " })
    expect rates_in(stdout, "FAIL").all(rate => rate > (best else 0))
    expect stdout.contains("Headroom: {headroom}% below {fastest} a second")
      == (headroom > 0 and fastest > 0)
    if cut is none {
      expect exit_code == if best is none { 1 } else { 0 }
    }
  })
}

test "whatever fails, every row adds up, and only a rate that passed is recommended"
    with scenarios {
  extra = each("", "--warmup 1s --warmup-rate 2", "--headroom 10")
  with_machine(() => {
    result = simulate(
      () => run_command("--from 4 --max 8 --precision 50 --duration 1s {extra} crashes-at 7")
    )
    var passed = List<Text>()
    for line in result.stdout.lines() {
      match line.words().list() {
        [rate, verdict, answered, unanswered, unsent, ..] if rate.to_int() is some(total) => {
          expect [answered, unanswered, unsent].filter_map(count => count.to_int()).sum() == total
          if verdict == "pass" {
            expect answered == rate
            passed.push(rate)
          }
        }
        ["Recommended:", rate, ..] => expect passed.has(rate)
        else => {}
      }
    }

    // The simulation may send SIGTERM, or kill the program, at any point.
    if result.exit_code is 137 | 143 { return }
    expect not result.stdout.contains("(interrupted)")
    expect result.exit_code
      == if result.stderr.contains("can't start") {
        2
      } else if result.stdout.contains("Recommended:") {
        0
      } else if result.stdout.contains("so none is recommended.") {
        1
      } else {
        3
      }
  })
}
