import exec { Exec, FakeExec, FakeStreams, Script, ScriptStep, Scripts }
import net { Net }
import sim
import server/scenarios
import ./ledger { Counts }
import ./main { with_workers }
import ./meter { Measurements }

const plain = Plan {
  length: 2s,
  target: Target { percentile: 99, max_delay: 100ms },
  message: none,
  startup: 500ms,
  drain: 1s,
  grace: 1s,
}

// With a number of up to three digits, a pipe holds 16 of these requests.
const bulky = Plan { ..plain, message: "x".repeat(4000).bytes }

fn trial_of(worker: Str, rate: Rate, plan: Plan = plain) -> Trial {
  words = worker.words().map(word => "{word}")
  run(exec.any_program(words[0], words[1..]), plan, rate) catch _ {
    panic("the worker didn't start")
  }
}

fn Trial.found(self) -> Assessment {
  :measured(found) = @finding else panic("its timetable never began")
  found
}

fn Trial.measured(self) -> Measurements { @found().measurements }

test "a worker that keeps up passes, and the trial ends with its last reply" with scenarios {
  with_workers(() => {
    start = Clock.monotonic()
    trial = trial_of("takes 10ms", 50)
    expect Clock.monotonic() - start == 500ms + 1980ms + 10ms
    expect trial.passes() and not trial.hung_up
    expect trial.counts() == Counts { answered: 100, unanswered: 0, unsent: 0 }
    expect trial.measured().median == 10ms and trial.measured().slowest == 10ms
    expect trial.ending == Ending { status: :exited(0), was_stopped: false }
  })
}

// Request 11 is due at 100ms and answered at 1100ms, as are all the others that are due by then.
// Most of those weren't sent until the pause was over.
test "time spent behind a full pipe counts as delay" with scenarios {
  with_workers(() => {
    trial = trial_of("pauses-at 11 1s", 100, each(plain, bulky))
    expect trial.measured().evidence.on_time == 200 - 90
    expect trial.measured().slowest == 1s and trial.measured().tail == 980ms
    expect trial.own_lag is none
    expect trial.found().verdict == Verdict { has_missing: false, is_slow: true, is_growing: false }
  })
}

test "sending resumes when the pipe has room, even if no reply says so" with scenarios {
  with_workers(() => {
    trial = trial_of("pauses-at 1 1s answers-in-batches 100", 50, bulky)
    expect trial.counts() == Counts { answered: 100, unanswered: 0, unsent: 0 }
    expect trial.measured().slowest == 1980ms
  })
}

// Five fall due in each tick of the simulated clock, and a write holds only one.
test "requests that take several writes go without a wait between them" with scenarios {
  with_workers(() => {
    trial = trial_of("instant", 5000, Plan { ..bulky, length: 20ms })
    expect trial.passes() and trial.measured().slowest == 800us
  })
}

test "a worker that's slightly too slow fails on its backlog alone" with scenarios {
  with_workers(() => {
    expect trial_of("takes 10ms", 103).found().verdict
      == Verdict { has_missing: false, is_slow: false, is_growing: true }
  })
}

test "a dropped request is unanswered" with scenarios {
  with_workers(() => {
    trial = trial_of("drops 7", 100)
    expect trial.counts() == Counts { answered: 199, unanswered: 1, unsent: 0 }
    expect trial.found().verdict == Verdict { has_missing: true, is_slow: false, is_growing: false }
  })
}

test "a worker that never reads leaves requests unsent, and is stopped on time" with scenarios {
  with_workers(() => {
    start = Clock.monotonic()
    trial = trial_of("deaf", 100, bulky)
    expect Clock.monotonic() - start == 500ms + 2s + 100ms + 1s + 1s
    expect trial.counts() == Counts { answered: 0, unanswered: 16, unsent: 184 }
    expect trial.own_lag is none

    // A simulated pipe takes part of the 17th request, where a real one would take none of it.
    expect trial.ending == Ending { status: :killed(15), was_stopped: true, was_cut_off: true }
  })
}

test "a crash ends the trial, and the rest are unsent" with scenarios {
  with_workers(() => {
    trial = trial_of("crashes-at 7", 100)
    expect trial.counts() == Counts { answered: 6, unanswered: 1, unsent: 193 }
    expect trial.hung_up and trial.ending == Ending { status: :exited(42), was_stopped: false }
  })
}

test "repeated replies and chatter are counted apart" with scenarios {
  with_workers(() => {
    trial = trial_of("stutters", 10)
    expect trial.counts() == Counts { answered: 20, unanswered: 0, unsent: 0 }
    expect trial.passes() and trial.measured().strays == 40
  })
}

test "a trial takes its startup, timetable, delay, drain and grace in full" with scenarios {
  with_workers(() => {
    start = Clock.monotonic()
    _ = trial_of("deaf", 1, Plan { ..plain, startup: 3ms, drain: 20ms, grace: 40s })
    expect Clock.monotonic() - start == 3ms + 2s + 100ms + 20ms + 40s
  })
}

// Runs a trial of one request. The worker prints its log, takes `load` to get ready, and then takes
// 10ms to answer. It's a Script, since a scene's program never waits for room in its output.
fn trial_after_log(log: Str, load: Duration) -> Trial {
  steps: List<ScriptStep> = [
    :stdout(log),
    :sleep(load),
    :read_until("1\n"),
    :sleep(10ms),
    :stdout("1\n"),
  ]
  sim.set_max_delay(0ms)
  with Exec, Scripts = FakeExec.new(), Net = FakeStreams.new() {
    Exec.register("worker", Script { steps })
    trial_of("worker", 1, Plan { ..plain, length: 1s })
  }
}

test "a worker that logs more than a pipe holds is ready after the startup" {
  trial = trial_after_log("loading a template\n".repeat(10_000), load: 400ms)
  expect trial.measured().slowest == 10ms and trial.passes()
  expect trial.measured().strays == 10_000
}

test "a line that's logged during the startup answers nothing" {
  trial = trial_after_log("loading a template\n".repeat(10_000) + "1 was skipped\n", load: 0s)
  expect trial.measured().slowest == 10ms and trial.measured().strays == 10_001
}

type LogLines = Int where 0 <= it <= 3000
type LoadMs = Int where 0 <= it < 500

// The lines have 100 bytes each, and count down to 1, so they look like replies.
test "what a worker does in the startup changes only the count of strays" (
  lines: LogLines,
  load: LoadMs,
) {
  log = List.filled_by(lines, index => "{lines - index} to go".pad_end(99) + "\n").join("")
  quiet = trial_after_log("", load: 0s).measured()
  expect trial_after_log(log, load * 1ms).measured() == Measurements { ..quiet, strays: lines }
}

// Its 50 requests are due in the first 500ms, and its deadline is at 1.5s.
const warmed = Plan { ..plain, warmup: Warmup { length: 500ms, rate: 100, settle: 1s } }

fn Trial.warmed(self) -> Measurements { (@warmup else panic("it had no warm-up")).measurements }

// The worker catches up 1s into the warm-up. Its 20th request was due at 190ms.
test "a cold worker's delays stay in its warm-up, and the timetable waits for it" with scenarios {
  with_workers(() => {
    start = Clock.monotonic()
    trial = trial_of("starts-cold", 10, warmed)
    expect Clock.monotonic() - start == 500ms + 1s + 1900ms
    expect trial.warmed().evidence.counts == Counts { answered: 50, unanswered: 0, unsent: 0 }
    expect trial.warmed().slowest == 810ms
    expect trial.measured() == trial_of("instant", 10).measured() and trial.passes()
  })
}

test "a reply that's missing after the settling fails the rate, with nothing more sent"
    with scenarios {
  with_workers(() => {
    start = Clock.monotonic()
    trial = trial_of("drops 7", 10, warmed)
    expect Clock.monotonic() - start == 500ms + 500ms + 1s
    expect trial.warmed().evidence.counts == Counts { answered: 49, unanswered: 1, unsent: 0 }
    expect trial.counts() == Counts { answered: 0, unanswered: 0, unsent: 20 }
    expect not trial.passes() and Exec.stdin_of(Exec.calls.size - 1).count("\n") == 50
  })
}

// The pause is from 100ms to 1.1s, so the pipe is still full when the warm-up's time is over.
test "overdue requests are sent while the worker settles, up to the deadline" with scenarios {
  settle = each(599ms, 601ms)
  with_workers(() => {
    plan = Plan { ..bulky, warmup: Warmup { length: 500ms, rate: 100, settle } }
    trial = trial_of("pauses-at 11 1s", 10, plan)
    expect trial.warmed().evidence.counts.answered == if settle == 601ms { 50 } else { 10 }
    expect trial.passes() == (settle == 601ms)
  })
}

type ModestRate = Int where 1 <= it <= 250

// The model is one server with a queue. The simulated clock ticks in milliseconds, so a request
// arrives at the first tick that isn't before it's due.
test "a trial agrees with a model of a queue" (rate: ModestRate, is_bulky: Bool) with scenarios {
  var free_at = 0, answered = 0, on_time = 0
  for index in 0..rate {
    due = index * 1_000_000 / rate
    free_at = max(free_at, due.round_up(1000)) + 10_000
    if free_at <= 2_105_000 { answered += 1 }
    if free_at - due <= 100_000 { on_time += 1 }
  }

  with_workers(() => {
    plan = Plan { ..if is_bulky { bulky } else { plain }, length: 1s, drain: 1005ms }
    trial = trial_of("takes 10ms", rate, plan)
    expect trial.counts().answered == answered and trial.measured().evidence.on_time == on_time
    expect trial.counts().unanswered + trial.counts().unsent == rate - answered
    expect trial.own_lag is none
    if rate <= 100 { expect trial.passes() }
    if rate >= 105 { expect not trial.passes() }
  })
}

type WarmupMs = Int where 1 <= it <= 1000
type SettleMs = Int where 0 <= it <= 1000

// The same queue is empty once its warm-up is answered, so its trial has to go as if it had none.
// The deadline falls between two ticks, so that no reply ties with it.
test "a warm-up agrees with that model, and leaves no trace in its trial" (
  rate: ModestRate,
  length: WarmupMs,
  settle: SettleMs,
  is_bulky: Bool,
) with scenarios {
  total = (rate * length).ceil_div(1000)
  var free_at = 0, answered = 0
  for index in 0..total {
    free_at = max(free_at, (index * 1_000_000 / rate).round_up(1000)) + 10_000
    if free_at <= (length + settle) * 1000 { answered += 1 }
  }

  with_workers(() => {
    cold = Plan { ..if is_bulky { bulky } else { plain }, length: 200ms }
    warmup = Warmup { length: length * 1ms, rate, settle: settle * 1ms + 500us }
    start = Clock.monotonic()
    trial = trial_of("takes 10ms", 50, Plan { ..cold, warmup })
    took = Clock.monotonic() - start
    counts = trial.warmed().evidence.counts
    expect counts.answered == answered and counts.unanswered + counts.unsent == total - answered
    has_begun = trial.finding is :measured(_)
    expect has_begun == (answered == total) and trial.passes() == has_begun
    expect trial.own_lag is none and not trial.hung_up
    if has_begun {
      expect took == 500ms + max(warmup.length, free_at * 1us) + 190ms
      expect trial.measured() == trial_of("takes 10ms", 50, cold).measured()
    } else {
      expect trial.counts() == Counts { answered: 0, unanswered: 0, unsent: 10 }
    }
  })
}
