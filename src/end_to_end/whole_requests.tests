// However a trial ends, its worker's input ends with a whole request, or its row says otherwise.
import exec { Exec, Script }
import server/scenarios
import /src/ledger { Counts }
import /src/main { with_workers }
import ./runs { Row, breakrate, disturbed, inputs_of, interrupted }

with scenarios

fn long_message(bytes: Int) -> Text { "--message {"x".repeat(bytes)}" }

test "a worker that's behind when its trial ends reads only whole requests" {
  with_workers(() => {
    run = breakrate("--from 200 --max 200 --precision 100 {long_message(9000)} parses 0s 10ms")
    row = run.rows()[0]
    expect row.ending() == "exit 0  (replies missing, slow, backlog growing)"
    expect row.total() == 1000 and run.stderr.lines()[0] == "read {row.sent()}"
  })
}

test "a worker that's behind when a signal comes reads only whole requests" {
  with_workers(() => {
    command = "--from 200 --max 200 {long_message(9000)} parses 0s 10ms"
    run = interrupted(command, at: 3s, limit: 1s)
    row = run.rows()[0]
    expect row.ending() == "exit 0  (interrupted)"
    expect row.total() == 1000 and run.stderr == "read {row.sent()}\n"
    expect run.advice() == "No rate passed before the search was cut short, so none is recommended."
  })
}

// Its request is more than a pipe holds. The trial ends 2.6s in, and the grace lasts until 3.6s.
fn one_huge_request(worker: Str) -> Text {
  "--from 1 --max 1 --duration 1s {long_message(100_000)} {worker}"
}

const one_unsent = Counts { answered: 0, unanswered: 0, unsent: 1 }

test "a request that's finished in the grace is unanswered, even if a reply follows" {
  with_workers(() => {
    run = breakrate(one_huge_request("parses 3s 0s"))
    expect run.table() == ["1 FAIL 0 1 0 never never never +0 exit 0 (replies missing, slow)"]
    expect run.summary() == ["Passed: none", "Failed: 1", "No rate passed, so none is recommended."]
    expect run.exit_code == 1
  })
}

test "a request that's unfinished when the grace runs out is unsent and cut off" {
  with_workers(() => {
    start = Clock.monotonic()
    row = breakrate(one_huge_request("deaf")).rows()[0]
    expect Clock.monotonic() - start == 3.6s and row.counts() == one_unsent
    expect row.ending() == "stopped: SIGTERM  (replies missing, slow, last request cut off)"
  })
}

test "an interrupted trial's request is cut off when the grace runs out" {
  with_workers(() => {
    row = interrupted(one_huge_request("deaf"), at: 1s, limit: 1001ms).rows()[0]
    expect row.counts() == one_unsent
    expect row.ending() == "stopped: SIGTERM  (interrupted, last request cut off)"
  })
}

test "a warm-up request that's unfinished when the grace runs out is cut off" {
  with_workers(() => {
    start = Clock.monotonic()
    run = breakrate(one_huge_request("--warmup 1s --settle 500ms deaf"))
    expect Clock.monotonic() - start == 3s
    expect run.table() == [
      "1 warmup 0 0 1 never never never",
      "1 FAIL 0 0 1 - - - - stopped: SIGTERM (warm-up unfinished, last request cut off)",
    ]
  })
}

test "a worker that exits in its grace had nothing cut off" {
  with_workers(() => {
    Exec.register("leaves", Script { steps: [:sleep(3s)], code: 7 })
    row = breakrate(one_huge_request("leaves")).rows()[0]
    expect row.counts() == one_unsent and row.ending() == "exit 7  (replies missing, slow)"
  })
}

type Millis = Int where 0 <= it <= 2000
type WorkMs = Int where 1 <= it <= 200
type MessageKb = Int where 0 <= it <= 120

fn says_cut_off(row: Row) -> Bool { row.ending().contains("last request cut off") }

fn is_whole(input: Str) -> Bool { input.is_empty() or input.ends_with("\n") }

// The first trial's deadline is 1.1s in, unless the signal comes first.
test "however a trial ends, its worker gets whole requests or its row says so" (
  message_kb: MessageKb,
  pause: Millis,
  work: WorkMs,
  grace: Millis,
  signal_at: Millis,
) {
  options = "--from 20 --max 20 --duration 1s --startup 0s --drain 0s --grace {grace}ms"
  command = "{options} {long_message(message_kb * 1000 + 1)} parses {pause}ms {work}ms"
  with_workers(() => {
    run = disturbed(command, at: (signal_at + 1) * 1ms, process => process.signal(:int))
    inputs = inputs_of("parses")
    expect run.rows().size == inputs.size and run.summary().size == 3
    for index, row in run.rows() {
      expect row.total() == row.rate() and inputs[index].count("\n") == row.sent()
      expect says_cut_off(row) == not is_whole(inputs[index])
      if not row.ending().contains("stopped") { expect row.ending().contains("exit 0") }
    }
  })
}

// The warm-up has four requests, and the trial has one.
test "however a warm-up ends, each request is in its own row, and the input is whole" (
  message_kb: MessageKb,
  pause: Millis,
  work: WorkMs,
  settle: Millis,
  grace: Millis,
  signal_at: Millis,
) {
  warmup = "--warmup 200ms --warmup-rate 20 --settle {settle}ms"
  options = "--max 1 --duration 1s --startup 0s --drain 0s {warmup} --grace {grace}ms"
  command = "{options} {long_message(message_kb * 1000 + 1)} parses {pause}ms {work}ms"
  with_workers(() => {
    run = disturbed(command, at: (signal_at + 1) * 1ms, process => process.signal(:int))
    [warmup_row, row] = run.rows() else panic("there are two rows")
    expect warmup_row.total() == 4 and row.total() == 1

    [input] = inputs_of("parses") else panic("there's one worker")
    expect input.count("\n") == warmup_row.sent() + row.sent()
    expect says_cut_off(row) == not is_whole(input)
    is_unfinished = warmup_row.counts().answered < 4
    if is_unfinished {
      expect input.lines().size <= 4 and row.counts() == one_unsent
    }

    was_interrupted = row.ending().contains("interrupted")
    expect row.ending().contains("warm-up unfinished") == (is_unfinished and not was_interrupted)
    expect warmup_row.text().ends_with(" - - -") == was_interrupted
  })
}
