// Runs one trial: starts a worker, feeds it at one rate, and stops it.
import tasks
import ./lag { Lag }
import ./ledger { Counts }
import ./lines { Inbox, Message, Outbox, requests }
import ./meter { Measurements, Meter }
import ./stopwatch { Stopwatch }
import ./timetable { Length, Rate, Timetable }
import ./verdict { Target, Verdict, judge }
import ./worker { Ending, Worker }

// What all the trials have in common. `startup` comes before the timetable, and `drain` after the
// last reply would be late. `grace` is for `Worker.finish`.
pub data Plan {
  length: Length,
  target: Target,
  message: Message?,
  startup: Duration,
  drain: Duration,
  grace: Duration,
}

// `hung_up` means that the worker closed one of its pipes while it still had requests to answer.
// `own_lag` is how far we fell behind the timetable ourselves, if that was enough to matter.
pub data Trial {
  rate: Rate,
  measurements: Measurements,
  verdict: Verdict,
  hung_up: Bool,
  own_lag: Duration?,
  ending: Ending,
}

// The task was canceled, so the trial says nothing about its rate. Its worker has been stopped.
pub data Interrupted { rate: Rate, counts: Counts, ending: Ending }

pub fn run(command: Command, plan: Plan, rate: Rate) -> Trial {
  claim if succeeds { result.rate == rate }
  claim if succeeds {
    counts = result.measurements.evidence.counts
    counts.answered + counts.unanswered + counts.unsent
      == Timetable { rate, length: plan.length }.total()
  }

  claim if succeeds {
    result.verdict == judge(result.measurements.evidence, plan.target.percentile)
  }

  // No request goes early. All that the worker has been offered is the start of the lines that were
  // due when the stopwatch was last read, and that's only started once.
  spec timetable = Timetable { rate, length: plan.length }
  claim before Worker.write(worker, bytes) {
    last Stopwatch.read returned now
      and (worker.written + bytes).is_prefix_of(requests(plan.message, timetable.due_by(now)))
  }

  claim Stopwatch.new.calls.size <= 1
  claim never uses Net.write except [Worker.write]

  // The requests that count as sent are those whose newline the pipe took.
  claim if succeeds {
    any Worker.finish(worker, _) returned _ {
      result.measurements.evidence.counts.unsent
        == timetable.total() - worker.written.count_of('\n')
    }
  }

  // A cancel here would look like a worker that can't be started.
  var worker = tasks.uncanceled(forever, () => Worker.start(command))
  _ = tasks.sleep(plan.startup)

  var feeder = Feeder {
    meter: Meter(Timetable { rate, length: plan.length }, plan.target),
    outbox: Outbox(plan.message),
    lag: Lag(),
  }

  feeder.feed(edit worker, deadline: plan.length + plan.target.max_delay + plan.drain)
  ending = worker.finish(plan.grace)
  if tasks.is_canceled() {
    fail Interrupted { rate, counts: feeder.meter.ledger.counts(), ending }
  }

  measurements = feeder.meter.measurements()
  verdict = judge(measurements.evidence, plan.target.percentile)
  own_lag = if feeder.lag.worst > plan.target.max_delay / 2 { some(feeder.lag.worst) } else { none }
  Trial { rate, measurements, verdict, hung_up: feeder.hung_up, own_lag, ending }
}

type Feeder { meter: Meter, outbox: Outbox, lag: Lag, hung_up: Bool = false }

// The outbox, the ledger and the worker's input all agree on what has been sent, and it was all due
// by `now`.
spec fn Feeder.is_in_step(self, worker: Worker, now: Duration) -> Bool {
  @outbox.written == worker.written
    and @meter.ledger.sent == worker.written.count_of('\n')
    and @outbox.last_added <= @meter.ledger.timetable.due_by(now)
}

// Where the sending stands after a write.
type Sending = behind | pipe_full | next_at(Duration) | over

// Each round reads once and writes once, so neither direction can starve the other. The worker's
// input stays open throughout, since some workers drop their unfinished work when it ends.
fn Feeder.feed(edit self, edit worker: Worker, deadline: Duration) {
  proved require @is_in_step(worker, 0s)
  claim @meter.ledger.sent == worker.written.count_of('\n')
  claim @meter.ledger.timetable == old @meter.ledger.timetable

  var inbox = Inbox(), chunk = List<u8>(), stopwatch = Stopwatch()
  while tasks.yield_now() {
    invariant @is_in_step(worker, stopwatch.latest)
    invariant @meter.ledger.timetable == old @meter.ledger.timetable
      and @outbox.message == old @outbox.message

    is_open = worker.read(edit chunk)
    now = stopwatch.read()
    for number in inbox.add(chunk) { @meter.record_line(number, now) }
    if @meter.ledger.answered == @meter.ledger.timetable.total() { return }
    if not is_open { @hung_up = true }
    if @next_due() is some(due) { @lag.record_next(due, now) }
    if not is_open or now >= deadline { return }

    sending = @send_due(edit worker, now)
    if not chunk.is_empty() { continue }  // There may be more to read.
    wake_at = match sending {
      :behind => continue
      :next_at(due) => due
      :pipe_full | :over => deadline
    }

    limit = wake_at - stopwatch.read()
    if limit > 0s { worker.wait(limit, wants_room: sending is :pipe_full) }
  }
}

fn Feeder.send_due(edit self, edit worker: Worker, now: Duration) -> Sending {
  proved require @is_in_step(worker, now)
  claim @is_in_step(worker, now)
  claim @meter.ledger.timetable == old @meter.ledger.timetable
    and @outbox.message == old @outbox.message

  if @hung_up { return :over }
  @outbox.fill(@meter.ledger.timetable.due_by(now))
  if not @outbox.bytes.is_empty() {
    written = worker.write(@outbox.bytes) else {
      @hung_up = true
      return :over
    }

    for _ in 0..@outbox.remove_written(written) { @meter.record_sent() }
    if not @outbox.bytes.is_empty() {
      @lag.record_full_pipe(now)
      return :pipe_full
    }
  }

  due = @next_due() else return :over
  if due <= now { return :behind }
  @lag.record_up_to_date()
  :next_at(due)
}

// When the next request to be sent is due, or none if no more will be.
fn Feeder.next_due(self) -> Duration? {
  ledger = @meter.ledger
  if @hung_up or ledger.sent == ledger.timetable.total() { return none }
  ledger.timetable.due_at(ledger.sent + 1)
}
