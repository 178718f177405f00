// Feeds a worker on one timetable, and passes what comes back to a meter.
import net { Net }
import ./lag { Lag }
import ./lines {
  Inbox, Message, Outbox, ends_mid_line, found_in_output, has_reply_to, is_reading_of,
  readings_join, requests,
}
import ./meter { Meter, count_for }
import ./signals
import ./stopwatch { Stopwatch }
import ./timetable { Pause, Timetable }
import ./verdict { Target }
import ./worker { Ending, Worker, went_away_first }

part proofs/feeder

pub type Feeder {
  pub readonly stopwatch: Stopwatch,
  pub readonly meter: Meter,
  pub readonly outbox: Outbox,
  pub readonly inbox: Inbox,
  pub readonly lag: Lag,
  pub readonly hung_up: Bool = false,
  // The task was canceled before the feeding had come to an end of its own.
  pub readonly was_interrupted: Bool = false,
  // The number that each line answered, if any, for the lines that earlier feeders read.
  pub readonly earlier_lines: ProofOnly<List<Int?>> = proof_only([]),
}
  // The requests that count as sent are those whose newline has been written.
  claim @meter.earlier + @meter.ledger.sent == @outbox.written.count_of('\n')
  claim @outbox.last_added <= @meter.earlier + @meter.ledger.timetable.due_by(@stopwatch.latest)
  claim every reply in @meter.replies { reply.read_at <= @stopwatch.latest }
  claim @inbox.message == @outbox.message
  // Nothing that the worker does can move the timetable.
  claim every method { @has_setup_of(old self) }

spec fn Feeder.has_setup_of(self, other: Feeder) -> Bool {
  @stopwatch.start == other.stopwatch.start
    and @meter.ledger.timetable == other.meter.ledger.timetable
    and @meter.target == other.meter.target
    and @meter.deadline == other.meter.deadline
    and @meter.earlier == other.meter.earlier
    and @earlier_lines == other.earlier_lines
    and @outbox.message == other.outbox.message
}

// The timetable starts after `startup`. Until then nothing is due, so `feed` only reads.
pub fn Feeder.new(
  timetable: Timetable,
  target: Target,
  message: Message?,
  startup: Pause,
  deadline: Duration,
) -> Feeder {
  claim result.meter.ledger.timetable == timetable and result.meter.target == target
  claim result.meter.deadline == deadline
    and result.meter.ledger.sent == 0
    and result.meter.earlier == 0
  claim last Clock.monotonic returned time and result.stopwatch.start == time + startup
  claim result.outbox.message == message and result.outbox.written.is_empty()
  claim result.meter.lines.is_empty() and result.inbox.unfinished.is_empty()
  claim result.earlier_lines.is_empty() and not result.was_interrupted

  Feeder {
    meter: Meter(timetable, target, deadline),
    outbox: Outbox(message),
    inbox: Inbox(message),
    lag: Lag(),
    stopwatch: Stopwatch(lead: startup),
  }
}

// Makes the feeder for the same worker's next timetable, which starts when this one's time is over,
// or now if that has passed. It keeps this one's place in the worker's input and output, and none
// of its measurements.
pub fn Feeder.followed_by(self, timetable: Timetable, deadline: Duration) -> Feeder {
  proved require @meter.ledger.is_all_answered()

  claim result.meter.ledger.timetable == timetable and result.meter.target == @meter.target
  claim result.meter.deadline == deadline and result.meter.ledger.sent == 0
  claim result.meter.earlier == @meter.earlier + @meter.ledger.timetable.total()
  claim last Stopwatch.read returned now
    and now >= @stopwatch.latest
    and result.stopwatch.start == @stopwatch.start + max(now, @meter.ledger.timetable.length)
  claim result.stopwatch.start >= @stopwatch.start + @meter.ledger.timetable.length
  claim every reply in @meter.replies { result.stopwatch.start >= @stopwatch.start + reply.read_at }
  claim result.outbox.message == @outbox.message and result.outbox.written == @outbox.written
  claim result.meter.lines.is_empty() and result.inbox.unfinished == @inbox.unfinished
  claim result.earlier_lines == @earlier_lines + @meter.lines and not result.was_interrupted

  Feeder {
    meter: Meter(timetable, @meter.target, deadline, earlier: @meter.earlier + @meter.ledger.sent),
    outbox: @outbox,
    inbox: @inbox,
    lag: Lag(),
    earlier_lines: proof_only(@earlier_lines + @meter.lines),
    stopwatch: @stopwatch.restarted_at(@meter.ledger.timetable.length),
  }
}

// The outbox has written just what the worker's input took, and each whole line of its output has
// gone to an earlier feeder's meter or to this one's, once and in order.
pub spec fn Feeder.agrees_with(self, worker: Worker) -> Bool {
  @outbox.written == worker.written
    and is_reading_of(
      worker.output_read,
      @earlier_lines + @meter.lines,
      @inbox.unfinished,
      @outbox.message,
    )
}

// It has read its last reply, or has reached its deadline.
pub spec fn Feeder.is_over(self) -> Bool {
  @meter.ledger.answered == @meter.ledger.timetable.total() or @stopwatch.latest >= @meter.deadline
}

// The bytes are the start of the lines that are due by `now`.
spec fn Feeder.are_due(self, bytes: [u8], now: Duration) -> Bool {
  bytes.is_prefix_of(
    requests(@outbox.message, @meter.earlier + @meter.ledger.timetable.due_by(now))
  )
}

// Where the sending stands after a write.
type Sending = behind | pipe_full | next_at(Duration) | over

// Each round reads once and writes once, so neither direction can starve the other. The worker's
// input stays open throughout, since some workers drop their unfinished work when it ends.
pub fn Feeder.feed(edit self, edit worker: Worker) {
  proved require @agrees_with(worker) and @meter.deadline >= @meter.ledger.timetable.length
  proved require not @was_interrupted

  claim @agrees_with(worker)

  // No request goes early, or any part of one.
  claim before Worker.write(to, bytes) {
    last Stopwatch.read returned now and (old self).are_due(to.written + bytes, now)
  }

  // A reply is timed by a reading that's taken after it came, and is the latest.
  claim before Meter.record_line(_, _, now) {
    (last Stopwatch.read returned time and time == now)
      and after Worker.read returned _ { Stopwatch.read called }
  }

  // It never waits past the deadline. Nor does it wait past the next request's time, unless that's
  // for room in the pipe, or the worker has closed its input.
  claim before Worker.wait(on, limit, wants_room) {
    timetable = old @meter.ledger.timetable
    sent = on.written.count_of('\n') - old @meter.earlier
    last Stopwatch.read returned now
      and now + limit <= old @meter.deadline
      and (wants_room
        or old @hung_up
        or Worker.write returned none
        or sent == timetable.total()
        or (now + limit).micros() <= timetable.due_micros(sent + 1))
  }

  // Whatever the worker does, the first read that ends at or after the deadline is the last.
  claim before Feeder.receive(_, _, _) {
    every Feeder.receive(feeder, _, _) returned _ { feeder.stopwatch.latest < old @meter.deadline }
  }

  // It doesn't give up early.
  claim @is_over() or Worker.read returned false or @was_interrupted
  claim if @was_interrupted { not @is_over() }
  claim if @was_interrupted {
    signals.may_go_on returned false or signals.sleep_and_check returned true
  }

  claim before signals.sleep_and_check() { last Worker.read returned false }
  claim never uses Net.write except [Worker.write]
  claim never uses Net.read except [Worker.read]
  claim never uses Stopwatch.new
  claim never uses Stopwatch.restarted_at

  var chunk = List<u8>()
  loop {
    invariant not @hung_up or old @hung_up or Worker.write returned none
    invariant every Feeder.receive(feeder, _, _) returned _ {
      feeder.stopwatch.latest < old @meter.deadline
    }

    // It reads even after a signal, since the last reply or the deadline may have come first.
    is_canceled = not signals.may_go_on()
    is_open = @receive(edit worker, edit chunk)
    if @reason_to_end(is_canceled, is_open) is some(end) { return @record_end(end, is_open) }

    @record_lag()
    sending = @send_due(edit worker)
    if not chunk.is_empty() { continue }  // There may be more to read.
    wake_at = match sending {
      :behind => continue
      :next_at(due) => due
      :pipe_full | :over => @meter.deadline
    }

    limit = wake_at - @stopwatch.read()
    if limit > 0s { worker.wait(limit, wants_room: sending is :pipe_full) }
  }
}

type End = all_answered | deadline | signal | output_closed

// Why the feeding ends with the latest read, or none if it goes on. If there are several reasons,
// the first one here wins.
fn Feeder.reason_to_end(self, is_canceled: Bool, is_open: Bool) -> End? {
  if @meter.ledger.is_all_answered() { return :all_answered }
  if @stopwatch.latest >= @meter.deadline { return :deadline }
  if is_canceled { return :signal }
  if is_open { return none }

  // A signal that's sent to the worker too can end its output just before it reaches us, and
  // mustn't be taken for the worker's own failure.
  if signals.sleep_and_check() { :signal } else { :output_closed }
}

fn Feeder.record_end(edit self, end: End, is_open: Bool) {
  match end {
    :all_answered => {}
    :deadline => {
      if not is_open { @hung_up = true }
      @record_lag()
      @lag.record_deadline(@meter.deadline, @stopwatch.latest)
    }
    :signal => @was_interrupted = true
    :output_closed => @hung_up = true
  }
}

// Records how late we are for the next request, if there's one to send.
fn Feeder.record_lag(edit self) {
  if @next_due() is some(due) { @lag.record_next(due, @stopwatch.latest) }
}

// Ends the worker, after giving it the rest of any request that it has only part of. What it prints
// meanwhile never reaches the meter.
pub fn Feeder.finish(edit self, edit worker: Worker, grace: Duration) -> Ending {
  proved require @agrees_with(worker)

  claim @agrees_with(worker) and @meter.replies == old @meter.replies
  claim @was_interrupted == old @was_interrupted
  claim before Worker.write(to, bytes) {
    (old self).are_due(to.written + bytes, old @stopwatch.latest)
  }

  // It writes nothing of a later request.
  claim before Worker.write(to, bytes) {
    ends_mid_line(to.written) and bytes.find('\n') == bytes.size - 1
  }

  // A worker's input never ends partway through a request, unless its ending says so or the worker
  // went away first.
  claim not ends_mid_line(worker.written) or result.was_cut_off or went_away_first()

  finished = worker.finish(@outbox.rest_of_request(), grace)
  @meter.record_sent(@outbox.remove_written(finished.taken))
  finished.ending
}

// Reads into `chunk` and records its lines. Returns false at the end of the output.
fn Feeder.receive(edit self, edit worker: Worker, edit chunk: List<u8>) -> Bool {
  proved require @agrees_with(worker)

  claim @agrees_with(worker)
  claim last Stopwatch.read returned now and now == @stopwatch.latest
  claim @hung_up == old @hung_up and (result or last Worker.read returned false)

  spec before = worker.output_read
  spec middle = @inbox.unfinished
  is_open = worker.read(edit chunk)
  now = @stopwatch.read()
  numbers = @inbox.add(chunk)
  proof readings_join(
    before,
    @earlier_lines + @meter.lines,
    middle,
    chunk,
    numbers,
    @inbox.unfinished,
    @outbox.message,
  )
  for index, number in numbers {
    invariant @meter.lines == old @meter.lines + numbers[..index]

    @meter.record_line(number, now)
  }

  is_open
}

fn Feeder.send_due(edit self, edit worker: Worker) -> Sending {
  proved require @agrees_with(worker)

  claim @agrees_with(worker)
  claim before Worker.write(to, bytes) {
    (old self).are_due(to.written + bytes, old @stopwatch.latest)
  }

  claim not @hung_up or old @hung_up or Worker.write returned none
  claim match result {
    :next_at(due) => due.micros() == @meter.ledger.timetable.due_micros(@meter.ledger.sent + 1)
      and due < @meter.ledger.timetable.length
    :over => @hung_up or @meter.ledger.sent == @meter.ledger.timetable.total()
    :behind | :pipe_full => true
  }

  if @hung_up { return :over }
  now = @stopwatch.latest
  @outbox.fill(@meter.earlier + @meter.ledger.timetable.due_by(now))
  if not @outbox.bytes.is_empty() {
    written = worker.write(@outbox.bytes) else {
      @hung_up = true
      return :over
    }

    @meter.record_sent(@outbox.remove_written(written))
    if not @outbox.bytes.is_empty() {
      @lag.record_full_pipe(now)
      return :pipe_full
    }
  }

  due = @next_due() else return :over
  if due <= now { return :behind }
  @lag.record_up_to_date()
  :next_at(due)
}

// When the next request to be sent is due, or none if no more will be.
fn Feeder.next_due(self) -> Duration? {
  ledger = @meter.ledger
  if @hung_up or ledger.sent == ledger.timetable.total() { return none }
  ledger.timetable.due_at(ledger.sent + 1)
}
