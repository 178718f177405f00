// Takes one timetable's measurements, from the requests that go out and the lines that come back.
import ./backlog { Backlog }
import ./delays { Delays }
import ./ledger { Ledger }
import ./timetable { Timetable }
import ./verdict { Evidence, Percentile, Target, share_of }

pub type Meter {
  pub readonly target: Target,
  pub readonly deadline: Duration,
  // How many requests the worker had before this timetable. The numbers in its lines go on from
  // there, while those in the ledger and in each Reply start at 1.
  pub readonly earlier: Size,
  pub readonly ledger: Ledger,
  pub readonly on_time: Int = 0,
  was_late_in_second_half: Bool = false,
  strays: Int = 0,
  delays: Delays,
  backlog: Backlog,
  // The number that each line answered, and the replies that counted, in the order they came.
  pub readonly lines: ProofOnly<List<Int?>> = proof_only([]),
  pub readonly replies: ProofOnly<List<Reply>> = proof_only([]),
  lines_past_deadline: ProofOnly<List<Int?>> = proof_only([]),
}
  claim 0 <= @on_time <= @ledger.answered
  claim @replies.size == @ledger.answered
  claim @lines.size == @ledger.answered + @strays + @lines_past_deadline.size
  claim every reply in @replies {
    @lines.has(@earlier + reply.number) and reply.read_at <= @deadline
  }
  claim every reply in @replies { 1 <= reply.number <= @ledger.sent }
  claim @on_time == count_within(@replies, @ledger.timetable, @target.max_delay)
  claim @was_late_in_second_half
    == (count_late_in_second_half(@replies, @ledger.timetable, @target.max_delay) > 0)
  claim every number: Int {
    count_for(@replies, number)
      == Int(1 <= number <= @ledger.sent and not @ledger.waiting.has(number))
  }
  // Every reply that counted has reached the backlog, with the time that it was read.
  claim @backlog.timetable == @ledger.timetable and @backlog.replies == times_of(@replies)
  claim every method {
    @ledger.timetable == old @ledger.timetable
      and @target == old @target
      and @deadline == old @deadline
      and @earlier == old @earlier
  }

pub data Reply { number: Int, read_at: Duration }

pub spec fn times_of(replies: [Reply]) -> [Duration] { replies.map(reply => reply.read_at) }

pub spec fn count_for(replies: [Reply], number: Int) -> Int {
  replies.count(reply => reply.number == number)
}

// How many of the replies were read within `limit` of when their requests were due.
pub spec fn count_within(replies: [Reply], timetable: Timetable, limit: Duration) -> Int {
  replies.count(
    reply => reply.read_at.micros() - timetable.due_micros(reply.number) <= limit.micros()
  )
}

// How many of the replies were late for requests that were due at or after halfway.
spec fn count_late_in_second_half(replies: [Reply], timetable: Timetable, limit: Duration) -> Int {
  replies.count(reply => {
    due = timetable.due_micros(reply.number)
    due * 2 >= timetable.length.micros() and reply.read_at.micros() - due > limit.micros()
  })
}

// Requests were due at or after halfway, and none of their replies was late.
pub spec fn ends_on_time(replies: [Reply], timetable: Timetable, limit: Duration) -> Bool {
  timetable.due_micros(timetable.total()) * 2 >= timetable.length.micros()
    and count_late_in_second_half(replies, timetable, limit) == 0
}

// Every request has its one reply, and enough of them were on time.
pub spec fn meets_target(replies: [Reply], timetable: Timetable, target: Target) -> Bool {
  replies.size == timetable.total()
    and (every number in 1..=timetable.total() { count_for(replies, number) == 1 })
    and count_within(replies, timetable, target.max_delay) * 100_000
      >= timetable.total() * target.percentile.units
}

// The delays are percentiles of all the requests, so each is none if it falls among those that had
// no reply. `tail` is at the target's percentile. `strays` counts lines that answered nothing.
pub data Measurements {
  evidence: Evidence,
  median: Duration?,
  tail: Duration?,
  slowest: Duration?,
  strays: Int,
}

pub fn Meter.new(
  timetable: Timetable,
  target: Target,
  deadline: Duration,
  earlier: Size = 0,
) -> Meter {
  claim result.ledger.timetable == timetable and result.target == target and result.ledger.sent == 0
  claim result.deadline == deadline and result.earlier == earlier and result.lines.is_empty()

  Meter {
    target,
    deadline,
    earlier,
    ledger: Ledger(timetable),
    delays: Delays(),
    backlog: Backlog(timetable),
  }
}

pub fn Meter.record_sent(edit self, count: Size) {
  claim @on_time == old @on_time and @ledger.sent == old @ledger.sent + count
  claim @replies == old @replies and @lines == old @lines

  for _ in 0..count { @ledger.record_sent() }
}

// Records a line from the worker, given the number that it answers. One that's read after the
// deadline is neither a reply nor a stray, since there's no telling whether it came before.
pub fn Meter.record_line(edit self, number: Int?, now: Duration) {
  // So no delay is negative.
  proved require @ledger.sent <= @ledger.timetable.due_by(now)
  proved require every reply in @replies { reply.read_at <= now }

  // The line is a reply if it's read by the deadline, and names a request that's waiting for one.
  spec named = (number else 0) - old @earlier
  spec is_reply = now <= old @deadline and named > 0 and (old @ledger).waiting.has(named)
  claim @replies
    == if is_reply { old @replies + [Reply { number: named, read_at: now }] } else { old @replies }
  claim @on_time
    == old @on_time + Int(is_reply and now - @ledger.timetable.due_at(named) <= @target.max_delay)
  claim @ledger.sent == old @ledger.sent and @lines == old @lines + [number]

  own_number = @own_number(number)
  @lines = proof_only(@lines + [number])
  if now > @deadline {
    @lines_past_deadline = proof_only(@lines_past_deadline + [number])
  } else if own_number is some(own) and @ledger.record_reply(own, now) is some(delay) {
    if delay <= @target.max_delay {
      @on_time += 1
    } else if @ledger.timetable.is_in_second_half(now - delay) {
      @was_late_in_second_half = true
    }

    @replies = proof_only(@replies + [Reply { number: own, read_at: now }])
    @delays.add(delay)
    @backlog.record_reply(now, @ledger.answered)
  } else {
    @strays += 1
  }
}

// Turns the number in a worker's line into this timetable's own, or none if it's from before that.
fn Meter.own_number(self, in_line: Int?) -> Int? {
  number = try in_line
  if number > @earlier { number - @earlier } else { none }
}

pub fn Meter.measurements(self) -> Measurements {
  claim result.evidence.counts == @ledger.counts() and result.evidence.on_time == @on_time
  claim result.evidence.backlog.are_true(@ledger.timetable, times_of(@replies))

  Measurements {
    evidence: Evidence { counts: @ledger.counts(), on_time: @on_time, backlog: @backlog.levels() },
    median: @delay_at(50),
    tail: @delay_at(@target.percentile),
    slowest: @delay_at(100),
    strays: @strays,
  }
}

// A request with no reply isn't late here, since it fails its trial in another way.
pub fn Meter.ended_on_time(self) -> Bool {
  claim result == ends_on_time(@replies, @ledger.timetable, @target.max_delay)

  timetable = @ledger.timetable
  timetable.is_in_second_half(timetable.due_at(timetable.total())) and not @was_late_in_second_half
}

fn Meter.delay_at(self, percentile: Percentile) -> Duration? {
  @delays.covering(share_of(@ledger.timetable.total(), percentile))
}
