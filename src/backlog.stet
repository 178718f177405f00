// Tells whether the backlog keeps growing. The backlog is the requests that are due and have no
// reply yet, whether or not they've been sent.
//
// Every backlog climbs until replies begin, so it's watched from the first reply to the end of the
// timetable. One that wobbles about one level keeps coming back to its average, as it does after a
// pause, while one that grows leaves its average behind. So this compares the lowest backlog in the
// watch's last quarter with the average in its second. The first quarter lets it find its level.
import ./timetable { Timetable }

part proofs/backlog

// The average backlog in the second quarter, rounded down, and the lowest in the last.
pub data Levels { early_average: Int, late_lowest: Int }

pub fn Levels.rise(self) -> Int { @late_lowest - @early_average }

// The backlog at one microsecond of a trial whose replies came at these times.
spec fn backlog_at(timetable: Timetable, replies: [Duration], micros: Int) -> Int {
  timetable.due_count(micros) - replies.count(time => time.micros() <= micros)
}

// Where a quarter of the watch starts and ends, in microseconds. The first quarter's index is 0.
spec fn quarter_of(timetable: Timetable, replies: [Duration], index: Int) -> (Int, Int) {
  end = timetable.length.micros()
  start = if replies.size > 0 { min(replies[0].micros(), end / 2) } else { end / 2 }
  from = start + (end - start) * index / 4
  (from, max(start + (end - start) * (index + 1) / 4, from + 1))
}

spec fn is_lowest(level: Int, timetable: Timetable, replies: [Duration], span: (Int, Int)) -> Bool {
  (from, to) = span
  (every micros in from..to { level <= backlog_at(timetable, replies, micros) })
    and (any micros in from..to { level == backlog_at(timetable, replies, micros) })
}

// The microseconds that all the requests together spend in the backlog during the span.
spec fn total_wait(timetable: Timetable, replies: [Duration], span: (Int, Int)) -> Int {
  range_list(span.0, span.1).sum(micros => backlog_at(timetable, replies, micros))
}

// Due times are rounded to microseconds, so a total that takes them to be evenly spaced may be off
// by a microsecond for each request that falls due during the span.
spec fn slack(timetable: Timetable, span: (Int, Int)) -> Int {
  timetable.due_count(span.1) - timetable.due_count(span.0)
}

spec fn is_total_wait(
  waited: Int,
  timetable: Timetable,
  replies: [Duration],
  span: (Int, Int),
) -> Bool {
  (waited - total_wait(timetable, replies, span)).abs() <= slack(timetable, span)
}

// The level is the average backlog, rounded down, but for that slack.
spec fn is_average(
  level: Int,
  timetable: Timetable,
  replies: [Duration],
  span: (Int, Int),
) -> Bool {
  total = total_wait(timetable, replies, span)
  length = span.1 - span.0
  level * length <= total + slack(timetable, span)
    and total - slack(timetable, span) < (level + 1) * length
}

// These are the levels that the rule compares, for a trial whose replies came at these times.
pub spec fn Levels.are_true(self, timetable: Timetable, replies: [Duration]) -> Bool {
  is_average(@early_average, timetable, replies, quarter_of(timetable, replies, 1))
    and is_lowest(@late_lowest, timetable, replies, quarter_of(timetable, replies, 3))
}

pub type Backlog {
  pub readonly timetable: Timetable,
  watch: Watch,
  pub readonly replies: ProofOnly<List<Duration>> = proof_only([]),
}
  claim @watch.early.in_micros() == quarter_of(@timetable, @replies, 1)
  claim is_total_wait(@watch.waited, @timetable, @replies, @watch.early.in_micros())
  claim every micros: Int { backlog_at(@timetable, @replies, micros) >= 0 }
  claim @watch.late.in_micros() == quarter_of(@timetable, @replies, 3)
  claim is_lowest(@watch.lowest, @timetable, @replies, @watch.late.in_micros())

// `waited` is the microseconds that all the requests together spend in the backlog during `early`,
// and `lowest` is the lowest backlog during `late`. Both are what they'd be if no more replies
// came.
type Watch { early: Period, waited: i128, late: Period, lowest: Int }

// The time from `start` up to `end`.
type Period { start: Duration, end: Duration } where start < end

// The watch starts halfway at the latest, so that it's always long enough to show growth.
pub fn Backlog.new(timetable: Timetable) -> Backlog {
  claim result.timetable == timetable and result.replies.is_empty()

  Backlog { timetable, watch: watch_from(timetable, timetable.length / 2) }
}

fn watch_from(timetable: Timetable, start: Duration) -> Watch {
  proved require start >= 0s

  claim is_total_wait(result.waited, timetable, [], result.early.in_micros())
  claim is_lowest(result.lowest, timetable, [], result.late.in_micros())

  whole = Period { start, end: timetable.length }
  early = whole.quarter(1)
  late = whole.quarter(3)
  Watch {
    early,
    waited: wait_with_no_replies(timetable, early),
    late,
    lowest: timetable.due_by(late.start),
  }
}

// It lasts at least a microsecond, so that even the shortest timetable has an average.
fn Period.quarter(self, index: Int) -> Period {
  start = @start + @length() * index / 4
  Period { start, end: max(@start + @length() * (index + 1) / 4, start + 1us) }
}

spec fn Period.in_micros(self) -> (Int, Int) { (@start.micros(), @end.micros()) }

fn Period.length(self) -> Duration { @end - @start }

// How many microseconds of the period come after `time`.
fn Period.micros_after(self, time: Duration) -> Int { (@end - time.clamp(@start, @end)).micros() }

// Requests that are due by the period's start wait through all of it. Those that fall due during it
// are evenly spaced, so on average they wait as long as the first and the last of them do.
fn wait_with_no_replies(timetable: Timetable, period: Period) -> i128 {
  proved require period.start >= 0s

  claim is_total_wait(result, timetable, [], period.in_micros())

  proof wait_of_even_spacing(timetable, period.start.micros(), period.end.micros())
  before = timetable.due_by(period.start)
  during = timetable.due_by(period.end) - before
  throughout = i128(before) * period.micros_after(period.start)
  if during == 0 { return throughout }
  first = period.micros_after(timetable.due_at(before + 1))
  last = period.micros_after(timetable.due_at(before + during))
  prove throughout == before * (period.end.micros() - period.start.micros())
  throughout + i128(during) * (first + last) / 2
}

// Records a reply at `now`, which brought the number of answered requests to `answered`. Replies
// have to be recorded in the order that they arrived.
pub fn Backlog.record_reply(edit self, now: Duration, answered: Int) {
  proved require answered == @replies.size + 1 and answered <= @timetable.due_by(now)
  proved require every time in @replies { time <= now }

  claim @replies == old @replies + [now] and @timetable == old @timetable

  if answered == 1 and now < @timetable.length / 2 { @watch = watch_from(@timetable, now) }
  prove @watch.late.in_micros() == quarter_of(@timetable, @replies + [now], 3)
  prove @watch.early.in_micros() == quarter_of(@timetable, @replies + [now], 1)
  proof never_below_zero(@timetable, @replies, now)
  proof wait_after_reply(
    @timetable,
    @replies,
    @watch.early.start.micros(),
    @watch.early.end.micros(),
    now,
  )
  proof lowest_after_reply(@watch.lowest, @timetable, @replies, @watch.late.in_micros(), now)
  @replies = proof_only(@replies + [now])
  @watch.waited -= @watch.early.micros_after(now)

  // Only a reply makes the backlog fall, so it's lowest at the period's start or just after a
  // reply.
  if now < @watch.late.start {
    @watch.lowest -= 1
  } else if now < @watch.late.end {
    @watch.lowest = min(@watch.lowest, @timetable.due_by(now) - answered)
  }
}

pub fn Backlog.levels(self) -> Levels {
  claim result.are_true(@timetable, @replies)

  Levels {
    early_average: Int(@watch.waited / @watch.early.length().micros()),
    late_lowest: @watch.lowest,
  }
}
