// Tells whether the backlog keeps growing. The backlog is the requests that are due and have no
// reply yet, whether or not they've been sent.
//
// Every backlog climbs until replies begin, so it's watched from the first reply to the end of the
// timetable. One that wobbles about one level keeps coming back to its average, as it does after a
// pause, while one that grows leaves its average behind. So this compares the lowest backlog in the
// watch's last quarter with the average in its second. The first quarter lets it find its level.
import ./timetable { Timetable }

// The average backlog in the second quarter, rounded down, and the lowest in the last.
pub data Levels { early_average: Int, late_lowest: Int }

pub fn Levels.rise(self) -> Int { @late_lowest - @early_average }

// `waited` is the microseconds that all the requests together spend in the backlog during `early`,
// and `lowest` is the lowest backlog during `late`. Both are what they'd be if no more replies
// came.
pub type Backlog { timetable: Timetable, early: Period, waited: i128, late: Period, lowest: Int }

// The time from `start` up to `end`.
type Period { start: Duration, end: Duration } where start < end

// The watch starts halfway at the latest, so that it's always long enough to show growth.
pub fn Backlog.new(timetable: Timetable) -> Backlog { watch_from(timetable, timetable.length / 2) }

fn watch_from(timetable: Timetable, start: Duration) -> Backlog {
  watch = Period { start, end: timetable.length }
  early = watch.quarter(1)
  late = watch.quarter(3)
  Backlog {
    timetable,
    early,
    waited: wait_with_no_replies(timetable, early),
    late,
    lowest: timetable.due_by(late.start),
  }
}

// It lasts at least a microsecond, so that even the shortest timetable has an average.
fn Period.quarter(self, index: Int) -> Period {
  start = @start + @length() * index / 4
  Period { start, end: max(@start + @length() * (index + 1) / 4, start + 1us) }
}

fn Period.length(self) -> Duration { @end - @start }

// How many microseconds of the period come after `time`.
fn Period.micros_after(self, time: Duration) -> Int { (@end - time.clamp(@start, @end)).micros() }

// Requests that are due by the period's start wait through all of it. Those that fall due during it
// are evenly spaced, so on average they wait as long as the first and the last of them do.
fn wait_with_no_replies(timetable: Timetable, period: Period) -> i128 {
  before = timetable.due_by(period.start)
  during = timetable.due_by(period.end) - before
  throughout = i128(before) * period.micros_after(period.start)
  if during == 0 { return throughout }
  first = period.micros_after(timetable.due_at(before + 1))
  last = period.micros_after(timetable.due_at(before + during))
  throughout + i128(during) * (first + last) / 2
}

// Records a reply at `now`, which brought the number of answered requests to `answered`. Replies
// have to be recorded in the order that they arrived.
pub fn Backlog.record_reply(edit self, now: Duration, answered: Int) {
  if answered == 1 and now < @timetable.length / 2 { self = watch_from(@timetable, now) }
  @waited -= @early.micros_after(now)

  // Only a reply makes the backlog fall, so it's lowest at the period's start or just after a
  // reply.
  if now < @late.start {
    @lowest -= 1
  } else if now < @late.end {
    @lowest = min(@lowest, @timetable.due_by(now) - answered)
  }
}

pub fn Backlog.levels(self) -> Levels {
  Levels { early_average: Int(@waited / @early.length().micros()), late_lowest: @lowest }
}
