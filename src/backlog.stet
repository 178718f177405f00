// Tells whether the backlog keeps growing. The backlog is the requests that are due and have no
// reply yet, whether or not they've been sent.
//
// A worker that keeps up gets back to the same low point after each pause, while one that doesn't
// has a low point that rises. So this compares the lowest backlog in the trial's last quarter with
// the lowest in its second. The first quarter is no guide, since every backlog starts at nothing.
import ./timetable { Timetable }

// The lowest backlog in the second quarter of a trial, and in the last.
pub data LowPoints { early: Int, late: Int }

pub type Backlog { timetable: Timetable, early: Period, late: Period }

// `lowest` is the lowest backlog from `start` up to `end`, if no more replies come.
type Period { start: Duration, end: Duration, lowest: Int }

pub fn Backlog.new(timetable: Timetable) -> Backlog {
  Backlog { timetable, early: quarter(timetable, 1), late: quarter(timetable, 3) }
}

fn quarter(timetable: Timetable, index: Int) -> Period {
  start = timetable.length * index / 4
  Period { start, end: timetable.length * (index + 1) / 4, lowest: timetable.due_by(start) }
}

// Records a reply at `now`, which brought the number of answered requests to `answered`. Replies
// have to be recorded in the order that they arrived.
pub fn Backlog.record_reply(edit self, now: Duration, answered: Int) {
  @early.record_reply(@timetable, now, answered)
  @late.record_reply(@timetable, now, answered)
}

// Only a reply makes the backlog fall, so it's lowest at the period's start or just after a reply.
fn Period.record_reply(edit self, timetable: Timetable, now: Duration, answered: Int) {
  if now < @start {
    @lowest -= 1
  } else if now < @end {
    @lowest = min(@lowest, timetable.due_by(now) - answered)
  }
}

pub fn Backlog.low_points(self) -> LowPoints {
  LowPoints { early: @early.lowest, late: @late.lowest }
}
