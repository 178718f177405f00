// Why the backlog's running figures equal a count at every microsecond.
part of backlog

proof fn due_stays_due(timetable: Timetable, earlier: Int, later: Int) {
  require earlier <= later

  claim timetable.due_count(earlier) <= timetable.due_count(later)
}

proof fn lowest_with_no_replies(timetable: Timetable, span: (Int, Int)) {
  require span.0 < span.1

  claim is_lowest(timetable.due_count(span.0), timetable, [], span)

  prove backlog_at(timetable, [], span.0) == timetable.due_count(span.0)
  prove every micros in span.0..span.1 {
    timetable.due_count(span.0) <= backlog_at(timetable, [], micros)
  } by {
    due_stays_due(timetable, span.0, micros)
  }
}

proof fn lowest_after_reply(
  level: Int,
  timetable: Timetable,
  replies: [Duration],
  span: (Int, Int),
  now: Duration,
) {
  require is_lowest(level, timetable, replies, span)
  require every time in replies { time <= now }

  spec at = now.micros()
  spec left = timetable.due_count(at) - replies.size - 1
  spec next = if at < span.0 { level - 1 } else if at < span.1 { min(level, left) } else { level }
  claim is_lowest(next, timetable, replies + [now], span)

  prove every micros in span.0..span.1 {
    backlog_at(timetable, replies + [now], micros)
      == backlog_at(timetable, replies, micros) - Int(at <= micros)
  }

  prove every micros in at..span.1 { left <= backlog_at(timetable, replies + [now], micros) } by {
    due_stays_due(timetable, at, micros)
  }

  prove backlog_at(timetable, replies + [now], at) == left
}
