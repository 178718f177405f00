// Why the backlog's running figures equal a count at every microsecond.
part of backlog

proof fn lowest_after_reply(
  level: Int,
  timetable: Timetable,
  replies: [Duration],
  span: (Int, Int),
  now: Duration,
) {
  require is_lowest(level, timetable, replies, span)
  require every time in replies { time <= now }

  spec at = now.micros()
  spec left = timetable.due_count(at) - replies.size - 1
  spec next = if at < span.0 { level - 1 } else if at < span.1 { min(level, left) } else { level }
  claim is_lowest(next, timetable, replies + [now], span)
}

proof fn never_below_zero(timetable: Timetable, replies: [Duration], now: Duration) {
  require every micros: Int { backlog_at(timetable, replies, micros) >= 0 }
  require replies.size < timetable.due_count(now.micros())

  claim every micros: Int { backlog_at(timetable, replies + [now], micros) >= 0 }
}

proof fn wait_after_reply(
  timetable: Timetable,
  replies: [Duration],
  from: Int,
  to: Int,
  now: Duration,
) {
  require from <= to
  decreases to - from

  claim total_wait(timetable, replies + [now], (from, to))
    == total_wait(timetable, replies, (from, to)) - max(to - max(from, now.micros()), 0)

  if from < to { wait_after_reply(timetable, replies, from, to - 1, now) }
}

// The sum of the first `count` due times.
spec fn sum_of_due_times(timetable: Timetable, count: Int) -> Int {
  if count <= 0 {
    0
  } else {
    sum_of_due_times(timetable, count - 1) + timetable.due_micros(count)
  }
}

proof fn due_exactly_when(timetable: Timetable, number: Int, micros: Int) {
  require 1 <= number <= timetable.due_count(timetable.length.micros())

  claim (number <= timetable.due_count(micros)) == (timetable.due_micros(number) <= micros)
}

// The requests that fall due in one microsecond, as far as number `last`.
proof fn due_together(timetable: Timetable, micros: Int, last: Int) {
  require timetable.due_count(micros - 1) <= last <= timetable.due_count(micros)
  decreases last - timetable.due_count(micros - 1)

  spec before = timetable.due_count(micros - 1)
  claim sum_of_due_times(timetable, last) - sum_of_due_times(timetable, before)
    == (last - before) * micros

  if last > before { due_together(timetable, micros, last - 1) }
}

// How long the requests that are due by `micros` have waited by then, with no replies.
spec fn wait_until(timetable: Timetable, micros: Int) -> Int {
  due = timetable.due_count(micros)
  due * micros - sum_of_due_times(timetable, due)
}

proof fn wait_is_difference(timetable: Timetable, from: Int, to: Int) {
  require from <= to
  decreases to - from

  claim total_wait(timetable, [], (from, to))
    == wait_until(timetable, to) - wait_until(timetable, from)

  if from < to {
    wait_is_difference(timetable, from, to - 1)
    due_together(timetable, to, timetable.due_count(to))
  }
}

// Gauss's sum. Pairing requests from the two ends, each pair's due times add up to `pair` or to a
// microsecond less.
proof fn due_times_pair_up(timetable: Timetable, before: Int, last: Int, pair: Int) {
  require 0 <= before <= last and pair == timetable.due_micros(before + last)
  decreases last - before

  spec sum = sum_of_due_times(timetable, last) - sum_of_due_times(timetable, before)
  claim (last - before) * (pair - 1) <= 2 * sum <= (last - before) * pair

  if before < last { one_pair(timetable, before + 1, last) }
  if before + 2 <= last { due_times_pair_up(timetable, before + 1, last - 1, pair) }
}

proof fn one_pair(timetable: Timetable, first: Int, last: Int) {
  require first >= 1 and last >= 1

  spec pair = timetable.due_micros(first + last - 1)
  claim pair - 1 <= timetable.due_micros(first) + timetable.due_micros(last) <= pair
}

proof fn wait_of_even_spacing(timetable: Timetable, from: Int, to: Int) {
  require 0 <= from < to

  spec before = timetable.due_count(from)
  spec during = timetable.due_count(to) - before
  spec first = to - timetable.due_micros(before + 1)
  spec last = to - timetable.due_micros(before + during)
  spec rest = total_wait(timetable, [], (from, to)) - before * (to - from)
  claim during >= 0 and (2 * rest - during * (first + last)).abs() <= during
  claim if during > 0 { 0 <= first < to - from and 0 <= last < to - from }

  wait_is_difference(timetable, from, to)
  due_times_pair_up(
    timetable,
    before,
    before + during,
    timetable.due_micros(before + before + during),
  )
  if during > 0 {
    one_pair(timetable, before + 1, before + during)
    due_exactly_when(timetable, before + 1, from)
    due_exactly_when(timetable, before + during, from)
  }
}
