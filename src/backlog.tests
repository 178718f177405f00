// Request n is due at (n - 1) * 10ms.
const hundred_requests = Timetable { rate: 100, length: 1s }

fn levels_with(reply_times: [Duration], timetable: Timetable = hundred_requests) -> Levels {
  var backlog = Backlog(timetable)
  for index, time in reply_times { backlog.record_reply(time, index + 1) }
  backlog.levels()
}

test "a worker that keeps up has the same levels, even if each reply takes a while" {
  expect levels_with(List.filled_by(100, i => i * 10ms + 1ms))
    == Levels { early_average: 0, late_lowest: 0 }
  expect levels_with(List.filled_by(100, i => i * 10ms + 55ms))
    == Levels { early_average: 5, late_lowest: 5 }
}

test "a pause doesn't raise the low point, even at the very end" {
  times = List.filled_by(100, i => if i < 85 { i * 10ms + 1ms } else { 1.2s })
  expect levels_with(times) == Levels { early_average: 0, late_lowest: 0 }
}

test "the low point rises for a worker that's too slow, or that never answers" {
  expect levels_with(List.filled_by(100, i => (i + 1) * 12ms))
    == Levels { early_average: 7, late_lowest: 13 }
  expect levels_with([]) == Levels { early_average: 69, late_lowest: 88 }
}

test "replies that come after the timetable don't lower the levels" {
  expect levels_with(List.filled(100, each(1s, 2s))) == levels_with([])
}

test "the shortest timetable and the largest both have levels" {
  expect levels_with([], Timetable { rate: 1, length: 1us })
    == Levels { early_average: 1, late_lowest: 1 }
  expect levels_with([], Timetable { rate: 100_000_000, length: 24h })
    == Levels { early_average: 5_940_000_000_050, late_lowest: 7_560_000_000_100 }
}

type DelayMs = Int where 0 <= it <= 1000

// The delays repeat to cover all the requests.
test "the levels agree with a count at every quarter of a millisecond" (delays: List<DelayMs>) {
  if delays.is_empty() { return }
  replies = List.filled_by(100, i => i * 10 + delays[i % delays.size]).sorted()
  sizes = List.filled_by(4000, tick => tick / 40 + 1 - replies.count(ms => ms * 4 <= tick))
  watched = sizes[min(replies[0], 500) * 4..]
  quarters = watched.chunks(watched.size / 4).list()
  found = levels_with(replies.map(ms => ms * 1ms))
  expect quarters[1].sum() / quarters[1].size == found.early_average
  expect quarters[3].min() == found.late_lowest
}
