// Request n is due at (n - 1) * 10ms.
const hundred_requests = Timetable { rate: 100, length: 1s }

fn low_points_with(reply_times: [Duration]) -> LowPoints {
  var backlog = Backlog(hundred_requests)
  for index, time in reply_times { backlog.record_reply(time, index + 1) }
  backlog.low_points()
}

test "a worker that keeps up has the same low points, even if each reply takes a while" {
  expect low_points_with(List.filled_by(100, i => i * 10ms + 1ms))
    == LowPoints { early: 0, late: 0 }
  expect low_points_with(List.filled_by(100, i => i * 10ms + 55ms))
    == LowPoints { early: 5, late: 5 }
}

test "a pause doesn't raise the low point, even at the very end" {
  times = List.filled_by(100, i => if i < 85 { i * 10ms + 1ms } else { 1.2s })
  expect low_points_with(times) == LowPoints { early: 0, late: 0 }
}

test "the low point rises for a worker that's too slow, or that never answers" {
  expect low_points_with(List.filled_by(100, i => (i + 1) * 12ms))
    == LowPoints { early: 5, late: 13 }
  expect low_points_with([]) == LowPoints { early: 26, late: 76 }
}

type DelayMs = Int where 0 <= it <= 1000

// The delays repeat to cover all the requests.
test "the low points agree with a count at every millisecond" (delays: List<DelayMs>) {
  if delays.is_empty() { return }
  replies = List.filled_by(100, i => i * 10 + delays[i % delays.size]).sorted()
  sizes = List.filled_by(1000, ms => ms / 10 + 1 - replies.count(reply => reply <= ms))
  found = low_points_with(replies.map(ms => ms * 1ms))
  expect sizes[250..500].min() == found.early and sizes[750..].min() == found.late
}
