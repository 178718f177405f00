test "requests are evenly spaced, and the first is due at once" {
  timetable = Timetable { rate: 3, length: 1.5s }
  expect timetable.total() == 5
  expect [1, 2, 3, 4, 5].map(number => timetable.due_at(number))
    == [0s, 333_333us, 666_666us, 1s, 1_333_333us]
  expect [-1us, 0s, 333_332us, 333_333us, 1s, 1h].map(time => timetable.due_by(time))
    == [0, 1, 1, 2, 4, 5]
}

test "several requests can be due in the same microsecond" {
  timetable = Timetable { rate: 2_500_000, length: 1s }
  expect timetable.due_by(0s) == 3 and timetable.due_by(1us) == 5
}

test "the smallest and the largest timetables" {
  expect Timetable { rate: 1, length: 1us }.total() == 1

  largest = Timetable { rate: 100_000_000, length: 24h }
  expect largest.total() == 8_640_000_000_000
  expect largest.due_at(largest.total()) == 24h - 1us
  expect largest.due_by(24h - 1us) == largest.total()
}
