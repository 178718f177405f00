fn histogram(samples: [Duration]) -> Delays {
  var delays = Delays()
  for sample in samples { delays.add(sample) }
  delays
}

test "a delay is rounded up to three digits" {
  delays = histogram([12_341us, 0s, 999us, 1001us, 99_950us, 100ms, 1_234_567us])
  expect [1, 2, 3, 4, 5, 6, 7].filter_map(count => delays.covering(count))
    == [0s, 999us, 1010us, 12_400us, 100ms, 100ms, 1.24s]
}

test "replies that never came have no delay" {
  expect histogram([]).covering(1) is none
  expect histogram([1ms, 2ms]).covering(3) is none
}

type Delay = Duration where it >= 0s

test "it's within 1% above a sorted list" (samples: List<Delay>) {
  var delays = Delays()
  for sample in samples { delays.add(sample) }
  for index, exact in samples.sorted() {
    expect delays.covering(index + 1) is some(shown) and exact <= shown <= exact + exact / 100
  }
}
