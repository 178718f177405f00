fn search_with(range: Range, passes: fn(Rate) -> Bool) -> Search {
  var search = Search(range)
  while search.next_rate() is some(rate) { search.record(Outcome { rate, passed: passes(rate) }) }
  search
}

fn rates_tried(first: Rate, max: Rate, capacity: Int) -> Text {
  search = search_with(Range { first, max, precision: 5 }, rate => rate <= capacity)
  search.outcomes.map(outcome => "{outcome.rate}").join(" ")
}

test rates_tried {
  100, 10_000, 700 => "100 200 400 800 600 700 750 725"
  100, 500, 700    => "100 200 400 500"
  100, 100, 700    => "100"
  100, 500, 30     => "100 50 25 37 31 28 29 30"
  100, 500, 0      => "100 50 25 12 6 3 1"
}

test "a steady worker's limit is found to within the precision" (range: Range, capacity: Rate) {
  limit = min(capacity, range.max)
  expect search_with(range, rate => rate <= capacity).recommended() is some(rate)
    and rate <= limit
    and limit * 100 <= rate * (100 + range.precision)
}

test "an erratic worker's search ends soon, and stays in range" (range: Range, luck: u64) {
  var count = 0
  search = search_with(range, rate => {
    expect rate <= range.max and count < 56
    count += 1
    ((luck >> count) & 1) == 1
  })

  expect search.recommended()
    == search.outcomes.filter(each => each.passed).map(each => each.rate).max()
}
