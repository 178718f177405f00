fn search_with(settings: Settings, passes: fn(Rate) -> Bool) -> Search {
  var search = Search(settings)
  while search.next_rate() is some(rate) { search.record(Outcome { rate, passed: passes(rate) }) }
  search
}

fn rates_tried(first: Rate, max: Rate, capacity: Int) -> Text {
  search = search_with(Settings { first, max, precision: 5 }, rate => rate <= capacity)
  search.outcomes.map(outcome => "{outcome.rate}").join(" ")
}

test rates_tried {
  100, 10_000, 700 => "100 200 400 800 600 700 750 725"
  100, 500, 700    => "100 200 400 500"
  100, 100, 700    => "100"
  100, 500, 30     => "100 50 25 37 31 28 29 30"
  100, 500, 0      => "100 50 25 12 6 3 1"
}

test "a steady worker's limit is found to within the precision" (
  settings: Settings,
  capacity: Rate,
) {
  limit = min(capacity, settings.max)
  search = search_with(settings, rate => rate <= capacity)
  fastest = search.fastest_pass else panic("a steady worker passes some rate")
  expect fastest <= limit and limit * 100 <= fastest * (100 + settings.precision)

  // What's taken off is rounded up, so that what's left is rounded down.
  expect (search.recommended() else 0) == fastest - (fastest * settings.headroom).ceil_div(100)
}

// The rates that are tried, from 100 to at most 1,000, and then the one that's recommended.
fn with_headroom(headroom: Headroom, capacity: Int, also_fails: Int) -> Text {
  settings = Settings { first: 100, max: 1000, precision: 100, headroom }
  search = search_with(settings, rate => rate <= capacity and rate != also_fails)
  tried = search.outcomes.map(outcome => "{outcome.rate}").join(" ")
  "{tried}: " + if search.recommended() is some(rate) { "{rate}" } else { "none" }
}

test with_headroom {
  0, 1000, 0    => "100 200 400 800 1000: 1000"
  20, 1000, 0   => "100 200 400 800 1000: 800"
  15, 1000, 0   => "100 200 400 800 1000 850: 850"
  99, 1000, 0   => "100 200 400 800 1000 10: 10"
  15, 1000, 850 => "100 200 400 800 1000 850: 800"
  99, 1000, 10  => "100 200 400 800 1000 10: none"
  15, 30, 0     => "100 50 25 21: 21"
  99, 30, 0     => "100 50 25: none"
  15, 0, 0      => "100 50 25 12 6 3 1: none"
}

test "an erratic worker's search ends soon, and stays in range" (settings: Settings, luck: u64) {
  var count = 0
  search = search_with(settings, rate => {
    expect rate <= settings.max and count < 56
    count += 1
    ((luck >> count) & 1) == 1
  })

  passes = search.outcomes.filter(each => each.passed).map(each => each.rate)
  fastest = passes.max() else 0
  expect search.recommended()
    == passes.filter(rate => (fastest - rate) * 100 >= fastest * settings.headroom).max()
}

test "headroom adds at most one trial, after all the others" (settings: Settings, luck: u64) {
  plain = search_with(Settings { ..settings, headroom: 0 }, rate => is_lucky(rate, luck)).outcomes
  outcomes = search_with(settings, rate => is_lucky(rate, luck)).outcomes
  expect outcomes[..plain.size] == plain and outcomes.size <= plain.size + 1
}

fn is_lucky(rate: Rate, luck: u64) -> Bool { ((luck >> (rate % 61)) & 1) == 1 }
