fn flawless(total: Int) -> Evidence {
  Evidence {
    counts: Counts { answered: total, unanswered: 0, unsent: 0 },
    on_time: total,
    backlog: Levels { early_average: 0, late_lowest: 0 },
  }
}

test "one missing reply fails a rate, whether or not its request was sent" {
  unsent = each(0, 1)
  counts = Counts { answered: 9999, unanswered: 1 - unsent, unsent }
  expect judge(Evidence { ..flawless(10_000), counts, on_time: 9999 }, 99)
    == Verdict { has_missing: true, is_slow: false, is_growing: false }
}

fn passes_with_late(total: Int, late: Int, percentile: Percentile) -> Bool {
  judge(Evidence { ..flawless(total), on_time: total - late }, percentile).passes()
}

test passes_with_late {
  1000, 10, 99                 => true
  1000, 11, 99                 => false
  1000, 1, 99.9                => true
  1000, 2, 99.9                => false
  1000, 1, 100                 => false
  99, 1, 99                    => false
  1, 0, 100                    => true
  1, 1, 0.001                  => false
  8_640_000_000_000, 0, 99.999 => true
}

fn passes_with_backlog(total: Int, early_average: Int, late_lowest: Int) -> Bool {
  judge(Evidence { ..flawless(total), backlog: Levels { early_average, late_lowest } }, 99).passes()
}

test passes_with_backlog {
  50, 0, 1         => true
  50, 0, 2         => false
  10_000, 500, 510 => true
  10_000, 500, 511 => false
  10_000, 500, 0   => true
}
