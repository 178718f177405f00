import ./backlog { LowPoints }
import ./ledger { Counts }

// The four requests are due at 0ms, 250ms, 500ms and 750ms.
fn all_sent() -> Meter {
  var meter = Meter(Timetable { rate: 4, length: 1s }, Target { percentile: 75, max_delay: 100ms })
  for _ in 0..4 { meter.record_sent() }
  meter
}

test "a reply that's exactly at the limit is on time, and a microsecond later it isn't" {
  var meter = all_sent()
  for (number, now) in [(1, 100ms), (2, 350_001us), (4, 760ms), (3, 900ms)] {
    meter.record_line(number, now)
  }

  expect meter.measurements() == Measurements {
    evidence: Evidence {
      counts: Counts { answered: 4, unanswered: 0, unsent: 0 },
      on_time: 2,
      backlog: LowPoints { early: 0, late: 0 },
    },
    median: 100ms,
    tail: 101ms,
    slowest: 400ms,
    strays: 0,
  }
}

test "missing replies don't flatter the percentiles, and stray lines don't stand in for them" {
  var meter = all_sent()
  meter.record_line(1, 1ms)
  meter.record_line(1, 2ms)
  meter.record_line(none, 3ms)
  meter.record_line(2, 252ms)
  meter.record_line(5, 253ms)
  expect meter.measurements() == Measurements {
    evidence: Evidence {
      counts: Counts { answered: 2, unanswered: 2, unsent: 0 },
      on_time: 2,
      backlog: LowPoints { early: 0, late: 2 },
    },
    median: 2ms,
    tail: none,
    slowest: none,
    strays: 3,
  }
}
