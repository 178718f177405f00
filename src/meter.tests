import random
import ./backlog { Levels }
import ./ledger { Counts }
import ./timetable { Length, Rate }
import ./verdict { Verdict, judge }

// The four requests are due at 0ms, 250ms, 500ms and 750ms.
fn all_sent() -> Meter {
  target = Target { percentile: 75, max_delay: 100ms }
  var meter = Meter(Timetable { rate: 4, length: 1s }, target, deadline: 2s)
  meter.record_sent(4)
  meter
}

test "a reply that's exactly at the limit is on time, and a microsecond later it isn't" {
  var meter = all_sent()
  for (number, now) in [(1, 100ms), (2, 350_001us), (4, 760ms), (3, 900ms)] {
    meter.record_line(number, now)
  }

  expect meter.measurements() == Measurements {
    evidence: Evidence {
      counts: Counts { answered: 4, unanswered: 0, unsent: 0 },
      on_time: 2,
      backlog: Levels { early_average: 0, late_lowest: 0 },
    },
    median: 100ms,
    tail: 101ms,
    slowest: 400ms,
    strays: 0,
  }
}

test "missing replies don't flatter the percentiles, and stray lines don't stand in for them" {
  var meter = all_sent()
  meter.record_line(1, 1ms)
  meter.record_line(1, 2ms)
  meter.record_line(none, 3ms)
  meter.record_line(2, 252ms)
  meter.record_line(5, 253ms)
  expect meter.measurements() == Measurements {
    evidence: Evidence {
      counts: Counts { answered: 2, unanswered: 2, unsent: 0 },
      on_time: 2,
      backlog: Levels { early_average: 0, late_lowest: 2 },
    },
    median: 2ms,
    tail: none,
    slowest: none,
    strays: 3,
  }
}

test "a line counts at the deadline, and a microsecond later is neither a reply nor a stray" {
  var meter = all_sent()
  meter.record_line(1, 2s)
  meter.record_line(2, 2s + 1us)
  meter.record_line(none, 2s + 1us)
  expect meter.ledger.counts() == Counts { answered: 1, unanswered: 3, unsent: 0 }
  expect meter.strays == 0
}

test "after earlier requests, the numbers go on from theirs, and a reply to one is a stray" {
  target = Target { percentile: 100, max_delay: 100ms }
  var meter = Meter(Timetable { rate: 2, length: 1s }, target, deadline: 2s, earlier: 10)
  meter.record_sent(2)
  for number in [1, 10, 13, Int.min_value(), 12] { meter.record_line(number, 507ms) }
  expect meter.ledger.counts() == Counts { answered: 1, unanswered: 1, unsent: 0 }
  expect meter.measurements().median == 7ms and meter.strays == 4
}

// One request's reply is a microsecond late, and the others are exactly at the limit.
fn ends_on_time_despite(late: Int, rate: Rate, length: Length) -> Bool {
  timetable = Timetable { rate, length }
  var meter = Meter(timetable, Target { percentile: 100, max_delay: 1ms }, deadline: 1h)
  meter.record_sent(timetable.total())
  for number in 1..=timetable.total() {
    meter.record_line(number, timetable.due_at(number) + 1ms + Int(number == late) * 1us)
  }

  meter.ended_on_time()
}

// At 4 a second, the third request is due at 500ms. The last two rows have just one request.
test ends_on_time_despite {
  2, 4, 1s          => true
  3, 4, 1s          => false
  4, 4, 1s          => false
  3, 4, 1_000_001us => true
  1, 2, 1s          => true
  1, 1, 1s          => false
  1, 1, 1us         => false
}

// Judges a trial in which every request is answered, the nth at `reply_times[n - 1]`.
fn verdict_on(timetable: Timetable, reply_times: [Duration]) -> Verdict {
  var meter = Meter(timetable, Target { percentile: 100, max_delay: 24h }, deadline: 24h)
  meter.record_sent(reply_times.size)
  for index in List.filled_by(reply_times.size, i => i).sorted_by(i => reply_times[i]) {
    meter.record_line(index + 1, reply_times[index])
  }

  judge(meter.measurements().evidence, 100)
}

type Percent = Int where 0 <= it <= 100

// Waits that hold up no other request, and are spread evenly.
data Lookups { least: Percent, spread: Percent, seed: Int }

// The least is up to half of the timetable, and they vary by up to a fifteenth of the rest.
fn Lookups.wait(self, length: Duration, index: Int) -> Duration {
  least = length / 2 * @least / 100
  spread = (length - least) / 15 * @spread / 100
  var rng = random.stream(@seed, index)
  least + rng.between(0, spread.micros()) * 1us
}

type TestRate = Int where 1 <= it <= 1000
type Seconds = Int where 1 <= it <= 10

fn passes_with_no_queue(rate: TestRate, seconds: Seconds, lookups: Lookups) -> Bool {
  timetable = Timetable { rate, length: seconds * 1s }
  times = List.filled_by(
    timetable.total(),
    i => timetable.due_at(i + 1) + lookups.wait(timetable.length, i),
  )

  verdict_on(timetable, times).passes()
}

test "a worker with no queue passes" (rate: TestRate, seconds: Seconds, lookups: Lookups) {
  expect passes_with_no_queue(rate, seconds, lookups)
}

test passes_with_no_queue {
  203, 4, Lookups { least: 0, spread: 32, seed: 5 }                  => true
  2, 7, Lookups { least: 97, spread: 65, seed: 4053045307174265810 } => true
  1000, 5, Lookups { least: 100, spread: 100, seed: 0 }              => true
}

// It's offered `excess` percent more than its `capacity` a second. It pauses once, `pause_at`
// percent of the way through its requests. If it `sprints`, it clears its queue at once when no
// more requests come.
data Overloaded {
  capacity: Capacity,
  excess: Excess,
  pause: PauseMs,
  pause_at: Percent,
  sprints: Bool,
}

type Capacity = Int where 100 <= it <= 1000
type Excess = Int where 10 <= it <= 100
type PauseMs = Int where 0 <= it <= 300

test "a worker that falls steadily behind fails, though every reply is on time" (
  worker: Overloaded,
  lookups: Lookups,
) {
  timetable = Timetable { rate: worker.capacity * (100 + worker.excess) / 100, length: 5s }
  times = List.filled_by(timetable.total(), i => {
    has_paused = i * 100 >= timetable.total() * worker.pause_at
    done = 1s * (i + 1) / worker.capacity + Int(has_paused) * worker.pause * 1ms
    reply = done + lookups.wait(timetable.length, i)
    if worker.sprints { min(reply, timetable.length) } else { reply }
  })

  expect verdict_on(timetable, times)
    == Verdict { has_missing: false, is_slow: false, is_growing: true }
}
