// When each request of a trial or a warm-up is due. Each has a timetable of its own, whose requests
// are numbered from 1, and whose times are measured from when the first is due.

// These upper limits keep a rate times a length, in microseconds, within 64 bits.
pub type Rate = Int where 1 <= it <= 100_000_000
pub type Length = Duration where 0s < it <= 24h, "has to be above 0s and at most 24h"

pub type Pause = Duration where it >= 0s, "can't be negative"

const micros_per_second = 1_000_000

// `rate` is in requests a second.
pub data Timetable { rate: Rate, length: Length }

// How many requests are due before the timetable ends.
pub fn Timetable.total(self) -> Int {
  // It's the rate times the length, rounded up.
  claim (result - 1) * 1_000_000 < @rate * @length.micros() <= result * 1_000_000
  claim result >= 1

  (@rate * @length.micros()).ceil_div(micros_per_second)
}

pub fn Timetable.due_at(self, number: Int) -> Duration {
  require 1 <= number <= @total()

  // Each time is rounded down to a microsecond by itself, so the timetable doesn't drift.
  claim result.micros() * @rate <= (number - 1) * 1_000_000 < (result.micros() + 1) * @rate
  claim 0s <= result < @length and result.micros() == @due_micros(number)

  ((number - 1) * micros_per_second / @rate) * 1us
}

// How many requests are due at `time` or before it.
pub fn Timetable.due_by(self, time: Duration) -> Int {
  claim 0 <= result <= @total()
  claim every number in 1..=@total() { (number <= result) == (@due_at(number) <= time) }
  claim result == @due_count(time.micros())

  if time < 0s { return 0 }
  if time >= @length { return @total() }
  ((time.micros() + 1) * @rate).ceil_div(micros_per_second)
}

pub fn Timetable.is_in_second_half(self, due: Duration) -> Bool { due * 2 >= @length }

// `due_at` and `due_by` for proofs, in microseconds.
pub spec fn Timetable.due_micros(self, number: Int) -> Int { (number - 1) * 1_000_000 / @rate }

pub spec fn Timetable.due_count(self, micros: Int) -> Int {
  if micros < 0 { return 0 }
  (min(micros + 1, @length.micros()) * @rate).ceil_div(1_000_000)
}
