// Chooses the rates to try. It doubles the rate until one fails, and then halves the gap between
// the fastest pass and the next failure above it. Last, it tries the rate that leaves the headroom,
// since only a rate that has passed can be recommended.
import ./timetable { Rate }

pub type Precision = Int where 0 <= it <= 100
pub type Headroom = Int where 0 <= it <= 99

// The limit is found when the gap is within `precision` percent of the fastest pass. What's
// recommended is at least `headroom` percent below that pass.
pub data Settings { first: Rate, max: Rate, precision: Precision, headroom: Headroom = 0 }
  where first <= max

pub data Outcome { rate: Rate, passed: Bool }

// Until the limit is found, every new rate lies between the two bounds, so even a worker whose
// results are erratic can't get a pass above a failure. The headroom's trial moves neither bound.
pub type Search {
  pub readonly settings: Settings,
  pub readonly outcomes: List<Outcome> = [],
  pub readonly fastest_pass: Rate? = none,
  // The slowest failure but for the headroom's trial, which may fail below the fastest pass.
  pub readonly bounding_failure: Rate? = none,
}
  claim if @fastest_pass is some(rate) { @outcomes.has(Outcome { rate, passed: true }) }
  claim if @bounding_failure is some(rate) { @outcomes.has(Outcome { rate, passed: false }) }
  claim every outcome in @outcomes {
    if outcome.passed {
      @fastest_pass is some(rate) and outcome.rate <= rate
    } else {
      (@bounding_failure is some(rate) and outcome.rate >= rate)
        or (@has_found_limit() and @ceiling() == outcome.rate)
    }
  }
  claim every a in @outcomes {
    every b in @outcomes {
      if a.rate == b.rate { a.passed == b.passed }
    }
  }
  claim if @fastest_pass is some(low) and @bounding_failure is some(high) { low < high }
  claim every outcome in @outcomes { outcome.rate <= @settings.max }
  claim if @has_found_limit() and @untried_ceiling() is none {
    @outcomes.size <= 54
  } else {
    @outcomes.size + most_trials_left(@fastest_pass, @bounding_failure, @settings.max) <= 53
  }

// The most that it can take to find the limit. At most 26 doublings leave a gap that 26 halvings
// close, and a 27th, which stops at the highest rate, leaves one that 25 do.
spec fn most_trials_left(fastest_pass: Rate?, bounding_failure: Rate?, max: Rate) -> Int {
  match (fastest_pass, bounding_failure) {
    (none, none) => 1 + 26 + 26
    (some(low), none) => if low < max { 26 - halvings(low) + 26 } else { 0 }
    (none, some(high)) => halvings(high) + 26
    (some(low), some(high)) => if high - low > 1 { halvings(high - low - 1) + 1 } else { 0 }
  }
}

// How many times `n` can be halved, rounding down, before it's 1.
spec fn halvings(n: Int) -> Int {
  claim result >= 0
  claim if n >= 1 { (1 << result) <= n < (2 << result) }

  if n <= 1 { 0 } else { halvings(n / 2) + 1 }
}

// Whether `rate` is at least `percent` percent below `pass`.
pub spec fn leaves_headroom(rate: Int, pass: Int, percent: Int) -> Bool {
  (pass - rate) * 100 >= pass * percent
}

pub fn Search.new(settings: Settings) -> Search {
  claim result.settings == settings and result.outcomes.is_empty()

  Search { settings }
}

// Returns none when the search is over.
pub fn Search.next_rate(self) -> Rate? {
  claim if result is some(rate) {
    every outcome in @outcomes { outcome.rate != rate }
  }

  // It always comes to an end, however erratic the results.
  claim if result is some(rate) { rate <= @settings.max and @outcomes.size < 54 }

  // It isn't over until the limit is found and the ceiling has been tried.
  claim if result is none { @has_found_limit() }
  claim if result is none and @ceiling() is some(rate) {
    any outcome in @outcomes { outcome.rate == rate }
  }

  @next_toward_limit() else @untried_ceiling()
}

pub fn Search.has_found_limit(self) -> Bool { @next_toward_limit() is none }

fn Search.next_toward_limit(self) -> Rate? {
  // It doesn't give up early.
  claim if result is none {
    match (@fastest_pass, @bounding_failure) {
      (none, none) => false
      (some(low), none) => low >= @settings.max
      (none, some(high)) => high == 1
      (some(low), some(high)) => high == low + 1 or high * 100 <= low * (100 + @settings.precision)
    }
  }

  match (@fastest_pass, @bounding_failure) {
    (none, none) => @settings.first
    (some(low), none) => if low < @settings.max { min(low * 2, @settings.max) } else { none }
    (none, some(high)) => if high > 1 { high / 2 } else { none }
    (some(low), some(high)) => {
      is_close = high - low <= max(1, low * @settings.precision / 100)
      if is_close { none } else { (low + high) / 2 }
    }
  }
}

// The most that may be recommended, which is the fastest pass less the headroom, rounded down.
// Returns none if nothing has passed, or if that's 0.
pub fn Search.ceiling(self) -> Rate? {
  // It leaves the headroom, and no faster rate does.
  claim if result is some(rate) {
    @fastest_pass is some(fastest) and leaves_headroom(rate, fastest, @settings.headroom)
  }

  claim if @fastest_pass is some(fastest) {
    not leaves_headroom((result else 0) + 1, fastest, @settings.headroom)
  }

  Rate.of((try @fastest_pass) * (100 - @settings.headroom) / 100)
}

fn Search.untried_ceiling(self) -> Rate? {
  rate = try @ceiling()
  if @outcomes.any(outcome => outcome.rate == rate) { none } else { rate }
}

pub fn Search.record(edit self, outcome: Outcome) {
  require @next_rate() == outcome.rate

  claim @outcomes == old @outcomes + [outcome] and @settings == old @settings

  is_for_headroom = @has_found_limit()
  @outcomes.push(outcome)
  if is_for_headroom { return }
  if outcome.passed { @fastest_pass = outcome.rate } else { @bounding_failure = outcome.rate }
}

// The fastest rate that passed and leaves the headroom, or none if none did. It's below the ceiling
// only if that failed, or the search was cut short before trying it.
pub fn Search.recommended(self) -> Rate? {
  // It passed, and nothing slower failed.
  claim if result is some(rate) { @outcomes.has(Outcome { rate, passed: true }) }
  claim if result is some(rate) {
    every outcome in @outcomes { outcome.passed or outcome.rate > rate }
  }

  // It never has less headroom than was asked for, and every faster pass does.
  claim if result is some(rate) {
    @fastest_pass is some(fastest) and leaves_headroom(rate, fastest, @settings.headroom)
  }

  claim every outcome in @outcomes {
    if outcome.passed and outcome.rate > (result else 0) {
      @fastest_pass is some(fastest)
        and not leaves_headroom(outcome.rate, fastest, @settings.headroom)
    }
  }

  // With no headroom, it's the fastest pass.
  claim if @settings.headroom == 0 {
    (result is none) == @outcomes.all(outcome => not outcome.passed)
  }

  claim if @settings.headroom == 0 and result is some(rate) {
    every outcome in @outcomes { outcome.passed == (outcome.rate <= rate) }
  }

  // Once the search is over, it's the ceiling itself, unless that failed.
  claim if @next_rate() is none and @ceiling() is some(rate) {
    result == rate or @outcomes.has(Outcome { rate, passed: false })
  }

  ceiling = try @ceiling()
  passes = @outcomes.filter(outcome => outcome.passed and outcome.rate <= ceiling)
  passes.map(outcome => outcome.rate).max()
}
