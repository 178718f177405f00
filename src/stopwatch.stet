// A timetable's own time, which is 0 when its first request is due, and negative before that.

pub type Stopwatch { pub readonly start: MonotonicTime, pub readonly latest: Duration }
  claim every method { @start == old @start and @latest >= old @latest }

// It reaches 0 after `lead`.
pub fn Stopwatch.new(lead: Duration) -> Stopwatch {
  claim last Clock.monotonic returned time
    and result.start == time + lead
    and result.latest == time - result.start

  now = Clock.monotonic()
  start = now + lead
  Stopwatch { start, latest: now - start }
}

// It reaches 0 at `earliest`, or now if that has passed.
pub fn Stopwatch.not_before(earliest: MonotonicTime) -> Stopwatch {
  claim last Clock.monotonic returned time
    and result.start == max(time, earliest)
    and result.latest == time - result.start

  now = Clock.monotonic()
  start = max(now, earliest)
  Stopwatch { start, latest: now - start }
}

pub fn Stopwatch.read(edit self) -> Duration {
  claim last Clock.monotonic returned time and result == time - @start and @latest == result

  now = Clock.monotonic() - @start
  if now < @latest { panic("the monotonic clock went backward") }
  @latest = now
  now
}
