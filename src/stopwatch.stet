// A timetable's own time, which is 0 when its first request is due, and negative before that.

pub type Stopwatch { pub readonly start: MonotonicTime, pub readonly latest: Duration }
  claim every method { @start == old @start and @latest >= old @latest }

// It reaches 0 after `lead`.
pub fn Stopwatch.new(lead: Duration) -> Stopwatch {
  claim last Clock.monotonic returned time
    and result.start == time + lead
    and result.latest == time - result.start

  now = Clock.monotonic()
  start = now + lead
  Stopwatch { start, latest: now - start }
}

pub fn Stopwatch.read(edit self) -> Duration {
  claim last Clock.monotonic returned time and result == time - @start and @latest == result

  now = Clock.monotonic() - @start
  if now < @latest { panic("the monotonic clock went backward") }
  @latest = now
  now
}

// A new stopwatch, which reaches 0 when this one reaches `time`, or now if that has passed.
pub fn Stopwatch.restarted_at(self, time: Duration) -> Stopwatch {
  claim last Stopwatch.read returned now
    and now >= @latest
    and result.start == @start + max(now, time)
    and result.latest == now - max(now, time)

  var current = copy self
  now = current.read()
  zero = max(now, time)
  Stopwatch { start: @start + zero, latest: now - zero }
}
