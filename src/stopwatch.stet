// A trial's own time, which is 0 when its first request is due.

pub type Stopwatch { pub readonly start: MonotonicTime, pub readonly latest: Duration = 0s }
  claim @latest >= 0s
  claim every method { @start == old @start and @latest >= old @latest }

pub fn Stopwatch.new() -> Stopwatch {
  claim last Clock.monotonic returned time and result.start == time and result.latest == 0s

  Stopwatch { start: Clock.monotonic() }
}

pub fn Stopwatch.read(edit self) -> Duration {
  claim last Clock.monotonic returned time and result == time - @start and @latest == result

  now = Clock.monotonic() - @start
  if now < @latest { panic("the monotonic clock went backward") }
  @latest = now
  now
}
