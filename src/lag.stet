// Measures how far this program fell behind the timetable through no fault of the worker's, as it
// does if the rate is beyond it or the machine stalls. That time still counts as delay, so the
// report has to say when a failure may be ours.

pub type Lag {
  pub readonly worst: Duration = 0s,
  // How long the pipe has been full, in all, since the sending was last up to date.
  excused: Duration = 0s,
  full_since: Duration? = none,
}

pub fn Lag.new() -> Lag { Lag {} }

// Records that the next request to be sent is due at `due`, which may be after `now`.
pub fn Lag.record_next(edit self, due: Duration, now: Duration) {
  if @full_since.take() is some(since) { @excused += now - since }
  @worst = max(@worst, now - due - @excused)
}

// Replies that are read past the deadline are lost, and a full pipe is no excuse for missing it.
pub fn Lag.record_deadline(edit self, deadline: Duration, now: Duration) {
  @worst = max(@worst, now - deadline)
}

// The pipe counts as full until the next call of `record_next`.
pub fn Lag.record_full_pipe(edit self, now: Duration) { @full_since = now }

pub fn Lag.record_up_to_date(edit self) { @excused = 0s }

test "a full pipe excuses only the requests that it held back" {
  var lag = Lag()
  lag.record_full_pipe(now: 1s)
  lag.record_next(due: 1s, now: 3s)
  expect lag.worst == 0s
  lag.record_next(due: 1.1s, now: 3.3s)
  expect lag.worst == 200ms

  lag.record_up_to_date()
  lag.record_next(due: 4s, now: 4.5s)
  expect lag.worst == 500ms
}
