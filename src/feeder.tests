import exec { Exec, FakeExec, FakeStreams, Script, ScriptStep, Scripts }
import sim
import ./ledger { Counts }

with Exec, Scripts = FakeExec.new(), Net = FakeStreams.new()

// A worker's input that takes the first request, and is then closed.
type ClosingInput {}

ClosingInput is Net {
  fn write_some(self, _c: net.Conn, bytes: [u8]) -> Net.write_some {
    if bytes == "1\n" { :sent(bytes.size) } else { :closed }
  }

  forward read_some, wait_for_any, listen, listen_as, accept, connect, connect_public, read, write
  forward write_pieces, write_counted, peek, wait_for_close, bytes_written, unacked_bytes, peer_key
  forward cancel_on_close, shutdown, cancel_holder, close, reset_on_close, is_open, keep_open
  forward attach_to_task
}

// The second request is due at 500ms, and finds the input closed.
test "a worker that closes its input has hung up, and its replies still count" {
  Exec.register("worker", Script { steps: [:sleep(1s), :stdout("1\n"), :sleep(1h)] })
  var worker = Worker.start("worker")
  target = Target { percentile: 99, max_delay: 1s }
  var feeder =
    Feeder(Timetable { rate: 2, length: 2s }, target, message: none, startup: 0s, deadline: 3s)
  with Net = ClosingInput {} { feeder.feed(edit worker) }
  expect feeder.hung_up
  expect feeder.meter.ledger.counts() == Counts { answered: 1, unanswered: 0, unsent: 3 }
}

// Feeds a worker two timetables, each of one request and one second. A Script's output is only seen
// every 10ms.
fn feed_twice(steps: List<ScriptStep>) -> (Feeder, Feeder) {
  sim.set_max_delay(0ms)
  Exec.register("worker", Script { steps })
  var worker = Worker.start("worker")
  timetable = Timetable { rate: 1, length: 1s }
  target = Target { percentile: 99, max_delay: 100ms }
  var first = Feeder(timetable, target, message: "hi", startup: 0s, deadline: 3s)
  first.feed(edit worker)
  var second = first.followed_by(timetable, deadline: 2s)
  second.feed(edit worker)
  (first, second)
}

test "the next timetable begins when the first one's time is over and it's all answered" {
  (work, expected) = each((10ms, 1s), (1s, 1s), (1500ms, 1500ms))
  (first, second) = feed_twice([
    :read_until("1 hi\n"),
    :sleep(work),
    :stdout("1\n"),
    :read_until("2 hi\n"),
    :sleep(20ms),
    :stdout("2\n"),
  ])

  expect second.stopwatch.start - first.stopwatch.start == expected
  expect first.meter.measurements().slowest == work and second.meter.measurements().slowest == 20ms
}

test "a line that's split between two timetables is still one line" {
  (first, second) = feed_twice([
    :read_until("1 hi\n"),
    :stdout("1\nloaded "),
    :read_until("2 hi\n"),
    :stdout("2\n"),
    :sleep(1h),
  ])

  expect first.meter.measurements().strays == 0 and second.meter.measurements().strays == 1
  expect second.meter.ledger.counts() == Counts { answered: 0, unanswered: 1, unsent: 0 }
}
