import exec { Exec, FakeExec, FakeStreams, Script, Scripts }
import ./ledger { Counts }

with Exec, Scripts = FakeExec.new(), Net = FakeStreams.new()

// A worker's input that takes the first request, and is then closed.
type ClosingInput {}

ClosingInput is Net {
  fn write_some(self, _c: net.Conn, bytes: [u8]) -> Net.write_some {
    if bytes == "1\n" { :sent(bytes.size) } else { :closed }
  }

  forward read_some, wait_for_any, listen, listen_as, accept, connect, connect_public, read, write
  forward write_pieces, write_counted, peek, wait_for_close, bytes_written, unacked_bytes, peer_key
  forward cancel_on_close, shutdown, cancel_holder, close, reset_on_close, is_open, keep_open
  forward attach_to_task
}

// The second request is due at 500ms, and finds the input closed.
test "a worker that closes its input has hung up, and its replies still count" {
  Exec.register("worker", Script { steps: [:sleep(1s), :stdout("1\n"), :sleep(1h)] })
  var worker = Worker.start("worker")
  target = Target { percentile: 99, max_delay: 1s }
  var feeder =
    Feeder(Timetable { rate: 2, length: 2s }, target, message: none, startup: 0s, deadline: 3s)
  with Net = ClosingInput {} { feeder.feed(edit worker) }
  expect feeder.hung_up
  expect feeder.meter.ledger.counts() == Counts { answered: 1, unanswered: 0, unsent: 3 }
}
