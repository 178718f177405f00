// One running worker and its two pipes. Reads and writes never block, so a worker that has stopped
// reading can't hold up the timetable or the replies.
import clock { Timer }
import exec { Exec }
import net { Net }
import tasks

// Dropping a Worker kills it.
pub type Worker {
  child: exec.Child,
  input: net.ConnId,
  output: net.ConnId,
  // All that its input has taken, and all that has been read from its output.
  pub readonly written: ProofOnly<List<u8>> = proof_only([]),
  pub readonly output_read: ProofOnly<List<u8>> = proof_only([]),
}

pub data CannotStart { reason: LogLine }

// `was_stopped` means that it outstayed the end of its input, and was sent SIGTERM.
pub data Ending { status: Status, was_stopped: Bool }

// A worker is `unkillable` if it was still there after SIGKILL, as on a disk that has hung.
pub type Status = exited(Int) | killed(Int) | unkillable

const read_bytes = 64 << 10

pub fn Worker.start(command: Command) -> Worker {
  claim if succeeds { result.written.is_empty() and result.output_read.is_empty() }

  options = exec.Start {
    input: :pipe,
    output: :pipe,
    error: :inherit,
    // Whatever the worker starts ends with it, and can't slow down the next trial.
    group: :tree(0s),
    input_permit: exec.any_input(),
  }

  child = match exec.start(command, options) {
    :started(started) => started
    :not_runnable => fail CannotStart { reason: "it isn't a program" }
    :failed(cause) => fail CannotStart { reason: "{cause}" }
  }

  input = Exec.stream(child, :input) else panic("the input is a pipe")
  output = Exec.stream(child, :output) else panic("the output is a pipe")
  Worker { child, input, output }
}

// Returns how many of the bytes the pipe had room for, or none if the worker has closed its input.
pub fn Worker.write(edit self, bytes: [u8]) -> Int? {
  claim Net.write_some.calls.size == 1 and @output_read == old @output_read
  claim every Net.write_some(_, offered) returned answer {
    offered == bytes and result == if answer is :sent(size) { some(size) } else { none }
  }

  claim if result is some(size) {
    0 <= size <= bytes.size and @written == old @written + bytes[..size]
  } else {
    @written == old @written
  }

  match Net.write_some(@input, bytes) {
    :sent(size) => {
      @written = proof_only(@written + bytes[..size])
      size
    }
    :closed => none
    :secured => panic("a pipe doesn't use TLS")
  }
}

// Replaces `chunk` with the output that has arrived, if any. Returns false at the end of the
// output.
pub fn Worker.read(edit self, edit chunk: List<u8>) -> Bool {
  claim Net.read_some.calls.size == 1
  claim before Net.read_some(_, into, _) { into.is_empty() }
  claim every Net.read_some(_, into, _) returned answer {
    chunk == into and result == (answer is :ok(_))
  }

  claim @output_read == old @output_read + chunk and @written == old @written

  chunk.clear()
  is_open = Net.read_some(@output, edit chunk, read_bytes) is :ok(_)
  @output_read = proof_only(@output_read + chunk)
  is_open
}

// Waits up to `limit` for output, or for room in the pipe if `wants_room`. It may return sooner.
pub fn Worker.wait(self, limit: Duration, wants_room: Bool) {
  claim before Timer.sleep(time) { time == limit }

  inputs: List<net.ConnId> = if wants_room { [@input] } else { [] }

  // A Timer is accurate to microseconds, where a time limit on the wait would add up to a
  // millisecond to every delay.
  tasks.cancel_when(
    () => { _ = Net.wait_for_any([@output], inputs) },
    () => { _ = Timer.sleep(limit) },
  )
}

// Closes the worker's input. If it hasn't ended after `grace` it gets SIGTERM, and after `grace`
// again SIGKILL. This goes the same way in a canceled task.
pub fn Worker.finish(take self, grace: Duration) -> Ending {
  output = @output
  Net.close(@input)
  tasks.uncanceled(forever, () => {
    tasks.cancel_when(() => wait_or_stop(@child, grace), () => discard(output))
  })
}

// A worker's exit is reported a moment after its pipes close, so even one that has crashed needs a
// short wait.
const least_grace = 10ms

fn wait_or_stop(child: exec.Child, grace: Duration) -> Ending {
  var result = tasks.limit_waits(max(grace, least_grace), () => exec.wait_for_end(child))
  was_stopped = result is :timed_out
  if was_stopped { result = exec.stop(child, :term, grace) }
  status: Status = match result {
    :exited(code) => :exited(code)
    :killed(signal) => :killed(signal)
    :timed_out => :unkillable
    :gone => panic("nothing else waits for the worker")
  }

  Ending { status, was_stopped }
}

// Reads until it's canceled. Otherwise a worker with more to say would block or die of SIGPIPE,
// and we'd report an ending that we had caused.
fn discard(output: net.ConnId) {
  var chunk = List<u8>()
  while Net.read(output, edit chunk, read_bytes) is :ok(_) and tasks.yield_now() { chunk.clear() }
  _ = tasks.sleep(forever)
}
