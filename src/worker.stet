// One running worker and its two pipes. Reads and writes never block, so a worker that has stopped
// reading can't hold up the timetable or the replies.
import clock { Timer }
import exec { Exec, StopResult }
import net { Net }
import tasks
import unix { Machine }
import ./relay { Relay, Screen }

// Dropping a Worker kills it.
pub type Worker {
  child: exec.Child,
  input: net.ConnId,
  output: net.ConnId,
  // What shows its standard error, if it was started with a `tostop_screen`.
  pub readonly stderr_relay: Relay?,
  // All that its input has taken, and all that has been read from its output.
  pub readonly written: ProofOnly<List<u8>> = proof_only([]),
  pub readonly output_read: ProofOnly<List<u8>> = proof_only([]),
}

pub data CannotStart { reason: LogLine }

// `was_stopped` means that its own process outstayed its grace, and was sent SIGTERM. `was_cut_off`
// means that the grace ran out before its input had taken all of its last request.
pub data Ending { status: Status, was_stopped: Bool, was_cut_off: Bool = false }

// A worker is `unkillable` if it was still there after SIGKILL, as on a disk that has hung.
pub type Status = exited(Int) | killed(Int) | unkillable

const read_bytes = 64 << 10

// Its standard error is ours, unless that's a `tostop_screen`. It then gets a terminal of its own.
pub fn Worker.start(command: Command, tostop_screen: Screen? = none) -> Worker {
  claim if succeeds { result.written.is_empty() and result.output_read.is_empty() }

  options = exec.Start {
    input: :pipe,
    output: :pipe,
    error: if tostop_screen is none { :inherit } else { :terminal },
    terminal_modes: tostop_screen?.modes,
    rows: tostop_screen?.rows else 0,
    columns: tostop_screen?.columns else 0,
    // Whatever the worker starts ends with it, and can't slow down the next trial.
    group: :tree(0s),
    ends_group: :after(0s),  // With :at_once, the runtime would log that it had killed them.
    input_permit: exec.any_input(),
  }

  child = match exec.start(command, options) {
    :started(started) => started
    :not_runnable => fail CannotStart { reason: "it isn't a program" }
    :failed(cause) => fail CannotStart { reason: "{cause}" }
  }

  input = Exec.stream(child, :input) else panic("the input is a pipe")
  output = Exec.stream(child, :output) else panic("the output is a pipe")
  stderr_relay = tostop_screen.map(screen => Relay {
    from: Exec.stream(child, :error) else panic("the standard error is a terminal"),
    to: screen.stream,
  })

  Worker { child, input, output, stderr_relay }
}

// Returns how many of the bytes the pipe had room for, or none if the worker has closed its input.
pub fn Worker.write(edit self, bytes: [u8]) -> Int? {
  claim Net.write_some.calls.size == 1 and @output_read == old @output_read
  claim every Net.write_some(_, offered) returned answer {
    offered == bytes and result == if answer is :sent(size) { some(size) } else { none }
  }

  claim if result is some(size) {
    0 <= size <= bytes.size and @written == old @written + bytes[..size]
  } else {
    @written == old @written
  }

  match Net.write_some(@input, bytes) {
    :sent(size) => {
      @written = proof_only(@written + bytes[..size])
      size
    }
    :closed => none
    :secured => panic("a pipe doesn't use TLS")
  }
}

// Replaces `chunk` with the output that has arrived, if any. Returns false at the end of the
// output.
pub fn Worker.read(edit self, edit chunk: List<u8>) -> Bool {
  claim Net.read_some.calls.size == 1
  claim before Net.read_some(_, into, _) { into.is_empty() }
  claim every Net.read_some(_, into, _) returned answer {
    chunk == into and result == (answer is :ok(_))
  }

  claim @output_read == old @output_read + chunk and @written == old @written

  chunk.clear()
  is_open = Net.read_some(@output, edit chunk, read_bytes) is :ok(_)
  @output_read = proof_only(@output_read + chunk)
  is_open
}

// Waits up to `limit` for output, or for room in the pipe if `wants_room`. It may return sooner.
pub fn Worker.wait(self, limit: Duration, wants_room: Bool) {
  claim before Timer.sleep(time) { time == limit }

  inputs: List<net.ConnId> = if wants_room { [@input] } else { [] }

  // A Timer is accurate to microseconds, where a time limit on the wait would add up to a
  // millisecond to every delay.
  tasks.cancel_when(
    () => { _ = Net.wait_for_any([@output], inputs) },
    () => { _ = Timer.sleep(limit) },
  )
}

// `taken` is how many bytes of `rest` the pipe took.
pub data Finished { ending: Ending, taken: Int }

// Writes `rest` and closes the worker's input. If it hasn't ended `grace` after this call began, it
// gets SIGTERM, and after `grace` again SIGKILL. This goes the same way in a canceled task.
pub fn Worker.finish(edit self, rest: [u8], grace: Duration) -> Finished {
  claim 0 <= result.taken <= rest.size and @written == old @written + rest[..result.taken]
  claim @output_read == old @output_read
  claim before Worker.write(to, bytes) {
    to.written + bytes == old @written + rest and Net.close never called
  }

  claim result.taken == rest.size or result.ending.was_cut_off or went_away_first()
  claim if result.ending.was_cut_off { result.taken < rest.size }

  output = @output
  tasks.uncanceled(forever, () => {
    tasks.cancel_when(() => @let_end_or_stop(rest, grace), () => discard(output))
  })
}

// The worker closed its own input, or was seen to have ended before we closed that.
pub spec fn went_away_first() -> Bool {
  Worker.write returned none
    or ((any exec.wait_for_end returned end { end is :exited(_) | :killed(_) })
      and after Net.close returned _ { exec.wait_for_end never called })
}

// A worker's exit is reported a moment after its pipes close, so even one that has crashed needs a
// short wait.
const least_grace = 10ms

fn Worker.let_end_or_stop(edit self, rest: [u8], grace: Duration) -> Finished {
  in_grace = tasks.limit_waits(max(grace, least_grace), () => @let_end(rest))
  has_run_out = in_grace.end is :timed_out
  was_stopped = has_run_out and not @has_exited()
  end = if has_run_out { exec.stop(@child.id(), :term, grace) } else { in_grace.end }
  ending = Ending { status: status_of(end), was_stopped, was_cut_off: in_grace.was_cut_off }
  Finished { ending, taken: in_grace.taken }
}

// What came of a worker's grace. `end` is `timed_out` if that ran out.
data InGrace { taken: Int, was_cut_off: Bool, end: StopResult }

// Writes `rest`, closes the worker's input and waits for it to end, as far as the time allows.
fn Worker.let_end(edit self, rest: [u8]) -> InGrace {
  // A worker's input can outlast it, so a failed write isn't the only sign that it has gone.
  child = @child.id()
  (written, early_end) = tasks.race(() => @write_all(rest), () => exec.wait_for_end(child))
  Net.close(@input)

  is_running = early_end is :timed_out
  end = if is_running { exec.wait_for_end(child) } else { early_end }
  InGrace { taken: written.size, was_cut_off: written.was_canceled and is_running, end }
}

// Names the outcome of the last wait for a worker, after any SIGKILL.
fn status_of(end: StopResult) -> Status {
  match end {
    :exited(code) => :exited(code)
    :killed(signal) => :killed(signal)
    :timed_out => :unkillable
    :gone => panic("nothing else waits for the worker")
  }
}

// A wait also lasts until the worker's helpers are gone, and a large one is slow to die. This asks
// only about its own process.
fn Worker.has_exited(self) -> Bool { Machine.process(Exec.pid(@child)) is :failed(:missing) }

data Written { size: Int, was_canceled: Bool }

// Writes until there's nothing left, the worker closes its input or this task is canceled.
fn Worker.write_all(edit self, bytes: [u8]) -> Written {
  var size = 0
  while size < bytes.size {
    // The write follows even a canceled wait, so that a closed input is seen however late we wake.
    _ = Net.wait_for_any([], [@input])
    size += @write(bytes[size..]) else break
    if size < bytes.size and tasks.is_canceled() { return Written { size, was_canceled: true } }
  }

  Written { size, was_canceled: false }
}

// Reads until it's canceled. Otherwise a worker with more to say would block or die of SIGPIPE,
// and we'd report an ending that we had caused.
fn discard(output: net.ConnId) {
  var chunk = List<u8>()
  while Net.read(output, edit chunk, read_bytes) is :ok(_) and tasks.yield_now() { chunk.clear() }
  _ = tasks.sleep(forever)
}
