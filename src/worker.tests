import exec { FakeExec, FakeStreams, Script, ScriptStep, Scripts }
import sim
import ./fake_workers { WorkersMachine }

with Exec, Scripts = FakeExec.new(), Net = FakeStreams.new(), Machine = WorkersMachine {}

fn ending_of(script: Script) -> Ending {
  Exec.register("worker", script)
  var worker = Worker.start("worker")
  worker.finish("", 1s).ending
}

test "a worker that ends with its input isn't signaled" {
  code = each(0, 3)
  expect ending_of(Script { steps: [:read_to_end, :sleep(500ms)], code })
    == Ending { status: :exited(code), was_stopped: false }
  expect Exec.signals.is_empty()
}

type Millis = Int where 0 <= it <= 2000

test "a worker that's gone before its grace is up ended by itself" (
  life: Millis,
  trial: Millis,
  grace: Millis,
) {
  sim.set_max_delay(0ms)
  Exec.register("worker", Script { steps: [:sleep(life * 1ms)], code: 3 })
  var worker = Worker.start("worker")
  _ = tasks.sleep(trial * 1ms)
  ending = worker.finish("", grace * 1ms).ending
  if life < trial + grace {
    expect ending == Ending { status: :exited(3), was_stopped: false } and Exec.signals.is_empty()
  }
}

test "a worker can write more than a pipe holds as it ends" {
  expect ending_of(Script { steps: [:read_to_end, :stdout("bye\n".repeat(50_000))] })
    == Ending { status: :exited(0), was_stopped: false }
}

test "a worker that stays gets SIGTERM, and then SIGKILL" {
  expect ending_of(Script { steps: [:sleep(1h)] })
    == Ending { status: :killed(15), was_stopped: true }
  expect ending_of(Script { steps: [:sleep(1h)], ignores_signals: true })
    == Ending { status: :killed(9), was_stopped: true }
}

// The script stands for a helper that's slow to die.
test "a worker whose own process is gone wasn't stopped, though what's left of it is" {
  is_gone = each(true, false)
  Machine.process.answer_next(:failed(if is_gone { :missing } else { :denied }))
  expect ending_of(Script { steps: [:sleep(1500ms)], ignores_signals: true, code: 7 })
    == Ending { status: :exited(7), was_stopped: not is_gone }
  expect Exec.signals.has(:term)
}

test "a worker has its whole grace before each signal" {
  sim.set_max_delay(0ms)
  start = Clock.monotonic()
  _ = ending_of(Script { steps: [:sleep(1h)], ignores_signals: true })
  expect Clock.monotonic() - start == 2s
}

// The rest is more than a pipe holds, and so is what the worker prints before it reads.
test "the rest of a request is written within the grace, and doesn't put off a signal" (
  pause: Millis,
  grace: Millis,
) {
  sim.set_max_delay(0ms)
  rest = "x".repeat(100_000) + "\n"
  steps: List<ScriptStep> = [:sleep(pause * 1ms), :stdout(rest), :read_to_end, :sleep(1h)]
  Exec.register("worker", Script { steps })
  var worker = Worker.start("worker")
  start = Clock.monotonic()
  Finished { ending, taken } = worker.finish(rest, grace * 1ms)
  allowed = max(grace, 10)
  expect Clock.monotonic() - start == allowed * 1ms and ending.was_stopped
  expect Exec.stdin_of(0) == rest[..taken] and ending.was_cut_off == (taken < rest.size)
  if pause != allowed { expect ending.was_cut_off == (pause > allowed) }
}

// A worker's input that's full until it's closed.
type FullInput { closes_at: MonotonicTime }

FullInput is Net {
  fn wait_for_any(self, _to_read: [net.ConnId], _to_write: [net.ConnId]) -> Net.wait_for_any {
    _ = tasks.sleep(@closes_at - Clock.monotonic())
    :ready([0])
  }

  fn write_some(self, _c: net.Conn, _bytes: [u8]) -> Net.write_some {
    if Clock.monotonic() < @closes_at { :sent(0) } else { :closed }
  }

  forward read_some, listen, listen_as, accept, connect, connect_public, read, write
  forward write_pieces, write_counted, peek, wait_for_close, bytes_written, unacked_bytes, peer_key
  forward cancel_on_close, shutdown, cancel_holder, close, reset_on_close, is_open, keep_open
  forward attach_to_task
}

// The worker has the rest of a request to take, and a full input.
fn ending_with(closes_after: Duration, script: Script) -> Ending {
  sim.set_max_delay(0ms)
  Exec.register("worker", script)
  var worker = Worker.start("worker")
  with Net = FullInput { closes_at: Clock.monotonic() + closes_after } {
    worker.finish("x\n", 1s).ending
  }
}

// As when a process that we can't kill holds its input.
test "a worker that exits isn't waited for, even if its input stays open" {
  start = Clock.monotonic()
  expect ending_with(1h, Script { steps: [:sleep(400ms)], code: 7 })
    == Ending { status: :exited(7), was_stopped: false }
  expect Clock.monotonic() - start == 400ms
}

test "a worker that closes its input in its grace has nothing cut off" {
  closes_after = each(0s, 999ms, 1s, 1001ms)
  start = Clock.monotonic()
  expect ending_with(closes_after, Script { steps: [:sleep(1h)] })
    == Ending { status: :killed(15), was_stopped: true, was_cut_off: closes_after > 1s }
  expect Clock.monotonic() - start == 1s
}

test "a worker that survives SIGKILL is given up on" {
  for _ in 0..3 { Exec.wait.answer_next(:timed_out) }
  expect ending_of(Script { steps: [:sleep(1h)] })
    == Ending { status: :unkillable, was_stopped: true }
}

test "output is read as it comes, and then its end" {
  Exec.register("worker", Script { steps: [:read_until("1\n"), :sleep(1s), :stdout("1 ok\n")] })
  var worker = Worker.start("worker")
  var chunk = List<u8>(), output = List<u8>()
  expect worker.write("1\n") == 2
  expect worker.read(edit chunk) and chunk.is_empty()
  while worker.read(edit chunk) {
    output.extend(chunk)
    worker.wait(1h, wants_room: false)
  }

  expect output == "1 ok\n"

  // A process's two pipes needn't close at the same instant.
  expect exec.wait_for_end(worker.child) is :exited(0)
  expect worker.write("2\n") is none
}

test "a worker that can't be started says why" {
  Exec.register("notes.txt", Script { runnable: false })
  expect Worker.start("notes.txt") fails CannotStart { reason: "it isn't a program" }
}
