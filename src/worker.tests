import exec { FakeExec, FakeStreams, Script, Scripts }
import sim

with Exec, Scripts = FakeExec.new(), Net = FakeStreams.new()

fn ending_of(script: Script) -> Ending {
  Exec.register("worker", script)
  Worker.start("worker").finish(1s)
}

test "a worker that ends with its input isn't signaled" {
  code = each(0, 3)
  expect ending_of(Script { steps: [:read_to_end, :sleep(500ms)], code })
    == Ending { status: :exited(code), was_stopped: false }
  expect Exec.signals.is_empty()
}

type Millis = Int where 0 <= it <= 2000

test "a worker that's gone before its grace is up ended by itself" (
  life: Millis,
  trial: Millis,
  grace: Millis,
) {
  sim.set_max_delay(0ms)
  Exec.register("worker", Script { steps: [:sleep(life * 1ms)], code: 3 })
  worker = Worker.start("worker")
  _ = tasks.sleep(trial * 1ms)
  ending = worker.finish(grace * 1ms)
  if life < trial + grace {
    expect ending == Ending { status: :exited(3), was_stopped: false } and Exec.signals.is_empty()
  }
}

test "a worker can write more than a pipe holds as it ends" {
  expect ending_of(Script { steps: [:read_to_end, :stdout("bye\n".repeat(50_000))] })
    == Ending { status: :exited(0), was_stopped: false }
}

test "a worker that stays gets SIGTERM, and then SIGKILL" {
  expect ending_of(Script { steps: [:sleep(1h)] })
    == Ending { status: :killed(15), was_stopped: true }
  expect ending_of(Script { steps: [:sleep(1h)], ignores_signals: true })
    == Ending { status: :killed(9), was_stopped: true }
}

test "a worker has its whole grace before each signal" {
  sim.set_max_delay(0ms)
  start = Clock.monotonic()
  _ = ending_of(Script { steps: [:sleep(1h)], ignores_signals: true })
  expect Clock.monotonic() - start == 2s
}

test "a worker that survives SIGKILL is given up on" {
  for _ in 0..2 { Exec.wait.answer_next(:timed_out) }
  expect ending_of(Script { steps: [:sleep(1h)] })
    == Ending { status: :unkillable, was_stopped: true }
}

test "output is read as it comes, and then its end" {
  Exec.register("worker", Script { steps: [:read_until("1\n"), :sleep(1s), :stdout("1 ok\n")] })
  var worker = Worker.start("worker")
  var chunk = List<u8>(), output = List<u8>()
  expect worker.write("1\n") == 2
  expect worker.read(edit chunk) and chunk.is_empty()
  while worker.read(edit chunk) {
    output.extend(chunk)
    worker.wait(1h, wants_room: false)
  }

  expect output == "1 ok\n"

  // A process's two pipes needn't close at the same instant.
  expect exec.wait_for_end(worker.child) is :exited(0)
  expect worker.write("2\n") is none
}

test "a worker that can't be started says why" {
  Exec.register("notes.txt", Script { runnable: false })
  expect Worker.start("notes.txt") fails CannotStart { reason: "it isn't a program" }
}
