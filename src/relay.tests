import exec { FakeExec, FakeStreams, Script, ScriptStep, Scripts }
import sim

with Exec, Scripts = FakeExec.new(), Net = FakeStreams.new()

// Relays what the steps print while `f` runs, to a screen that takes nothing until `pause` is over.
// Returns what the screen got.
fn shown_during(steps: List<ScriptStep>, pause: Duration, f: fn()) -> Text {
  sim.set_max_delay(0ms)
  Exec.register("screen", Script { steps: [:sleep(pause), :read_to_end] })
  Exec.register("worker", Script { steps })
  piped = exec.Start { input: :pipe, output: :pipe, input_permit: exec.any_input() }
  :started(screen) = exec.start("screen", piped) else panic("it's registered")
  :started(worker) = exec.start("worker", piped) else panic("it's registered")
  from = Exec.stream(worker, :output) else panic("the output is a pipe")
  to = Exec.stream(screen, :input) else panic("the input is a pipe")
  copy_during(Relay { from, to }, () => f())
  Exec.stdin_of(0)
}

test "a screen that's paused for a while still gets a long log, whole and in order" {
  log = List.filled_by(50_000, index => "{index}\n").join("")
  expect shown_during([:stdout(log)], each(0s, 3s, 5500ms), () => { _ = tasks.sleep(5s) }) == log
}

test "what a worker logs after a cancel is still shown" {
  shown = tasks.cancel_when(
    () => shown_during([:sleep(2s), :stdout("bye\n".repeat(50_000))], 0s, () => {
      tasks.uncanceled(forever, () => { _ = tasks.sleep(3s) })
      expect Exec.stdin_of(0).size == 200_000
    }),
    () => { _ = tasks.sleep(1s) },
  )

  expect shown == "bye\n".repeat(50_000)
}

test "a screen that stays paused doesn't hold up the trial, and is then given up on" {
  start = Clock.monotonic()
  _ = shown_during([:stdout("x".repeat(200_000))], 1h, () => {
    _ = tasks.sleep(5s)
    expect Clock.monotonic() - start == 5s
  })

  expect Clock.monotonic() - start == 6s
}
