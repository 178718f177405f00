// Runs the real main on a simulated machine, against the workers in fake_workers.tests. The tests
// that do so without faults are in end_to_end/, by subject.
import sim
import server/scenarios
import ./end_to_end/runs { breakrate }
import ./fake_workers

// Runs `scene` on a simulated machine that has breakrate and the fake workers.
fn with_machine(scene: fn()) {
  scenarios.run(main, autostart: false, other_programs: name => fake_workers.play(name), () => {
    scene()
  })
}

// The same, but no task resumes late, so every time is exact.
pub fn with_workers(scene: fn()) {
  with_machine(() => {
    sim.set_max_delay(0ms)
    scene()
  })
}

test "whatever fails, every row adds up, and only a rate that passed is recommended"
    with scenarios {
  extra = each("", "--warmup 1s --warmup-rate 2", "--headroom 10")
  with_machine(() => {
    run = simulate(
      () => breakrate("--from 4 --max 8 --precision 50 --duration 1s {extra} crashes-at 7")
    )

    expect run.rows().all(row => row.total() == row.rate())
    passes = run.rows().filter(row => row.result() == "pass")
    expect passes.all(row => row.counts().answered == row.rate())
    if run.recommended() is some(rate) { expect passes.any(row => row.rate() == rate) }

    // The simulation may send SIGTERM, or kill the program, at any point.
    if run.exit_code is some(137 | 143) { return }
    expect not run.stdout.contains("(interrupted)")
    expect run.exit_code
      == if run.stderr.contains("can't start") {
        2
      } else if run.recommended() is not none {
        0
      } else if run.stdout.contains("so none is recommended.") {
        1
      } else {
        3
      }
  })
}
