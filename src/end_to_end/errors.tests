// A worker that can't be started, and a report that can't be written.
import server/scenarios
import /src/main { with_workers }
import ./runs { Run, breakrate, disturbed, remove_workers, starts_of }

with scenarios

test "a worker that doesn't exist is an error, and not a failed rate" {
  with_workers(() => {
    remove_workers()
    expect breakrate("absent")
      == Run { exit_code: 2, stderr: "breakrate: can't start absent: no such file or folder\n" }
  })
}

// Each trial takes about 0.8s, so the third worker is running when its file goes.
test "the rates so far are summed up if the worker can't be started again" {
  with_workers(() => {
    run = disturbed("--duration 300ms instant", at: 2s, _ => remove_workers())
    expect run.exit_code == 2
    expect run.stderr == "breakrate: can't start instant: no such file or folder\n"
    expect run.rows().map(row => row.ending()) == ["exit 0", "exit 0", "exit 0"]
    expect run.summary() == [
      "Passed: 100  200  400",
      "Failed: none",
      "Recommended: 400 requests a second. The search was cut short, so the limit may be higher.",
    ]
  })
}

test "a missing worker is still the error if the summary can't be written" {
  with_workers(() => {
    run = disturbed("--from 2 --duration 1s deaf", at: 100ms, _ => {
      remove_workers()
      Stdout.write_unbuffered.answer_next(:done)
      Stdout.write_unbuffered.answer_next(:failed(:full))
    })

    expect run.exit_code == 2
    expect run.stderr.starts_with("breakrate: the report was cut short: ")
    expect run.stderr.ends_with("can't start deaf: no such file or folder\n")
  })
}

test "the search stops when nobody reads the report" {
  with_workers(() => {
    run = disturbed("--from 1 instant", at: 0s, process => process.close_output())
    expect run.exit_code == 3 and starts_of("instant") == 1
  })
}
