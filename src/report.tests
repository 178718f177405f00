import ./backlog { Levels }
import ./verdict { Evidence, Verdict }
import ./worker { Status }

// No two figures are the same, so none can stand in for another.
fn failed_trial() -> Trial {
  counts = Counts { answered: 9950, unanswered: 30, unsent: 20 }
  backlog = Levels { early_average: 12, late_lowest: 5 }
  found = Assessment {
    measurements: Measurements {
      evidence: Evidence { counts, on_time: 9000, backlog },
      median: 1ms,
      tail: 1.5s,
      slowest: none,
      strays: 1,
    },
    verdict: Verdict { has_missing: true, is_slow: true, is_growing: false },
    was_late_only_at_first: false,
    replies: proof_only([]),
  }

  Trial {
    rate: 2000,
    warmup: none,
    finding: :measured(found),
    hung_up: true,
    own_lag: 60_001us,
    ending: Ending { status: :exited(4), was_stopped: true, was_cut_off: true },
  }
}

fn squeezed(text: Str) -> List<Text> { text.lines().map(row => row.words().list().join(" ")) }

test "each figure is in its own column, and every remark is shown" {
  expect squeezed(rows(failed_trial())) == [
    "2,000 FAIL 9,950 30 20 1ms 1.5s never -7 stopped: exit 4 "
      + "(replies missing, slow, hung up early, breakrate itself fell 61ms behind, 1 stray line, "
      + "last request cut off)",
  ]
}

fn warmup_with(unanswered: Int, unsent: Int) -> WarmupResult {
  counts = Counts { answered: 1200, unanswered, unsent }
  evidence = Evidence { counts, on_time: 0, backlog: Levels { early_average: 0, late_lowest: 9 } }
  measurements = Measurements { evidence, median: 2ms, tail: 3ms, slowest: 4s, strays: 5 }
  WarmupResult { rate: 3000, measurements }
}

test "a warm-up's row ends with its delays, and its strays go on the trial's" {
  text = rows(Trial { ..failed_trial(), warmup: warmup_with(0, 0) })
  expect text.lines()[0]
    == "     3,000 warmup      1,200          0          0     2ms     3ms      4s"
  expect text.lines()[1] == rows(failed_trial()).replace("1 stray line", "6 stray lines")
}

test "an unfinished warm-up stands in for the trial's faults, delays and backlog" {
  (unanswered, unsent) = each((7, 0), (0, 8))
  trial = Trial {
    ..failed_trial(),
    warmup: warmup_with(unanswered, unsent),
    finding: :warmup_unfinished(Counts { answered: 0, unanswered: 0, unsent: 10_000 }),
  }

  expect squeezed(rows(trial)) == [
    "3,000 warmup 1,200 {unanswered} {unsent} 2ms 3ms 4s",
    "2,000 FAIL 0 0 10,000 - - - - stopped: exit 4 (warm-up unfinished, hung up early, "
      + "breakrate itself fell 61ms behind, 5 stray lines, last request cut off)",
  ]
}

test "after a signal, both rows have only their counts" {
  trial = Interrupted {
    rate: 20,
    warmup: warmup_with(7, 8),
    counts: Counts { answered: 0, unanswered: 0, unsent: 100 },
    ending: Ending { status: :exited(0), was_stopped: false },
  }

  expect squeezed(interrupted_rows(trial))
    == ["3,000 warmup 1,200 7 8 - - -", "20 - 0 0 100 - - - - exit 0 (interrupted)"]
}

fn shown(status: Status, was_stopped: Bool) -> Text { ending_text(Ending { status, was_stopped }) }

test shown {
  :exited(0), true   => "stopped: exit 0"
  :killed(11), false => "SIGSEGV"
  :killed(32), false => "signal 32"
  :unkillable, true  => "stopped: still running after SIGKILL"
}
