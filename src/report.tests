import ./backlog { Levels }
import ./ledger { Counts }
import ./meter { Measurements }
import ./verdict { Evidence, Verdict }
import ./worker { Status }

// No two figures are the same, so none can stand in for another.
test "each figure is in its own column, and every remark is shown" {
  counts = Counts { answered: 9950, unanswered: 30, unsent: 20 }
  backlog = Levels { early_average: 12, late_lowest: 5 }
  trial = Trial {
    rate: 2000,
    warmup: none,
    measurements: Measurements {
      evidence: Evidence { counts, on_time: 9000, backlog },
      median: 1ms,
      tail: 1.5s,
      slowest: none,
      strays: 1,
    },
    verdict: Verdict { has_missing: true, is_slow: true, is_growing: false },
    was_late_only_at_first: false,
    hung_up: true,
    own_lag: 60_001us,
    ending: Ending { status: :exited(4), was_stopped: true, was_cut_off: true },
    replies: proof_only([]),
  }

  expect row(trial).words().list().join(" ")
    == "2,000 FAIL 9,950 30 20 1ms 1.5s never -7 stopped: exit 4 "
      + "(replies missing, slow, hung up early, breakrate itself fell 61ms behind, 1 stray line, "
      + "last request cut off)"
}

fn shown(status: Status, was_stopped: Bool) -> Text { ending_text(Ending { status, was_stopped }) }

test shown {
  :exited(0), true   => "stopped: exit 0"
  :killed(11), false => "SIGSEGV"
  :killed(32), false => "signal 32"
  :unkillable, true  => "stopped: still running after SIGKILL"
}
