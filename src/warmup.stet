// A warm-up is a timetable that a worker is fed before its trial's, and that isn't judged.
import ./meter { Measurements }
import ./timetable { Length, Pause, Rate, Timetable }

// With no `rate`, it runs at each trial's own. `settle` is the time to catch up after `length`.
pub data Warmup { length: Length, rate: Rate?, settle: Pause }

pub fn Warmup.timetable(self, trial_rate: Rate) -> Timetable {
  Timetable { rate: @rate else trial_rate, length: @length }
}

// What became of one trial's warm-up.
pub data WarmupResult { rate: Rate, measurements: Measurements }

pub fn WarmupResult.is_finished(self) -> Bool {
  counts = @measurements.evidence.counts
  counts.unanswered == 0 and counts.unsent == 0
}
