// A warm-up is a timetable that a worker is fed before its trial's, and that isn't judged.
import ./meter { Measurements }
import ./timetable { Length, Pause, Rate, Timetable }

// With no `rate`, it runs at each trial's own. `settle` is the time to catch up after `length`.
pub data Warmup { length: Length, rate: Rate?, settle: Pause }

pub fn Warmup.timetable(self, trial_rate: Rate) -> Timetable {
  Timetable { rate: @rate else trial_rate, length: @length }
}

pub fn Warmup.deadline(self) -> Duration { @length + @settle }

// What became of one trial's warm-up.
pub data WarmupResult { rate: Rate, measurements: Measurements }
