// Decides whether a worker sustained a rate.
import ./backlog { Levels }
import ./ledger { Counts }
import ./timetable { Length }

pub type Thousandths = Decimal(3)
pub type Percentile = Thousandths where 0 < it <= 100

// `percentile` percent of the requests have to be answered within `max_delay`.
pub data Target { percentile: Percentile, max_delay: Length }

// `on_time` is how many requests were answered within the target's delay.
pub data Evidence { counts: Counts, on_time: Int, backlog: Levels }

pub data Verdict { has_missing: Bool, is_slow: Bool, is_growing: Bool }

pub fn Verdict.passes(self) -> Bool { not (@has_missing or @is_slow or @is_growing) }

pub fn Verdict.is_only_slow(self) -> Bool { @is_slow and not (@has_missing or @is_growing) }

// The fewest requests that make up `percentile` percent of `total`.
pub fn share_of(total: Int, percentile: Percentile) -> Int {
  (total * percentile.units).ceil_div(100_000)
}

// A steady backlog still varies a little. It may rise by one request, or by a thousandth of the
// trial's requests, which is about what a worker that's 0.3% too slow adds between the two levels.
fn allowed_growth(total: Int) -> Int { max(1, total / 1000) }

pub fn judge(evidence: Evidence, percentile: Percentile) -> Verdict {
  spec all = evidence.counts.answered + evidence.counts.unanswered + evidence.counts.unsent
  spec rise = evidence.backlog.late_lowest - evidence.backlog.early_average
  spec has_missing = evidence.counts.answered != all
  spec is_slow = evidence.on_time * 100_000 < all * percentile.units
  spec is_growing = rise > 1 and rise * 1000 > all
  claim result == Verdict { has_missing, is_slow, is_growing }
  claim result.passes() == not (has_missing or is_slow or is_growing)

  // However few requests there are, and however lax the target, a silent worker can't pass. Nor
  // can one whose every reply was late.
  claim if all > 0 and result.passes() { evidence.counts.answered > 0 and evidence.on_time > 0 }

  counts = evidence.counts
  total = counts.answered + counts.unanswered + counts.unsent
  Verdict {
    has_missing: counts.answered != total,
    is_slow: evidence.on_time < share_of(total, percentile),
    is_growing: evidence.backlog.rise() > allowed_growth(total),
  }
}
