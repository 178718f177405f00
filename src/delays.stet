// A histogram of delays, for the report. It keeps three significant digits of each, so a long trial
// needs no more memory than a short one. Verdicts don't use it, since they count exact delays.

const buckets_per_scale = 1000

pub type Delays {
  // Bucket `scale * 1000 + digits` has the delays that round up to digits * 10^scale microseconds.
  buckets: List<Int> = [],
}

pub fn Delays.new() -> Delays { Delays {} }

pub fn Delays.add(edit self, delay: Duration) {
  require delay >= 0s

  var digits = delay.micros(), scale = 0
  while digits >= buckets_per_scale {
    digits = digits.ceil_div(10)
    scale += 1
  }

  bucket = scale * buckets_per_scale + digits
  if bucket >= @buckets.size { @buckets.grow_to(bucket + 1, 0) }
  @buckets[bucket] += 1
}

// The delay that the fastest `count` replies were within, or none if there weren't that many. It's
// never too low, and at most 1% too high.
pub fn Delays.covering(self, count: Int) -> Duration? {
  require count >= 1

  var seen = 0
  for bucket, size in @buckets {
    seen += size
    if seen >= count { return upper_bound(bucket) }
  }

  none
}

fn upper_bound(bucket: Int) -> Duration {
  (bucket % buckets_per_scale * Int(10).pow(bucket / buckets_per_scale)) * 1us
}
