// The terms that `measure`'s claims use, under the same headings. They go by the plan's fields, and
// not by the helpers that the code uses.
part of trial

// The timetables

spec fn Plan.own_timetable(self, rate: Rate) -> Timetable { Timetable { rate, length: @length } }

spec fn Plan.latest_reply(self) -> Duration { @length + @target.max_delay + @drain }

// How many requests come before the trial's own.
spec fn Plan.warmup_total(self, rate: Rate) -> Int {
  if @warmup is some(warmup) {
    Timetable { rate: warmup.rate else rate, length: warmup.length }.total()
  } else {
    0
  }
}

spec fn is_set_for_warmup(meter: Meter, warmup: Warmup, rate: Rate) -> Bool {
  meter.ledger.timetable == Timetable { rate: warmup.rate else rate, length: warmup.length }
    and meter.deadline == warmup.length + warmup.settle
    and meter.earlier == 0
}

spec fn is_set_for_trial(meter: Meter, plan: Plan, rate: Rate) -> Bool {
  meter.ledger.timetable == plan.own_timetable(rate)
    and meter.deadline == plan.latest_reply()
    and meter.earlier == plan.warmup_total(rate)
}

// The warm-up

// The feeder starts once the warm-up's time is over and it has read the last of its `total`
// replies.
spec fn starts_after(feeder: Feeder, warmer: Feeder, total: Int) -> Bool {
  warmer.meter.ledger.counts().answered == total
    and feeder.stopwatch.start >= warmer.stopwatch.start + warmer.meter.ledger.timetable.length
    and every reply in warmer.meter.replies {
      feeder.stopwatch.start >= warmer.stopwatch.start + reply.read_at
    }
}

// It has had only whole requests, and its output has a reply to each.
spec fn has_no_work_left(worker: Worker, message: Message?) -> Bool {
  not ends_mid_line(worker.written) and every number in 1..=worker.written.count_of('\n') {
    has_reply_to(worker.output_read, number, message)
  }
}

// The counts

spec fn total_of(counts: Counts) -> Int { counts.answered + counts.unanswered + counts.unsent }

// The warm-up's requests add up, and those that count as answered are the first feeder's replies.
spec fn is_counted_right(warmup: WarmupResult, total: Int) -> Bool {
  counts = warmup.measurements.evidence.counts
  total_of(counts) == total
    and any Feeder.feed(warmer, _) returned _ {
      warmer.meter.earlier == 0 and counts.answered == warmer.meter.replies.size
    }
}

// In both rows, the requests that count as sent are those whose newline the pipe took.
spec fn has_sent_what_was_written(trial: Trial, worker: Worker, total: Int, earlier: Int) -> Bool {
  lines = worker.written.count_of('\n')
  trial.counts().unsent == total - max(lines - earlier, 0)
    and if trial.warmup is some(warmup) {
      warmup.measurements.evidence.counts.unsent == max(earlier - lines, 0)
    }
}

// The replies

// Nothing that's read after the feeding ends is among them.
spec fn were_read_while_feeding(replies: [Reply], earlier: Int) -> Bool {
  any Feeder.feed(feeder, _) returned _ {
    feeder.meter.earlier == earlier and replies == feeder.meter.replies
  }
}

// Each was a whole line of the worker's output, with a number that's past the warm-up's, and wasn't
// an echo of its request.
spec fn came_from(worker: Worker, replies: [Reply], earlier: Int, message: Message?) -> Bool {
  every reply in replies {
    reply.number >= 1 and has_reply_to(worker.output_read, earlier + reply.number, message)
  }
}

// The verdict

// The figures come from all of the replies that counted, and from nothing else. A reply is on time
// by the plan's limit, and by when its request was due.
spec fn has_true_figures(found: Assessment, timetable: Timetable, target: Target) -> Bool {
  evidence = found.measurements.evidence
  evidence.counts.answered == found.replies.size
    and evidence.on_time == count_within(found.replies, timetable, target.max_delay)
    and evidence.backlog.are_true(timetable, times_of(found.replies))
}

// A cold worker is only blamed if nothing else was wrong, and the second half was on time.
spec fn is_late_only_at_first(found: Assessment, timetable: Timetable, target: Target) -> Bool {
  found.verdict == Verdict { has_missing: false, is_slow: true, is_growing: false }
    and ends_on_time(found.replies, timetable, target.max_delay)
}
