// Runs one trial: starts a worker, warms it up if the plan says so, feeds it at one rate, and stops
// it.
import clock { Timer }
import tasks
import ./feeder { Feeder, nothing_is_left_over, replies_are_in_output }
import ./ledger { Counts }
import ./lines { Message, ends_mid_line, has_reply_to }
import ./meter { Measurements, Meter, Reply, count_within, ends_on_time, meets_target, times_of }
import ./relay { Screen }
import ./signals
import ./timetable { Length, Pause, Rate, Timetable }
import ./verdict { Target, Verdict, judge }
import ./warmup { Warmup, WarmupResult }
import ./worker { Ending, Worker }

// What all the trials have in common. `startup` comes before the first request, and `drain` after
// the last reply would be late. `grace` is for `Worker.finish`.
pub data Plan {
  length: Length,
  target: Target,
  message: Message?,
  startup: Pause,
  warmup: Warmup? = none,
  drain: Pause,
  grace: Pause,
  // Our standard error, only if it's a terminal with `stty tostop`, which a worker can't write to.
  tostop_screen: Screen? = none,
}

fn Plan.timetable(self, rate: Rate) -> Timetable { Timetable { rate, length: @length } }

fn Plan.deadline(self) -> Duration { @length + @target.max_delay + @drain }

// How many requests come before the trial's own.
spec fn Plan.warmup_total(self, rate: Rate) -> Int {
  if @warmup is some(warmup) {
    Timetable { rate: warmup.rate else rate, length: warmup.length }.total()
  } else {
    0
  }
}

// `hung_up` means that the worker closed one of its pipes while it still had requests to answer.
// `own_lag` is how far we fell behind the timetable ourselves, or behind the warm-up if that's
// unfinished, if it was enough to matter.
pub data Trial {
  rate: Rate,
  warmup: WarmupResult?,
  finding: Finding,
  hung_up: Bool,
  own_lag: Duration?,
  ending: Ending,
}

// After an unfinished warm-up the timetable never begins, so it has counts and nothing to assess.
pub type Finding = measured(Assessment) | warmup_unfinished(Counts)

pub data Assessment {
  measurements: Measurements,
  verdict: Verdict,
  was_late_only_at_first: Bool,
  replies: ProofOnly<List<Reply>>,
}

pub fn Trial.passes(self) -> Bool { @finding is :measured(found) and found.verdict.passes() }

pub fn Trial.counts(self) -> Counts {
  match @finding {
    :measured(found) => found.measurements.evidence.counts
    :warmup_unfinished(counts) => counts
  }
}

// Every request of the timetable had its one reply, and enough of them were on time.
pub spec fn Trial.meets(self, timetable: Timetable, target: Target) -> Bool {
  @finding is :measured(found) and meets_target(found.replies, timetable, target)
}

// The task was canceled before the trial had ended, so it says nothing about its rate. Its worker
// has been stopped.
pub data Interrupted { rate: Rate, warmup: WarmupResult?, counts: Counts, ending: Ending }

pub fn run(command: Command, plan: Plan, rate: Rate) -> Trial {
  claim if succeeds and result.passes() {
    result.meets(Timetable { rate, length: plan.length }, plan.target)
  }

  // Each trial starts one worker of its own, and is whatever `measure` makes of that.
  claim Worker.start.calls.size == 1 and measure.calls.size <= 1
  claim after Worker.start returned _ { measure called }
  claim before measure(_, given, tried) { given == plan and tried == rate }
  claim if succeeds { last measure returned done and identical(done, result) }
  claim if fails Interrupted(_) { measure failed _ }
  claim never uses Net.write except [measure, relay.Relay.copy_all]

  // A cancel here would look like a worker that can't be started.
  var worker = tasks.uncanceled(forever, () => Worker.start(command, plan.tostop_screen))
  stderr_relay = worker.stderr_relay
  relay.copy_during(stderr_relay, () => measure(edit worker, plan, rate))
}

fn measure(edit worker: Worker, plan: Plan, rate: Rate) -> Trial {
  proved require worker.written.is_empty() and worker.output_read.is_empty()

  claim if succeeds { result.rate == rate }
  claim if succeeds {
    counts = result.counts()
    counts.answered + counts.unanswered + counts.unsent
      == Timetable { rate, length: plan.length }.total()
  }

  claim if succeeds and result.finding is :measured(found) {
    found.verdict == judge(found.measurements.evidence, plan.target.percentile)
  }

  // The count of replies on time goes by the plan's limit, and by when each request was due.
  spec timetable = Timetable { rate, length: plan.length }
  claim if succeeds and result.finding is :measured(found) {
    evidence = found.measurements.evidence
    evidence.counts.answered == found.replies.size
      and evidence.on_time == count_within(found.replies, timetable, plan.target.max_delay)
  }

  claim if succeeds and result.passes() { result.meets(timetable, plan.target) }

  // A cold worker is only blamed if nothing else was wrong, and the second half was on time.
  claim if succeeds and result.finding is :measured(found) {
    found.was_late_only_at_first
      == (found.verdict == Verdict { has_missing: false, is_slow: true, is_growing: false }
        and ends_on_time(found.replies, timetable, plan.target.max_delay))
  }

  // However late we wake, the worker gets no more time than the plan allows.
  claim if succeeds and result.finding is :measured(found) {
    every reply in found.replies {
      reply.read_at <= plan.length + plan.target.max_delay + plan.drain
    }
  }

  // Nothing that's read after the feeding ends can count.
  claim if succeeds and result.finding is :measured(found) {
    any Feeder.feed(feeder, _) returned _ {
      feeder.meter.earlier == plan.warmup_total(rate) and found.replies == feeder.meter.replies
    }
  }

  // A warm-up's requests add up too, and if any has no reply, the rate fails with nothing sent.
  claim if succeeds {
    (result.warmup is none) == (plan.warmup is none)
      and if result.warmup is some(warmup) {
        counts = warmup.measurements.evidence.counts
        counts.answered + counts.unanswered + counts.unsent == plan.warmup_total(rate)
          and (result.finding is :measured(_)) == (counts.answered == plan.warmup_total(rate))
      }
  }

  claim if succeeds and result.warmup is some(warmup) {
    any Feeder.feed(warm, _) returned _ {
      warm.meter.earlier == 0
        and warmup.measurements.evidence.counts.answered == warm.meter.replies.size
    }
  }

  claim if succeeds and result.finding is :warmup_unfinished(counts) {
    result.warmup is not none
      and counts == Counts { answered: 0, unanswered: 0, unsent: timetable.total() }
      and not result.passes()
      and Feeder.feed.calls.size == 1
  }

  // The timetable begins after the warm-up's time and its last reply, with nothing measured yet.
  claim before Feeder.feed(feeder, _) {
    feeder.meter.ledger.sent == 0
      and every Feeder.feed(warm, _) returned _ {
        warm.meter.ledger.counts().answered == plan.warmup_total(rate)
          and feeder.stopwatch.start >= warm.stopwatch.start + warm.meter.ledger.timetable.length
          and every reply in warm.meter.replies {
            feeder.stopwatch.start >= warm.stopwatch.start + reply.read_at
          }
      }
  }

  // The worker has no work left over by then, since its output has a reply to all that it was sent.
  claim before Feeder.feed(_, fed) {
    not ends_mid_line(fed.written) and every number in 1..=fed.written.count_of('\n') {
      has_reply_to(fed.output_read, number, plan.message)
    }
  }

  // The backlog is measured from all of the replies that counted, and from nothing else.
  claim if succeeds and result.finding is :measured(found) {
    found.measurements.evidence.backlog.are_true(timetable, times_of(found.replies))
  }

  // A trial that reached its last reply or its deadline is judged, whenever a signal comes. So is
  // one whose warm-up ran out of time. One whose feeding was interrupted isn't.
  claim if fails Interrupted(_) { last Feeder.feed(fed, _) returned _ and not fed.is_over() }
  claim if succeeds {
    last Feeder.feed(fed, _) returned _ and not fed.was_interrupted
  }

  // The worker is finished even if the trial is interrupted.
  claim Worker.finish called

  // The worker is only written to by its feeders, with the plan's message. That's on the warm-up's
  // timetable if there is one, and then on this trial's.
  claim before Feeder.feed(feeder, _) {
    feeder.outbox.message == plan.message
      and if plan.warmup is some(warmup) and Feeder.feed never called {
        feeder.meter.ledger.timetable
            == Timetable { rate: warmup.rate else rate, length: warmup.length }
          and feeder.meter.deadline == warmup.length + warmup.settle
          and feeder.meter.earlier == 0
      } else {
        feeder.meter.ledger.timetable == timetable
          and feeder.meter.deadline == plan.length + plan.target.max_delay + plan.drain
          and feeder.meter.earlier == plan.warmup_total(rate)
      }
  }

  claim Feeder.feed.calls.size <= if plan.warmup is none { 1 } else { 2 }

  claim Feeder.new.calls.size <= 1
  claim before Feeder.new(_, _, _, startup, _) { startup == plan.startup }
  claim never uses Net.write except [Feeder.feed, Feeder.finish]

  // It only sleeps where it's watching the worker's output, or once that has ended, so the worker
  // is never stuck on it.
  claim never uses Timer except [Worker.wait]
  claim never uses tasks.Tasks.sleep except [
    Worker.finish,
    signals.may_go_on,
    signals.sleep_and_check,
  ]
  claim never uses signals.sleep_and_check except [Feeder.feed]

  // The requests that count as sent are those whose newline the pipe took.
  claim if succeeds {
    any Worker.finish(finished, _, _) returned _ {
      lines = finished.written.count_of('\n')
      earlier = plan.warmup_total(rate)
      result.counts().unsent == timetable.total() - max(lines - earlier, 0)
        and if result.warmup is some(warmup) {
          warmup.measurements.evidence.counts.unsent == max(earlier - lines, 0)
        }
    }
  }

  // Each reply that counted was a whole line of the worker's output, with a number that's past the
  // warm-up's, and wasn't an echo of its request.
  claim if succeeds and result.finding is :measured(found) {
    any Worker.finish(finished, _, _) returned _ {
      every reply in found.replies {
        reply.number >= 1
          and has_reply_to(
            finished.output_read,
            plan.warmup_total(rate) + reply.number,
            plan.message,
          )
      }
    }
  }

  warmup = plan.warmup else {
    feeder = plan.first_feeder(plan.timetable(rate), plan.deadline())
    return feed_and_assess(edit worker, plan, feeder, warmup: none)
  }

  var warmer = plan.first_feeder(warmup.timetable(rate), warmup.deadline())
  warmer.feed(edit worker)
  if not warmer.meter.ledger.is_all_answered() {
    return end_in_warmup(edit worker, plan, rate, warmer)
  }

  proof nothing_is_left_over(warmer, worker)
  warmed = warmup_result(warmer)
  feeder = warmer.followed_by(plan.timetable(rate), plan.deadline())
  feed_and_assess(edit worker, plan, feeder, warmed)
}

// A worker's first timetable begins after its startup.
fn Plan.first_feeder(self, timetable: Timetable, deadline: Duration) -> Feeder {
  Feeder(timetable, @target, @message, @startup, deadline)
}

// Feeds the trial's own timetable, and ends the worker.
fn feed_and_assess(
  edit worker: Worker,
  plan: Plan,
  take feeder: Feeder,
  warmup: WarmupResult?,
) -> Trial {
  feeder.feed(edit worker)
  proof replies_are_in_output(feeder, worker)
  ending = feeder.finish(edit worker, plan.grace)
  rate = feeder.meter.ledger.timetable.rate
  if feeder.was_interrupted {
    fail Interrupted { rate, warmup, counts: feeder.meter.ledger.counts(), ending }
  }

  finding = Finding.measured(assess(feeder.meter))
  Trial { rate, warmup, finding, hung_up: feeder.hung_up, own_lag: own_lag(feeder), ending }
}

// Ends a worker whose warm-up is unfinished, with all of the trial's own requests unsent.
fn end_in_warmup(edit worker: Worker, plan: Plan, rate: Rate, take warmer: Feeder) -> Trial {
  ending = warmer.finish(edit worker, plan.grace)
  warmup = warmup_result(warmer)
  counts = Counts { answered: 0, unanswered: 0, unsent: plan.timetable(rate).total() }
  if warmer.was_interrupted { fail Interrupted { rate, warmup, counts, ending } }

  finding = Finding.warmup_unfinished(counts)
  Trial { rate, warmup, finding, hung_up: warmer.hung_up, own_lag: own_lag(warmer), ending }
}

fn assess(meter: Meter) -> Assessment {
  measurements = meter.measurements()
  verdict = judge(measurements.evidence, meter.target.percentile)
  was_late_only_at_first = verdict.is_only_slow() and meter.ended_on_time()
  Assessment { measurements, verdict, was_late_only_at_first, replies: meter.replies }
}

fn warmup_result(warmer: Feeder) -> WarmupResult {
  WarmupResult {
    rate: warmer.meter.ledger.timetable.rate,
    measurements: warmer.meter.measurements(),
  }
}

fn own_lag(feeder: Feeder) -> Duration? {
  lag = feeder.lag.worst
  if lag > feeder.meter.target.max_delay / 2 { lag } else { none }
}
