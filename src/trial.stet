// Runs one trial: starts a worker, warms it up if the plan says so, feeds it at one rate, and stops
// it.
import clock { Timer }
import tasks
import ./feeder { Feeder, nothing_is_left_over, replies_are_in_output }
import ./ledger { Counts }
import ./lines { Message, ends_mid_line, has_reply_to }
import ./meter { Measurements, Meter, Reply, count_within, ends_on_time, meets_target, times_of }
import ./relay { Screen }
import ./signals
import ./timetable { Length, Pause, Rate, Timetable }
import ./verdict { Target, Verdict, judge }
import ./warmup { Warmup, WarmupResult }
import ./worker { Ending, Worker }

part claims/trial

// What all the trials have in common. `startup` comes before the first request, and `drain` after
// the last reply would be late. `grace` is for `Worker.finish`.
pub data Plan {
  length: Length,
  target: Target,
  message: Message?,
  startup: Pause,
  warmup: Warmup? = none,
  drain: Pause,
  grace: Pause,
  // Our standard error, only if it's a terminal with `stty tostop`, which a worker can't write to.
  tostop_screen: Screen? = none,
}

fn Plan.timetable(self, rate: Rate) -> Timetable { Timetable { rate, length: @length } }

fn Plan.deadline(self) -> Duration { @length + @target.max_delay + @drain }

// `hung_up` means that the worker closed one of its pipes while it still had requests to answer.
// `own_lag` is how far we fell behind the timetable ourselves, or behind the warm-up if that's
// unfinished, if it was enough to matter.
pub data Trial {
  rate: Rate,
  warmup: WarmupResult?,
  finding: Finding,
  hung_up: Bool,
  own_lag: Duration?,
  ending: Ending,
}

// After an unfinished warm-up the timetable never begins, so it has counts and nothing to assess.
pub type Finding = measured(Assessment) | warmup_unfinished(Counts)

pub data Assessment {
  measurements: Measurements,
  verdict: Verdict,
  was_late_only_at_first: Bool,
  replies: ProofOnly<List<Reply>>,
}

pub fn Trial.passes(self) -> Bool {
  claim result
    == (@finding is :measured(found)
      and found.verdict == Verdict { has_missing: false, is_slow: false, is_growing: false })

  @finding is :measured(found) and found.verdict.passes()
}

pub fn Trial.counts(self) -> Counts {
  claim if @finding is :measured(found) { result == found.measurements.evidence.counts }

  match @finding {
    :measured(found) => found.measurements.evidence.counts
    :warmup_unfinished(counts) => counts
  }
}

// Every request of the timetable had its one reply, and enough of them were on time.
pub spec fn Trial.meets(self, timetable: Timetable, target: Target) -> Bool {
  @finding is :measured(found) and meets_target(found.replies, timetable, target)
}

// The task was canceled before the trial had ended, so it says nothing about its rate. Its worker
// has been stopped.
pub data Interrupted { rate: Rate, warmup: WarmupResult?, counts: Counts, ending: Ending }

pub fn run(command: Command, plan: Plan, rate: Rate) -> Trial {
  claim if succeeds and result.passes() {
    result.meets(Timetable { rate, length: plan.length }, plan.target)
  }

  // Each trial starts one worker of its own, and is whatever `measure` makes of that.
  claim Worker.start.calls.size == 1 and measure.calls.size <= 1
  claim after Worker.start returned _ { measure called }
  claim before measure(_, given, tried) { given == plan and tried == rate }
  claim if succeeds { last measure returned done and identical(done, result) }
  claim if fails Interrupted(_) { measure failed _ }
  claim never uses Net.write except [measure, relay.Relay.copy_all]

  // A cancel here would look like a worker that can't be started.
  var worker = tasks.uncanceled(forever, () => Worker.start(command, plan.tostop_screen))
  stderr_relay = worker.stderr_relay
  relay.copy_during(stderr_relay, () => measure(edit worker, plan, rate))
}

// Feeds the worker its warm-up, if there is one, and then the trial's own timetable, and ends it.
// claims/trial.stet defines the terms that the claims use.
fn measure(edit worker: Worker, plan: Plan, rate: Rate) -> Trial {
  proved require worker.written.is_empty() and worker.output_read.is_empty()

  spec timetable = plan.own_timetable(rate)
  spec earlier = plan.warmup_total(rate)

  // The timetables: after the startup comes the warm-up's, if there is one, and then the trial's.
  claim if succeeds {
    result.rate == rate and (result.warmup is none) == (plan.warmup is none)
  }

  claim Feeder.new.calls.size <= 1
  claim before Feeder.new(_, _, _, startup, _) { startup == plan.startup }
  claim Feeder.feed.calls.size <= if plan.warmup is none { 1 } else { 2 }
  claim before Feeder.feed(feeder, _) {
    if plan.warmup is some(warmup) and Feeder.feed never called {
      is_set_for_warmup(feeder.meter, warmup, rate)
    } else {
      is_set_for_trial(feeder.meter, plan, rate)
    }
  }

  // The warm-up: the trial begins afresh once that's all answered, or else fails with nothing sent.
  claim before Feeder.feed(feeder, fed) {
    feeder.meter.ledger.sent == 0
      and has_no_work_left(fed, plan.message)
      and every Feeder.feed(warmer, _) returned _ { starts_after(feeder, warmer, earlier) }
  }

  claim if succeeds and result.warmup is some(warmup) {
    (result.finding is :measured(_)) == (warmup.measurements.evidence.counts.answered == earlier)
  }

  claim if succeeds and result.finding is :warmup_unfinished(counts) {
    result.warmup is not none
      and not result.passes()
      and counts == Counts { answered: 0, unanswered: 0, unsent: timetable.total() }
      and Feeder.feed.calls.size == 1
  }

  // The counts: each request is counted once, in its own row.
  claim if succeeds { total_of(result.counts()) == timetable.total() }
  claim if succeeds and result.warmup is some(warmup) { is_counted_right(warmup, earlier) }
  claim if succeeds {
    has_sent_what_was_written(result, worker, timetable.total(), earlier)
  }

  // The replies: each is the worker's own, and came in the time allowed, however late we woke.
  claim if succeeds and result.finding is :measured(found) {
    came_from(worker, found.replies, earlier, plan.message)
      and were_read_while_feeding(found.replies, earlier)
      and every reply in found.replies { reply.read_at <= plan.latest_reply() }
  }

  // The verdict: it follows from those replies and the plan's target.
  claim if succeeds and result.passes() { result.meets(timetable, plan.target) }
  claim if succeeds and result.finding is :measured(found) {
    has_true_figures(found, timetable, plan.target)
      and found.was_late_only_at_first == is_late_only_at_first(found, timetable, plan.target)
  }

  claim if succeeds and result.finding is :measured(found) {
    found.verdict == judge(found.measurements.evidence, plan.target.percentile)
  }

  // Signals: a trial is judged if its last feeding reached its last reply or its deadline, and not
  // if that was interrupted. The worker is finished either way.
  claim if fails Interrupted(_) { last Feeder.feed(fed, _) returned _ and not fed.is_over() }
  claim if succeeds {
    last Feeder.feed(fed, _) returned _ and not fed.was_interrupted
  }

  claim Worker.finish called

  // Writing: no other worker starts, and this one gets only its feeders' lines, with the message.
  claim Worker.start never called
  claim never uses Net.write except [Feeder.feed, Feeder.finish]
  claim before Feeder.feed(feeder, _) { feeder.outbox.message == plan.message }

  // Sleeping: it only sleeps where it's watching the worker's output, or once that has ended, so
  // the worker is never stuck on it.
  claim never uses Timer except [Worker.wait]
  claim never uses tasks.Tasks.sleep except [
    Worker.finish,
    signals.may_go_on,
    signals.sleep_and_check,
  ]
  claim never uses signals.sleep_and_check except [Feeder.feed]

  warmup = plan.warmup else {
    feeder = plan.first_feeder(plan.timetable(rate), plan.deadline())
    return feed_and_assess(edit worker, plan, feeder, warmup: none)
  }

  var warmer = plan.first_feeder(warmup.timetable(rate), warmup.deadline())
  warmer.feed(edit worker)
  if not warmer.meter.ledger.is_all_answered() {
    return end_in_warmup(edit worker, plan, rate, warmer)
  }

  proof nothing_is_left_over(warmer, worker)
  warmed = warmup_result(warmer)
  feeder = warmer.followed_by(plan.timetable(rate), plan.deadline())
  feed_and_assess(edit worker, plan, feeder, warmed)
}

// A worker's first timetable begins after its startup.
fn Plan.first_feeder(self, timetable: Timetable, deadline: Duration) -> Feeder {
  Feeder(timetable, @target, @message, @startup, deadline)
}

// Feeds the trial's own timetable, and ends the worker.
fn feed_and_assess(
  edit worker: Worker,
  plan: Plan,
  take feeder: Feeder,
  warmup: WarmupResult?,
) -> Trial {
  proved require feeder.agrees_with(worker) and not feeder.was_interrupted
  proved require feeder.meter.deadline >= feeder.meter.ledger.timetable.length

  claim if succeeds and result.finding is :measured(found) {
    came_from(worker, found.replies, old feeder.meter.earlier, old feeder.outbox.message)
  }

  feeder.feed(edit worker)
  proof replies_are_in_output(feeder, worker)
  ending = feeder.finish(edit worker, plan.grace)
  rate = feeder.meter.ledger.timetable.rate
  if feeder.was_interrupted {
    fail Interrupted { rate, warmup, counts: feeder.meter.ledger.counts(), ending }
  }

  finding = Finding.measured(assess(feeder.meter))
  Trial { rate, warmup, finding, hung_up: feeder.hung_up, own_lag: own_lag(feeder), ending }
}

// Ends a worker whose warm-up is unfinished, with all of the trial's own requests unsent.
fn end_in_warmup(edit worker: Worker, plan: Plan, rate: Rate, take warmer: Feeder) -> Trial {
  proved require warmer.agrees_with(worker)

  ending = warmer.finish(edit worker, plan.grace)
  warmup = warmup_result(warmer)
  counts = Counts { answered: 0, unanswered: 0, unsent: plan.timetable(rate).total() }
  if warmer.was_interrupted { fail Interrupted { rate, warmup, counts, ending } }

  finding = Finding.warmup_unfinished(counts)
  Trial { rate, warmup, finding, hung_up: warmer.hung_up, own_lag: own_lag(warmer), ending }
}

fn assess(meter: Meter) -> Assessment {
  spec timetable = meter.ledger.timetable
  claim result.replies == meter.replies and has_true_figures(result, timetable, meter.target)
  claim result.measurements.evidence.counts == meter.ledger.counts()
  claim result.verdict == judge(result.measurements.evidence, meter.target.percentile)
  claim if result.verdict.passes() { meets_target(result.replies, timetable, meter.target) }
  claim result.was_late_only_at_first == is_late_only_at_first(result, timetable, meter.target)

  measurements = meter.measurements()
  verdict = judge(measurements.evidence, meter.target.percentile)
  was_late_only_at_first = verdict.is_only_slow() and meter.ended_on_time()
  Assessment { measurements, verdict, was_late_only_at_first, replies: meter.replies }
}

fn warmup_result(warmer: Feeder) -> WarmupResult {
  claim result.measurements.evidence.counts == warmer.meter.ledger.counts()

  WarmupResult {
    rate: warmer.meter.ledger.timetable.rate,
    measurements: warmer.meter.measurements(),
  }
}

fn own_lag(feeder: Feeder) -> Duration? {
  lag = feeder.lag.worst
  if lag > feeder.meter.target.max_delay / 2 { lag } else { none }
}
