// Runs one trial: starts a worker, warms it up if the plan says so, feeds it at one rate, and stops
// it.
import clock { Timer }
import tasks
import ./feeder { Feeder, nothing_is_left_over, replies_are_in_output }
import ./ledger { Counts }
import ./lines { Message, ends_mid_line, has_reply_to }
import ./meter { Measurements, Meter, Reply, count_within, ends_on_time, meets_target, times_of }
import ./relay { Screen }
import ./signals
import ./timetable { Length, Pause, Rate, Timetable }
import ./verdict { Target, Verdict, judge }
import ./warmup { Warmup, WarmupResult }
import ./worker { Ending, Worker }

// What all the trials have in common. `startup` comes before the first request, and `drain` after
// the last reply would be late. `grace` is for `Worker.finish`.
pub data Plan {
  length: Length,
  target: Target,
  message: Message?,
  startup: Pause,
  warmup: Warmup? = none,
  drain: Pause,
  grace: Pause,
  // Our standard error, only if it's a terminal with `stty tostop`, which a worker can't write to.
  tostop_screen: Screen? = none,
}

fn Plan.timetable(self, rate: Rate) -> Timetable { Timetable { rate, length: @length } }

fn Plan.deadline(self) -> Duration { @length + @target.max_delay + @drain }

// How many requests come before the trial's own.
spec fn Plan.warmup_total(self, rate: Rate) -> Int {
  if @warmup is some(warmup) {
    Timetable { rate: warmup.rate else rate, length: warmup.length }.total()
  } else {
    0
  }
}

// `hung_up` means that the worker closed one of its pipes while it still had requests to answer.
// `own_lag` is how far we fell behind the timetable ourselves, or behind the warm-up if that's
// unfinished, if it was enough to matter.
pub data Trial {
  rate: Rate,
  warmup: WarmupResult?,
  measurements: Measurements,
  verdict: Verdict,
  was_late_only_at_first: Bool,
  hung_up: Bool,
  own_lag: Duration?,
  ending: Ending,
  replies: ProofOnly<List<Reply>>,
}

// Whether its timetable began, as it does unless its warm-up is unfinished.
pub fn Trial.has_begun(self) -> Bool {
  warmup = @warmup else return true
  warmup.is_finished()
}

// The task was canceled before the trial had ended, so it says nothing about its rate. Its worker
// has been stopped.
pub data Interrupted { rate: Rate, warmup: WarmupResult?, counts: Counts, ending: Ending }

pub fn run(command: Command, plan: Plan, rate: Rate) -> Trial {
  claim if succeeds and result.verdict.passes() {
    meets_target(result.replies, Timetable { rate, length: plan.length }, plan.target)
  }

  // Each trial starts one worker of its own, and is whatever `measure` makes of that.
  claim Worker.start.calls.size == 1 and measure.calls.size <= 1
  claim after Worker.start returned _ { measure called }
  claim before measure(_, given, tried) { given == plan and tried == rate }
  claim if succeeds { last measure returned done and identical(done, result) }
  claim if fails Interrupted(_) { measure failed _ }
  claim never uses Net.write except [measure, relay.Relay.copy_all]

  // A cancel here would look like a worker that can't be started.
  var worker = tasks.uncanceled(forever, () => Worker.start(command, plan.tostop_screen))
  stderr_relay = worker.stderr_relay
  relay.copy_during(stderr_relay, () => measure(edit worker, plan, rate))
}

fn measure(edit worker: Worker, plan: Plan, rate: Rate) -> Trial {
  proved require worker.written.is_empty() and worker.output_read.is_empty()

  claim if succeeds { result.rate == rate }
  claim if succeeds {
    counts = result.measurements.evidence.counts
    counts.answered + counts.unanswered + counts.unsent
      == Timetable { rate, length: plan.length }.total()
  }

  claim if succeeds {
    result.verdict == judge(result.measurements.evidence, plan.target.percentile)
  }

  // The count of replies on time goes by the plan's limit, and by when each request was due.
  spec timetable = Timetable { rate, length: plan.length }
  claim if succeeds {
    evidence = result.measurements.evidence
    evidence.counts.answered == result.replies.size
      and evidence.on_time == count_within(result.replies, timetable, plan.target.max_delay)
  }

  claim if succeeds and result.verdict.passes() {
    meets_target(result.replies, timetable, plan.target)
  }

  // A cold worker is only blamed if nothing else was wrong, and the second half was on time.
  claim if succeeds {
    result.was_late_only_at_first
      == (result.verdict == Verdict { has_missing: false, is_slow: true, is_growing: false }
        and ends_on_time(result.replies, timetable, plan.target.max_delay))
  }

  // However late we wake, the worker gets no more time than the plan allows.
  claim if succeeds {
    every reply in result.replies {
      reply.read_at <= plan.length + plan.target.max_delay + plan.drain
    }
  }

  // Nothing that's read after the feeding ends can count.
  claim if succeeds and result.has_begun() {
    any Feeder.feed(feeder, _) returned _ {
      feeder.meter.earlier == plan.warmup_total(rate) and result.replies == feeder.meter.replies
    }
  }

  // A warm-up's requests add up too, and if any has no reply, the rate fails with nothing sent.
  claim if succeeds {
    (result.warmup is none) == (plan.warmup is none)
      and if result.warmup is some(warmup) {
        counts = warmup.measurements.evidence.counts
        counts.answered + counts.unanswered + counts.unsent == plan.warmup_total(rate)
          and result.has_begun() == (counts.answered == plan.warmup_total(rate))
      }
  }

  claim if succeeds and result.warmup is some(warmup) {
    any Feeder.feed(warm, _) returned _ {
      warm.meter.earlier == 0
        and warmup.measurements.evidence.counts.answered == warm.meter.replies.size
    }
  }

  claim if succeeds and not result.has_begun() {
    result.measurements.evidence.counts.unsent == timetable.total()
      and result.replies.is_empty()
      and not result.verdict.passes()
      and Feeder.feed.calls.size == 1
  }

  // The timetable begins after the warm-up's time and its last reply, with nothing measured yet.
  claim before Feeder.feed(feeder, _) {
    feeder.meter.ledger.sent == 0
      and every Feeder.feed(warm, _) returned _ {
        warm.meter.ledger.counts().answered == plan.warmup_total(rate)
          and feeder.stopwatch.start >= warm.stopwatch.start + warm.meter.ledger.timetable.length
          and every reply in warm.meter.replies {
            feeder.stopwatch.start >= warm.stopwatch.start + reply.read_at
          }
      }
  }

  // The worker has no work left over by then, since its output has a reply to all that it was sent.
  claim before Feeder.feed(_, fed) {
    not ends_mid_line(fed.written) and every number in 1..=fed.written.count_of('\n') {
      has_reply_to(fed.output_read, number, plan.message)
    }
  }

  // The backlog is measured from all of the replies that counted, and from nothing else.
  claim if succeeds {
    result.measurements.evidence.backlog.are_true(timetable, times_of(result.replies))
  }

  // A trial that reached its last reply or its deadline is judged, whenever a signal comes. So is
  // one whose warm-up ran out of time. One whose feeding was interrupted isn't.
  claim if fails Interrupted(_) { last Feeder.feed(fed, _) returned _ and not fed.is_over() }
  claim if succeeds {
    last Feeder.feed(fed, _) returned _ and not fed.was_interrupted
  }

  // The worker is finished even if the trial is interrupted.
  claim Worker.finish called

  // The worker is only written to by its feeders, with the plan's message. That's on the warm-up's
  // timetable if there is one, and then on this trial's.
  claim before Feeder.feed(feeder, _) {
    feeder.outbox.message == plan.message
      and if plan.warmup is some(warmup) and Feeder.feed never called {
        feeder.meter.ledger.timetable
            == Timetable { rate: warmup.rate else rate, length: warmup.length }
          and feeder.meter.deadline == warmup.length + warmup.settle
          and feeder.meter.earlier == 0
      } else {
        feeder.meter.ledger.timetable == timetable
          and feeder.meter.deadline == plan.length + plan.target.max_delay + plan.drain
          and feeder.meter.earlier == plan.warmup_total(rate)
      }
  }

  claim Feeder.feed.calls.size <= if plan.warmup is none { 1 } else { 2 }

  claim Feeder.new.calls.size <= 1
  claim before Feeder.new(_, _, _, startup, _) { startup == plan.startup }
  claim never uses Net.write except [Feeder.feed, Feeder.finish]

  // It only sleeps where it's watching the worker's output, or once that has ended, so the worker
  // is never stuck on it.
  claim never uses Timer except [Worker.wait]
  claim never uses tasks.Tasks.sleep except [
    Worker.finish,
    signals.may_go_on,
    signals.sleep_and_check,
  ]
  claim never uses signals.sleep_and_check except [Feeder.feed]

  // The requests that count as sent are those whose newline the pipe took.
  claim if succeeds {
    any Worker.finish(finished, _, _) returned _ {
      lines = finished.written.count_of('\n')
      earlier = plan.warmup_total(rate)
      result.measurements.evidence.counts.unsent == timetable.total() - max(lines - earlier, 0)
        and if result.warmup is some(warmup) {
          warmup.measurements.evidence.counts.unsent == max(earlier - lines, 0)
        }
    }
  }

  // Each reply that counted was a whole line of the worker's output, with a number that's past the
  // warm-up's, and wasn't an echo of its request.
  claim if succeeds {
    any Worker.finish(finished, _, _) returned _ {
      every reply in result.replies {
        reply.number >= 1
          and has_reply_to(
            finished.output_read,
            plan.warmup_total(rate) + reply.number,
            plan.message,
          )
      }
    }
  }

  var warmer = warm_up(edit worker, plan, rate)
  if edit warmer is some(cold) and not cold.meter.ledger.is_all_answered() {
    ending = cold.finish(edit worker, plan.grace)

    // The timetable never begins, so the rate fails with all of its requests unsent.
    unused = Meter(plan.timetable(rate), plan.target, plan.deadline())
    return conclude(plan, result_of(cold), unused, cold, ending)
  }

  var feeder = if warmer is some(warm) {
    proof nothing_is_left_over(warm, worker)
    warm.followed_by(plan.timetable(rate), plan.deadline())
  } else {
    Feeder(plan.timetable(rate), plan.target, plan.message, plan.startup, plan.deadline())
  }

  feeder.feed(edit worker)
  proof replies_are_in_output(feeder, worker)
  ending = feeder.finish(edit worker, plan.grace)
  conclude(plan, warmer.map(warm => result_of(warm)), feeder.meter, feeder, ending)
}

// Feeds the worker the plan's warm-up, if there is one, and returns its feeder.
fn warm_up(edit worker: Worker, plan: Plan, rate: Rate) -> Feeder? {
  proved require worker.written.is_empty() and worker.output_read.is_empty()

  warmup = try plan.warmup
  var feeder = Feeder(
    warmup.timetable(rate),
    plan.target,
    plan.message,
    plan.startup,
    deadline: warmup.length + warmup.settle,
  )

  feeder.feed(edit worker)
  feeder
}

fn result_of(warmer: Feeder) -> WarmupResult {
  WarmupResult {
    rate: warmer.meter.ledger.timetable.rate,
    measurements: warmer.meter.measurements(),
  }
}

// Judges the trial's `meter`. `last_feeder` is the warm-up's if that's unfinished.
fn conclude(
  plan: Plan,
  warmup: WarmupResult?,
  meter: Meter,
  last_feeder: Feeder,
  ending: Ending,
) -> Trial {
  rate = meter.ledger.timetable.rate
  if last_feeder.was_interrupted {
    fail Interrupted { rate, warmup, counts: meter.ledger.counts(), ending }
  }

  measurements = meter.measurements()
  verdict = judge(measurements.evidence, plan.target.percentile)
  lag = last_feeder.lag.worst
  Trial {
    rate,
    warmup,
    measurements,
    verdict,
    was_late_only_at_first: verdict.is_only_slow() and meter.ended_on_time(),
    hung_up: last_feeder.hung_up,
    own_lag: if lag > plan.target.max_delay / 2 { some(lag) } else { none },
    ending,
    replies: meter.replies,
  }
}
