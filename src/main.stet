// breakrate: finds the fastest rate of requests that a line-based worker can sustain.
import cli
import exec
import io
import sockets
import system
import tasks
import ./relay { Screen }
import ./report
import ./search { Headroom, Outcome, Precision, Settings, Search, leaves_headroom }
import ./signals { may_go_on }
import ./timetable { Length, Pause, Rate, Timetable }
import ./trial { Interrupted, Plan }
import ./verdict { Percentile, Target }
import ./warmup { Warmup }
import ./worker { CannotStart }

type Line = Text where not it.contains("\n"), "has to be one line"

// Finds the fastest rate of requests that a worker can sustain. The worker reads numbered lines,
// and answers each with a line that starts with the same number.
data Options {
  worker: cli.Setting,  // the program to test
  arguments: cli.Rest,  // its arguments
  message: Line?,       // text to send after each request's number
  // the first rate to try, in requests a second; by default 100 or --max, whichever is lower
  from: Rate?,
  max: Rate = 1_000_000,     // the fastest rate to try
  precision: Precision = 5,  // stop when a failure is within this percent of a pass
  // recommend a rate at least this percent below the fastest pass, which may take one more trial
  headroom: Headroom = 0,
  duration: Length = 5s,  // how long each trial's timetable lasts
  max_delay: Length = 100ms,  // a reply is late this long after its request was due
  percentile: Percentile = 99,  // the percent of replies that have to be on time
  startup: Pause = 500ms,  // time for the worker to start, before the first request
  warmup: Length?,  // how long to feed each worker before its trial; by default not at all
  warmup_rate: Rate?,  // the warm-up's rate; by default the trial's own
  settle: Pause?,  // time for the worker to catch up after the warm-up; by default 10s
  drain: Pause = 1s,  // time for late replies, after the timetable and --max-delay
  grace: Pause = 1s,  // time for the worker to exit, before SIGTERM and again before SIGKILL
}
  where (from else max) <= max, "--from is above --max",
    warmup_rate is none or warmup is not none, "--warmup-rate needs --warmup",
    settle is none or warmup is not none, "--settle needs --warmup"

Options is cli.Cli {
  worker as "WORKER",
  arguments as "ARGUMENT",
  message as "--message TEXT",
  from as "--from RATE",
  max as "--max RATE",
  precision as "--precision PERCENT",
  headroom as "--headroom PERCENT",
  percentile as "--percentile PERCENT",
  warmup_rate as "--warmup-rate RATE"
}

// The rate that's summed up as recommended had a trial that met the command line's own target:
// each request of --duration was answered, and --percentile of them within --max-delay.
claim before report.summary(search, _) {
  any cli.read<Options> returned options {
    if search.recommended() is some(rate) {
      timetable = Timetable { rate, length: options.duration }
      target = Target { percentile: options.percentile, max_delay: options.max_delay }
      any trial.run(_, _, tried) returned done {
        tried == rate and done.passes() and done.meets(timetable, target)
      }
    }
  }
}

// It's at least --headroom percent below a rate that passed, and so below the fastest.
claim before report.summary(search, _) {
  any cli.read<Options> returned options {
    if search.recommended() is some(rate) {
      any trial.run(_, _, tried) returned done {
        done.passes() and leaves_headroom(rate, tried, options.headroom)
      }
    }
  }
}

// The search that's summed up had the command line's range, precision and headroom.
claim before report.summary(search, _) {
  any cli.read<Options> returned options {
    (search.settings.first, search.settings.max, search.settings.precision)
        == (options.from else min(100, options.max), options.max, options.precision)
      and search.settings.headroom == options.headroom
  }
}

// Every trial runs as the command line says.
claim before trial.run(_, plan, rate) {
  any cli.read<Options> returned options {
    rate <= options.max
      and plan.length == options.duration
      and (plan.target.max_delay, plan.target.percentile) == (options.max_delay, options.percentile)
      and (plan.startup, plan.drain, plan.grace) == (options.startup, options.drain, options.grace)
  }
}

// So does its warm-up.
claim before trial.run(_, plan, _) {
  any cli.read<Options> returned options {
    match (plan.warmup, options.warmup) {
      (some(warmup), some(length)) => (warmup.length, warmup.rate, warmup.settle)
        == (length, options.warmup_rate, options.settle else 10s)
      (none, none) => true
      else => false
    }
  }
}

// The message is the bytes that were typed, which cli has escaped wherever they aren't UTF-8.
claim every typed: List<u8> {
  system.raw_name_bytes(system.decode_file_name(typed)) == typed
}

claim before trial.run(_, plan, _) {
  any cli.read<Options> returned options {
    match (plan.message, options.message) {
      (some(message), some(text)) => message == system.raw_name_bytes(text)
      (none, none) => true
      else => false
    }
  }
}

fn Options.plan(self, tostop_screen: Screen?) -> Plan {
  Plan {
    length: @duration,
    target: Target { percentile: @percentile, max_delay: @max_delay },
    message: @message.map(text => system.raw_name_bytes(text)),
    startup: @startup,
    warmup: @warmup.map(length => Warmup { length, rate: @warmup_rate, settle: @settle else 10s }),
    drain: @drain,
    grace: @grace,
    tostop_screen,
  }
}

// If it fails, `search` still has the trials so far.
fn find_limit(command: Command, plan: Plan, edit search: Search) {
  proved require search.outcomes.is_empty()

  // The recommended rate was really tried, and that trial passed.
  claim if search.recommended() is some(rate) {
    any trial.run(_, _, tried) returned done { tried == rate and done.passes() }
  }

  claim every trial.run(_, _, tried) returned done {
    if done.passes() {
      done.meets(Timetable { rate: tried, length: plan.length }, plan.target)
    }
  }

  // Nobody is told to run at or above a rate that was seen to fail.
  claim if search.recommended() is some(rate) {
    every trial.run(_, _, tried) returned done { done.passes() or tried > rate }
  }

  // The headroom is measured from a trial that really passed.
  claim if search.fastest_pass is some(rate) {
    any trial.run(_, _, tried) returned done { tried == rate and done.passes() }
  }

  // The search ends, and never tries a rate above --max.
  spec settings = (old search).settings
  claim search.settings == settings and trial.run.calls.size <= 54
  claim before trial.run(_, given, rate) { given == plan and rate <= settings.max }

  // Unless it's interrupted, it goes on until there's nothing left to try.
  claim if succeeds {
    search.next_rate() is none or trial.run failed _ or may_go_on returned false
  }

  // No worker follows a trial without a check that no signal has come.
  claim before trial.run(_, _, _) {
    after trial.run returned _ { last may_go_on returned true }
  }

  while search.next_rate() is some(rate) {
    invariant trial.run.calls.size == search.outcomes.size and search.settings == settings
    invariant every trial.run(_, _, tried) returned done {
      search.outcomes.has(Outcome { rate: tried, passed: done.passes() })
    }

    invariant every outcome in search.outcomes {
      any trial.run(_, _, tried) returned done {
        tried == outcome.rate and done.passes() == outcome.passed
      }
    }

    // The heading comes with the first row, so that nothing is printed if no worker can start.
    heading = if search.outcomes.is_empty() { "{report.heading(plan.target)}\n" } else { "" }
    done = trial.run(command, plan, rate) catch Interrupted(partial) {
      print(heading + report.interrupted_rows(partial))
      break
    }

    print(heading + report.rows(done))
    search.record(Outcome { rate, passed: done.passes() })
    if not may_go_on() { break }
  }
}

// It doesn't buffer, so a slow reader holds us up now, and not during the next trial.
fn print(text: Str) { tasks.uncanceled(forever, () => io.write_stdout("{text}\n")) }

fn print_summary(search: Search, plan: Plan) { print("\n{report.summary(search, plan.warmup)}") }

fn report_lost_output(why: io.Error) -> u8 {
  io.report(3, "breakrate: the report was cut short: {why}")
}

fn run(options: Options) -> u8 {
  // However the search ends, its rows are summed up, unless they couldn't be written.
  claim print never called or report.summary called or print failed _
  claim after report.summary returned _ { print called }

  command = exec.any_program(options.worker.setting(), options.arguments.texts())
  first = options.from else min(100, options.max)
  var search = Search(Settings {
    first,
    max: options.max,
    precision: options.precision,
    headroom: options.headroom,
  })

  plan = options.plan(relay.screen_with_tostop())
  find_limit(command, plan, edit search) catch CannotStart(why) {
    // The worker is what has to be mended, so a summary that can't be written doesn't hide that.
    if not search.outcomes.is_empty() {
      _ = print_summary(search, plan) catch e { _ = report_lost_output(e) }
    }

    fail why
  }

  print_summary(search, plan)
  if search.recommended() is none { 1 } else { 0 }
}

fn run_and_report_errors(options: Options) -> u8 {
  run(options) catch e {
    match e {
      CannotStart(why) =>
        io.report(2, "breakrate: can't start {options.worker.text()}: {why.reason}")
      io.Error(why) => report_lost_output(why)
    }
  }
}

fn main() -> u8 {
  options = cli.read<Options>("breakrate") catch e { return cli.report(e) }

  // A signal leaves time to stop the worker in the usual way, and to print what's known so far.
  (exit_code, received) = sockets.until_signal(
    [:int, :term, :hup],
    options.grace * 2 + 5s,
    () => run_and_report_errors(options),
  )
  if received is some(signal) { Signals.exit_with_signal(signal) }
  exit_code
}
