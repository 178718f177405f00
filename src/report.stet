// The text of the report: a row for each trial and warm-up as the trial ends, and then a summary.
import unix
import ./ledger { Counts }
import ./meter { Measurements }
import ./search { Search }
import ./trial { Assessment, Interrupted, Trial }
import ./verdict { Target }
import ./warmup { Warmup, WarmupResult }
import ./worker { Ending }

pub fn heading(target: Target) -> Text {
  tail = "p" + target.percentile.text().without_trailing_zeros()
  figures = ["rate/s", "result", "answered", "unanswered", "unsent", "p50", tail, "max", "backlog"]
  line(figures, "worker")
}

// The trial's row, under its warm-up's if it had one.
pub fn rows(trial: Trial) -> Text {
  warmup = trial.warmup else return row(trial)
  "{warmup_row(warmup, delay_figures(warmup.measurements))}\n{row(trial)}"
}

pub fn interrupted_rows(trial: Interrupted) -> Text {
  figures = leading_figures(trial.rate, "-", trial.counts) + blanks(4)
  own = line(figures, last_column(trial.ending, ["interrupted"]))
  warmup = trial.warmup else return own
  "{warmup_row(warmup, blanks(3))}\n{own}"
}

fn warmup_row(warmup: WarmupResult, delays: [Text]) -> Text {
  columns(leading_figures(warmup.rate, "warmup", warmup.measurements.evidence.counts) + delays)
}

fn row(trial: Trial) -> Text {
  result = if trial.passes() { "pass" } else { "FAIL" }
  rest = match trial.finding {
    :measured(found) => delay_figures(found.measurements) + [backlog_text(found.measurements)]
    :warmup_unfinished(_) => blanks(4)
  }

  figures = leading_figures(trial.rate, result, trial.counts()) + rest
  line(figures, last_column(trial.ending, remarks(trial)))
}

fn leading_figures(rate: Int, result: Str, counts: Counts) -> List<Text> {
  [
    rate.with_commas(),
    result,
    counts.answered.with_commas(),
    counts.unanswered.with_commas(),
    counts.unsent.with_commas(),
  ]
}

fn delay_figures(measured: Measurements) -> List<Text> {
  [delay_text(measured.median), delay_text(measured.tail), delay_text(measured.slowest)]
}

fn backlog_text(measured: Measurements) -> Text {
  growth = measured.evidence.backlog.rise()
  (if growth < 0 { "" } else { "+" }) + growth.with_commas()
}

fn blanks(count: Size) -> List<Text> { List.filled(count, "-") }

fn last_column(ending: Ending, take notes: List<Text>) -> Text {
  if ending.was_cut_off { notes.push("last request cut off") }
  ending_text(ending) + if notes.is_empty() { "" } else { "  ({notes.join(", ")})" }
}

// Rows are printed as they come, so the columns can't be fitted to them.
const widths = [10, 6, 10, 10, 10, 7, 7, 7, 10]

fn columns(figures: [Text]) -> Text {
  List.filled_by(figures.size, column => figures[column].pad_start(widths[column])).join(" ")
}

fn line(figures: [Text], rest: Str) -> Text { "{columns(figures)}  {rest}" }

fn delay_text(delay: Duration?) -> Text {
  if delay is some(time) { "{time}" } else { "never" }
}

fn faults(found: Assessment) -> List<Text> {
  var notes = List<Text>()
  if found.verdict.has_missing { notes.push("replies missing") }
  if found.verdict.is_slow { notes.push("slow") }
  if found.was_late_only_at_first { notes.push("late only at first") }
  if found.verdict.is_growing { notes.push("backlog growing") }
  notes
}

fn remarks(trial: Trial) -> List<Text> {
  var notes: List<Text> = match trial.finding {
    :measured(found) => faults(found)
    :warmup_unfinished(_) => ["warm-up unfinished"]
  }

  if trial.hung_up { notes.push("hung up early") }
  if trial.own_lag is some(lag) {
    notes.push("breakrate itself fell {lag.round_up(1ms)} behind")
  }

  own_strays = if trial.finding is :measured(found) { found.measurements.strays } else { 0 }
  strays = own_strays + (trial.warmup?.measurements.strays else 0)
  if strays > 0 { notes.push(strays.with_noun("stray line")) }
  notes
}

fn ending_text(ending: Ending) -> Text {
  status = match ending.status {
    :exited(code) => "exit {code}"
    :killed(number) => signal_name(number)
    :unkillable => "still running after SIGKILL"
  }

  if ending.was_stopped { "stopped: {status}" } else { status }
}

fn signal_name(number: Int) -> Text {
  kind = unix.SignalKind.of_number(number) else return "signal {number}"
  "SIG{kind.name.upper_ascii()}"
}

pub fn summary(search: Search, warmup: Warmup?) -> Text {
  tried = "Passed: {rates(search, passed: true)}\nFailed: {rates(search, passed: false)}"
  "{warmup_line(warmup)}{tried}\n{headroom_line(search)}{advice(search)}"
}

fn warmup_line(given: Warmup?) -> Text {
  warmup = given else return ""
  pace = if warmup.rate is some(rate) {
    "{rate.with_commas()} a second"
  } else {
    "each trial's rate"
  }

  "Warm-up: {warmup.length} at {pace}\n"
}

fn rates(search: Search, passed: Bool) -> Text {
  found = search.outcomes.filter(outcome => outcome.passed == passed).map(outcome => outcome.rate)
  if found.is_empty() { "none" } else { found.sorted().map(rate => rate.with_commas()).join("  ") }
}

fn headroom_line(search: Search) -> Text {
  fastest = search.fastest_pass else return ""
  if search.settings.headroom == 0 { return "" }
  "Headroom: {search.settings.headroom}% below {fastest.with_commas()} a second{caveat(search)}\n"
}

fn advice(search: Search) -> Text {
  rate = search.recommended() else return "{why_none(search)}, so none is recommended."
  text = "Recommended: {rate.with_noun("request")} a second"
  if search.settings.headroom == 0 { text + caveat(search) } else { text }
}

// This ends whichever line names the fastest pass.
fn caveat(search: Search) -> Text {
  if search.fastest_pass == search.settings.max {
    return ". That's --max, so the limit may be higher."
  }

  if search.has_found_limit() { return "" }
  ". The search was cut short, so the limit may be higher."
}

fn why_none(search: Search) -> Text {
  when = if search.next_rate() is none { "" } else { " before the search was cut short" }
  if search.fastest_pass is none { return "No rate passed{when}" }
  if search.ceiling() is none { return "No rate leaves that much headroom" }
  "No rate with that much headroom passed{when}"
}
