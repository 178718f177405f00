// The text of the report: a row for each trial as it ends, and then a summary.
import unix
import ./search { Search }
import ./trial { Interrupted, Trial }
import ./verdict { Target }
import ./worker { Ending }

pub fn heading(target: Target) -> Text {
  tail = "p" + target.percentile.text().without_trailing_zeros()
  figures = ["rate/s", "result", "answered", "unanswered", "unsent", "p50", tail, "max", "backlog"]
  line(figures, "worker")
}

pub fn row(trial: Trial) -> Text {
  measured = trial.measurements
  counts = measured.evidence.counts
  growth = measured.evidence.backlog.rise()
  figures: [Text; 9] = [
    trial.rate.with_commas(),
    if trial.verdict.passes() { "pass" } else { "FAIL" },
    counts.answered.with_commas(),
    counts.unanswered.with_commas(),
    counts.unsent.with_commas(),
    delay_text(measured.median),
    delay_text(measured.tail),
    delay_text(measured.slowest),
    (if growth < 0 { "" } else { "+" }) + growth.with_commas(),
  ]

  line(figures, last_column(trial.ending, remarks(trial)))
}

pub fn interrupted_row(trial: Interrupted) -> Text {
  counts = trial.counts
  figures: [Text; 9] = [
    trial.rate.with_commas(),
    "-",
    counts.answered.with_commas(),
    counts.unanswered.with_commas(),
    counts.unsent.with_commas(),
    "-",
    "-",
    "-",
    "-",
  ]

  line(figures, last_column(trial.ending, ["interrupted"]))
}

fn last_column(ending: Ending, take notes: List<Text>) -> Text {
  if ending.was_cut_off { notes.push("last request cut off") }
  ending_text(ending) + if notes.is_empty() { "" } else { "  ({notes.join(", ")})" }
}

// Rows are printed as they come, so the columns can't be fitted to them.
const widths = [10, 6, 10, 10, 10, 7, 7, 7, 10]

fn line(figures: [Text], rest: Str) -> Text {
  var text = ""
  for column, figure in figures { text.add("{figure.pad_start(widths[column])} ") }
  "{text} {rest}"
}

fn delay_text(delay: Duration?) -> Text {
  if delay is some(time) { "{time}" } else { "never" }
}

fn remarks(trial: Trial) -> List<Text> {
  var notes = List<Text>()
  if trial.verdict.has_missing { notes.push("replies missing") }
  if trial.verdict.is_slow { notes.push("slow") }
  if trial.was_late_only_at_first { notes.push("late only at first") }
  if trial.verdict.is_growing { notes.push("backlog growing") }
  if trial.hung_up { notes.push("hung up early") }
  if trial.own_lag is some(lag) {
    notes.push("breakrate itself fell {lag.round_up(1ms)} behind")
  }

  if trial.measurements.strays > 0 {
    notes.push(trial.measurements.strays.with_noun("stray line"))
  }

  notes
}

fn ending_text(ending: Ending) -> Text {
  status = match ending.status {
    :exited(code) => "exit {code}"
    :killed(number) => signal_name(number)
    :unkillable => "still running after SIGKILL"
  }

  if ending.was_stopped { "stopped: {status}" } else { status }
}

fn signal_name(number: Int) -> Text {
  kind = unix.SignalKind.of_number(number) else return "signal {number}"
  "SIG{kind.name.upper_ascii()}"
}

pub fn summary(search: Search) -> Text {
  "Passed: {rates(search, passed: true)}\nFailed: {rates(search, passed: false)}\n{advice(search)}"
}

fn rates(search: Search, passed: Bool) -> Text {
  found = search.outcomes.filter(outcome => outcome.passed == passed).map(outcome => outcome.rate)
  if found.is_empty() { "none" } else { found.sorted().map(rate => rate.with_commas()).join("  ") }
}

fn advice(search: Search) -> Text {
  is_over = search.next_rate() is none
  rate = search.recommended() else {
    if is_over { return "No rate passed, so none is recommended." }
    return "No rate passed before the search was cut short, so none is recommended."
  }

  text = "Recommended: {rate.with_noun("request")} a second"
  if rate == search.range.max { return "{text}. That's --max, so the limit may be higher." }
  if is_over { return text }
  "{text}. The search was cut short, so the limit may be higher."
}
