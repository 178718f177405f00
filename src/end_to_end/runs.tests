// What the tests in this folder share: ways to run breakrate inside `with_workers`, and the one
// place where its report is taken apart.
import exec { Exec }
import tasks
import unix { SignalKind }
import server/scenarios { HostProcess, run_command, start_command }
import /src/ledger { Counts }

with scenarios

// The exit code is none while the program is still running.
pub data Run { exit_code: Int?, stdout: Text = "", stderr: Text = "" }

pub fn breakrate(command: Str) -> Run {
  result = run_command(command)
  Run { exit_code: result.exit_code, stdout: result.stdout, stderr: result.stderr }
}

pub fn so_far(process: HostProcess) -> Run {
  Run { exit_code: process.exit_code(), stdout: process.stdout(), stderr: process.stderr() }
}

// Calls `disturb` when the program has run for `at`. It then has to exit within `limit`.
pub fn disturbed(
  command: Str,
  at: Duration,
  limit: Duration = 1m,
  disturb: fn(HostProcess),
) -> Run {
  process = start_command(command)
  _ = tasks.sleep(at)
  disturb(process)
  expect process.wait_for_exit(limit) is not none
  so_far(process)
}

// Sends the signal at `at`. The program then has to end by that signal, within `limit`.
pub fn interrupted(command: Str, at: Duration, limit: Duration, signal: SignalKind = :int) -> Run {
  run = disturbed(command, at, limit, process => process.signal(signal))
  expect run.exit_code == Int(signal.exit_code())
  run
}

// From now on no fake worker can be started, as if its file were gone.
pub fn remove_workers() { Exec.only_scripts = true }

// How many workers with this name have been started.
pub fn starts_of(name: Str) -> Int { Exec.calls.count(words => words[0] == name) }

// All that each of the workers with this name was sent, in the order that they were started.
pub fn inputs_of(name: Str) -> List<Text> {
  var inputs = List<Text>()
  for index, words in Exec.calls {
    if words[0] == name { inputs.push(Exec.stdin_of(index)) }
  }

  inputs
}

// The rows under the heading, whether they're of trials or of warm-ups.
pub fn Run.rows(self) -> List<Row> {
  lines = @stdout.cut_text("\n\n").0.lines()
  if lines.is_empty() { return [] }
  expect lines[0].starts_with("    rate/s ")
  lines[1..].map(line => Row { line })
}

// The lines after the rows and a blank line. There are none if there's no summary.
pub fn Run.summary(self) -> List<Text> {
  summary = @stdout.cut_text("\n\n").1 else return []
  expect summary.ends_with("\n")
  summary.lines().map(line => "{line}")
}

// The summary's last line.
pub fn Run.advice(self) -> Text { @summary().last() else panic("there's no summary") }

pub fn Run.recommended(self) -> Int? {
  ["Recommended:", rate, ..] = (try @summary().last()).words().list() else return none
  number_in(rate)
}

fn number_in(figure: Str) -> Int {
  figure.replace(",", "").to_int() else panic("it isn't a number")
}

pub fn Run.table(self) -> List<Text> { @rows().map(row => row.text()) }

pub fn Run.judged_rows(self) -> List<Row> { @rows().filter(row => row.result() is "pass" | "FAIL") }

// Each judged row's rate, result and number answered, and then its remarks.
pub fn Run.verdicts(self) -> List<Text> {
  @judged_rows().map(row => {
    remarks = if row.line.cut('(').1 is some(text) { " ({text}" } else { "" }
    row.words()[..3].join(" ") + remarks
  })
}

pub data Row { line: Text }

fn Row.words(self) -> List<Str> { @line.words().list() }

fn Row.number(self, column: Int) -> Int { number_in(@words()[column]) }

// The whole row, with one space between words.
pub fn Row.text(self) -> Text { @words().join(" ") }

pub fn Row.rate(self) -> Int { @number(0) }

pub fn Row.result(self) -> Text { @words()[1] }

pub fn Row.counts(self) -> Counts {
  Counts { answered: @number(2), unanswered: @number(3), unsent: @number(4) }
}

pub fn Row.sent(self) -> Int { @counts().answered + @counts().unanswered }

pub fn Row.total(self) -> Int { @sent() + @counts().unsent }

// A trial's last column, as it's printed: how the worker ended, and then the remarks.
pub fn Row.ending(self) -> Text {
  var rest = @line[..]
  for figure in @words()[..9] { rest = rest.trim_start()[figure.size..] }
  rest.strip_prefix("  ") else panic("two spaces come before the last column")
}
