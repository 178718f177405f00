// The command lines that are refused, and the rate that a search starts at.
import server/scenarios
import /src/main { with_workers }
import ./runs { Run, breakrate, starts_of }

with scenarios

// Runs a command line that has to be refused before it starts a worker.
fn refused(options: Str) -> Run {
  run = breakrate("{options} instant")
  expect run.exit_code == 2 and run.stdout == "" and starts_of("instant") == 0
  run
}

test "a bad command line starts nothing" {
  options = each(
    "--from 0",
    "--from 200 --max 100",
    "--max 100000001",
    "--duration 0s",
    "--duration 25h",
    "--percentile 0",
    "--percentile 100.001",
    "--drain=-1s",
    "--warmup 0s",
    "--warmup 25h",
    "--warmup 1s --warmup-rate 0",
    "--warmup 1s --warmup-rate 100000001",
    "--warmup 1s --settle=-1s",
    "--message 'two\nlines'",
  )

  with_workers(() => { _ = refused(options) })
}

test "--settle and --warmup-rate need --warmup" {
  (option, value) = each(("--settle", "10s"), ("--warmup-rate", "10"))
  with_workers(() => {
    expect refused("{option} {value}").stderr.contains("{option} needs --warmup")
  })
}

test "--headroom is a whole number from 0 to 99" {
  percent = each("100", "-1", "2.5", "20%", "''")
  with_workers(() => {
    expect refused("--headroom {percent}").stderr.contains("--headroom")
    expect breakrate("--help").stdout.contains("--headroom PERCENT")
  })
}

test "a --from that's given can't be above --max, even if it's 100" {
  with_workers(() => {
    expect refused("--from 100 --max 50").stderr.contains("--from is above --max")
  })
}

test "without --from, the first rate is 100 or --max, whichever is lower" {
  with_workers(() => {
    run = breakrate("--max 50 --duration 1s instant")
    expect run.verdicts() == ["50 pass 50"] and run.exit_code == 0
    expect run.advice()
      == "Recommended: 50 requests a second. That's --max, so the limit may be higher."

    expect breakrate("--max 150 --duration 1s instant").verdicts()
      == ["100 pass 100", "150 pass 150"]
    expect breakrate("--help").stdout.contains("100 or --max, whichever is lower")
  })
}

type LowRate = Int where 1 <= it <= 200

test "only rates that were given can clash, and the search starts within them" (
  from: LowRate?,
  limit: LowRate?,
) {
  from_option = if from is some(rate) { "--from {rate}" } else { "" }
  max_option = if limit is some(rate) { "--max {rate}" } else { "" }
  with_workers(() => {
    run = breakrate("{from_option} {max_option} --duration 1ms deaf")
    clashes = from is some(first) and limit is some(most) and first > most
    expect run.exit_code == if clashes { 2 } else { 1 }
    if clashes { return }
    expect run.verdicts()[0].starts_with("{from else min(100, limit else 100)} FAIL")
  })
}
