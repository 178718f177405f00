// breakrate: finds the fastest rate of requests that a line-based worker can sustain.
import cli
import ./timetable { Length, Rate, Timetable }

// Says how many requests a trial has.
data Options {
  from: Rate = 100,       // the first rate to try, in requests a second
  duration: Length = 5s,  // how long each trial's timetable lasts
}

Options is cli.Cli { from as "--from RATE" }

fn main() -> u8 {
  options = cli.read<Options>("breakrate") catch e { return cli.report(e) }
  timetable = Timetable { rate: options.from, length: options.duration }
  Console.print(timetable.total().with_noun("request"))
  0
}
