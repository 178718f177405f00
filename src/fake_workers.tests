// Workers for the simulated machine, which run in simulated time.
import codec
import exec { FakeChildren }
import io
import random
import tasks
import time
import unix { Machine, ProcessInfo }

// Knows which of the simulated children are running, which unix's FakeMachine doesn't.
pub data WorkersMachine {}

pub WorkersMachine is Machine {
  fn process(self, pid: Int) -> Machine.process {
    if not FakeChildren.new().is_running(pid) { return :failed(:missing) }
    :ok(ProcessInfo { name: "worker", parent: 0, memory: none })
  }

  forward memory, system, stay_awake
}

// Plays the worker that the program's name and arguments describe, and returns its exit code.
pub fn play(name: Str) -> u8 {
  words = ["{name}"] + Env.args().map(argument => argument.text())
  play_words(words) catch e {
    if e is Crash(_) { crash_code } else { 3 }
  }
}

// `deaf` reads nothing and never exits. `lingers WORKER` is that worker until its input ends, and
// is then deaf.
fn play_words(words: [Text]) -> u8 {
  match words {
    ["deaf"] => stay()
    ["lingers", ..] => {
      serve_all(words[1..])
      stay()
    }
    ["looks-up", work, least, most, seed] =>
      look_up(duration(work), duration(least), duration(most), number(seed))
    ["parses", pause, work] => return parse(duration(pause), duration(work))
    ["records"] => record()
    else => serve_all(words)
  }

  0
}

fn number(word: Str) -> Int { word.to_int() else panic("it isn't a number") }

fn duration(word: Str) -> Duration { time.parse_duration(word) else panic("it isn't a duration") }

fn stay() { _ = tasks.sleep(24h) }

fn serve_all(habits: [Text]) {
  var count = 0
  io.each_stdin_line(line => {
    count += 1
    serve(habits, count, concat([line, "\n"]))
  })
}

type Crash {}

// What a worker exits with at `crashes-at`.
const crash_code = 42

// Answers the worker's `count`th request, by repeating it unless a habit says otherwise. `takes`
// and `pauses-at` may be followed by another habit, as in `takes 10ms pauses-at 100 300ms`. In
// `answers-as 'N ok'`, the N stands for the request's number.
fn serve(habits: [Text], count: Int, request: [u8]) {
  match habits {
    [] | ["instant"] => {}
    ["takes", work, ..] => {
      _ = tasks.sleep(duration(work))
      return serve(habits[2..], count, request)
    }
    ["pauses-at", at, pause, ..] => {
      if count == number(at) { _ = tasks.sleep(duration(pause)) }
      return serve(habits[3..], count, request)
    }
    ["starts-cold"] => if count <= 20 { _ = tasks.sleep(50ms) }
    ["drops", at] => if count == number(at) { return }
    ["crashes-at", at] => if count == number(at) { fail Crash {} }
    ["repeats-first-at", at] => if count == number(at) { io.write_stdout("1\n") }
    ["answers-in-batches", size] => return answer_batch(number(size), count)
    ["answers-as", form] => return io.write_stdout(form.replace("N", "{count}") + "\n")
    ["only-echoes"] => return io.write_stdout(request.replace("\n", "\r\n"))
    ["stutters", ..] => return io.write_stdout(concat(["working\n", request, request]))
    else => panic("there's no such worker")
  }

  io.write_stdout(request)
}

// Holds the replies back until it has `size` of them.
fn answer_batch(size: Int, count: Int) {
  if count % size != 0 { return }
  io.write_stdout(List.filled_by(size, index => "{count - size + 1 + index}\n").join(""))
}

// Works on one request at a time, for `work`. Each reply then waits from `least` to `most`, in
// random whole milliseconds, which holds up no other.
fn look_up(work: Duration, least: Duration, most: Duration, seed: Int) {
  tasks.workers(
    max_tasks: tasks.unlimited,
    next: () => {
      line = (io.read_stdin_line(100) catch _ { none }) else return :done
      if work > 0s { _ = tasks.sleep(work) }
      :ok(line.to_int() else panic("a request is a number"))
    },
    work: request => {
      var rng = random.stream(seed, request)
      _ = tasks.sleep(rng.between(least.ms(), most.ms()) * 1ms)
      Console.print("{request}")
    },
  )
}

// Reads nothing for `pause`, and then takes `work` over each request. When its input ends it logs
// how many it has read, and exits with 1 if there's part of another.
fn parse(pause: Duration, work: Duration) -> u8 {
  _ = tasks.sleep(pause)
  var unread = List<u8>(), count = 0
  while io.read_stdin_chunk() is some(chunk) {
    unread.extend(chunk)
    while unread.find('\n') is some(end) {
      count += 1
      _ = tasks.sleep(work)
      io.write_stdout(concat([unread[..end].cut(' ').0, "\n"]))
      unread.remove_range(0, end + 1)
    }
  }

  io.print_error("read {count}")
  if unread.is_empty() { 0 } else { 1 }
}

// Echoes its input as a terminal would. When that ends, it logs all that it has read, in hex.
fn record() {
  var input = List<u8>()
  while io.read_stdin_chunk() is some(chunk) {
    input.extend(chunk)
    io.write_stdout(chunk.replace("\n", "\r\n"))
  }

  io.print_error(codec.hex(input))
}
