// Workers for the simulated machine, which run in simulated time.
import codec
import exec { FakeChildren }
import io
import random
import tasks
import unix { Machine, ProcessInfo }

// Knows which of the simulated children are running, which unix's FakeMachine doesn't.
pub data WorkersMachine {}

pub WorkersMachine is Machine {
  fn process(self, pid: Int) -> Machine.process {
    if not FakeChildren.new().is_running(pid) { return :failed(:missing) }
    :ok(ProcessInfo { name: "worker", parent: 0, memory: none })
  }

  forward memory, system, stay_awake
}

// A worker's name says how it treats each request.
pub fn play(name: Str) -> u8 {
  if name == "deaf" {
    _ = tasks.sleep(24h)
    return 0
  }

  // `lingers NAME` is that worker, but it doesn't exit when its input ends.
  if name == "lingers" {
    _ = serve_all(Env.args()[0])
    return play("deaf")
  }

  if name == "looks-up" {
    look_up()
    return 0
  }

  if name == "records" {
    return record() catch _ { 3 }
  }

  if name == "parses" {
    return parse() catch _ { 3 }
  }

  serve_all(name)
}

fn serve_all(name: Str) -> u8 {
  var count = 0
  io.each_stdin_line(line => {
    count += 1
    serve(name, count, concat([line, "\n"]))
  }) catch e {
    return if e is Crash(crash) { crash.code } else { 3 }
  }

  0
}

// `looks-up WORK LEAST MOST SEED` works on one request at a time, for WORK milliseconds. Each reply
// then waits a random LEAST to MOST milliseconds, which holds up no other.
fn look_up() {
  [work, least, most, seed] = Env.args().filter_map(arg => arg.to_int()) else panic("bad arguments")
  tasks.workers(
    max_tasks: tasks.unlimited,
    next: () => {
      line = (io.read_stdin_line(100) catch _ { none }) else return :done
      if work > 0 { _ = tasks.sleep(work * 1ms) }
      :ok(line.to_int() else panic("a request is a number"))
    },
    work: number => {
      var rng = random.stream(seed, number)
      _ = tasks.sleep(rng.between(least, most) * 1ms)
      Console.print("{number}")
    },
  )
}

// `parses PAUSE WORK` reads nothing for PAUSE milliseconds, and then takes WORK over each request.
// When its input ends it logs how many it has read, and exits with 1 if there's part of another.
fn parse() -> u8 {
  [pause, work] = Env.args().filter_map(arg => arg.to_int()) else panic("bad arguments")
  _ = tasks.sleep(pause * 1ms)
  var unread = List<u8>(), count = 0
  while io.read_stdin_chunk() is some(chunk) {
    unread.extend(chunk)
    while unread.find('\n') is some(end) {
      count += 1
      _ = tasks.sleep(work * 1ms)
      io.write_stdout(concat([unread[..end].cut(' ').0, "\n"]))
      unread.remove_range(0, end + 1)
    }
  }

  io.print_error("read {count}")
  if unread.is_empty() { 0 } else { 1 }
}

// Echoes its input as a terminal would. When that ends, it logs all that it has read, in hex.
fn record() -> u8 {
  var input = List<u8>()
  while io.read_stdin_chunk() is some(chunk) {
    input.extend(chunk)
    io.write_stdout(chunk.replace("\n", "\r\n"))
  }

  io.print_error(codec.hex(input))
  0
}

type Crash { code: u8 }

fn serve(name: Str, count: Int, reply: [u8]) {
  match name {
    "instant" => {}
    "takes-10ms" => { _ = tasks.sleep(10ms) }
    "starts-cold" => if count <= 20 { _ = tasks.sleep(50ms) }
    "pauses-at-11" => if count == 11 { _ = tasks.sleep(1s) }
    "takes-10ms-and-pauses-at-100" => {
      _ = tasks.sleep(if count == 100 { 310ms } else { 10ms })
    }
    "takes-10ms-and-pauses-at-200" => {
      _ = tasks.sleep(if count == 200 { 310ms } else { 10ms })
    }
    "pauses-and-answers-at-100" => {
      if count == 1 { _ = tasks.sleep(1s) }
      if count == 100 {
        io.write_stdout(List.filled_by(100, index => "{index + 1}\n").join(""))
      }

      return
    }
    "answers-in-tens" => {
      if count % 10 == 0 {
        io.write_stdout(List.filled_by(10, index => "{count - 9 + index}\n").join(""))
      }

      return
    }
    "drops-3" => if count == 3 { return }
    "drops-7" => if count == 7 { return }
    "drops-401" => if count == 401 { return }
    "crashes-at-5" => if count == 5 { fail Crash { code: 7 } }
    "crashes-at-7" => if count == 7 { fail Crash { code: 3 } }
    "repeats-1-at-11" => if count == 11 { io.write_stdout("1\n") }
    "only-echoes" => return io.write_stdout(reply.replace("\n", "\r\n"))
    "stutters" => return io.write_stdout(concat(["working\n", reply, reply]))
    else => panic("there's no such worker")
  }

  io.write_stdout(reply)
}
