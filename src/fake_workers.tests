// Workers for the simulated machine, which run in simulated time.
import io
import tasks

// A worker's name says how it treats each request.
pub fn play(name: Str) -> u8 {
  if name == "deaf" {
    _ = tasks.sleep(24h)
    return 0
  }

  var count = 0
  io.each_stdin_line(line => {
    count += 1
    serve(name, count, concat([line, "\n"]))
  }) catch _ {
    return 3
  }

  0
}

type Crash {}

fn serve(name: Str, count: Int, reply: [u8]) {
  match name {
    "instant" => {}
    "takes-10ms" => { _ = tasks.sleep(10ms) }
    "pauses-at-11" => if count == 11 { _ = tasks.sleep(1s) }
    "drops-7" => if count == 7 { return }
    "crashes-at-7" => if count == 7 { fail Crash {} }
    "stutters" => return io.write_stdout(concat(["working\n", reply, reply]))
    else => panic("there's no such worker")
  }

  io.write_stdout(reply)
}
