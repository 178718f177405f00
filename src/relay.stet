// Shows a worker's standard error on a terminal that has `stty tostop`. A worker is in the
// background of our terminal, so that would suspend it for writing there. It gets a terminal of its
// own instead, whose output we copy to ours.
import exec { Exec, TerminalModes }
import net { Net }
import tasks
import unix { Terminal }

// Our standard error, and how to set up a worker's terminal to stand in for it.
pub data Screen { stream: net.ConnId, modes: TerminalModes, rows: Int, columns: Int }

// Returns none unless our standard error is a terminal with tostop.
pub fn screen_with_tostop() -> Screen? {
  if not Terminal.is_terminal(:error) { return none }
  :ok(stream) = Exec.standard_stream(:error) else return none
  :ok(own_modes) = Exec.modes(stream) else return none
  if not own_modes.has(:tostop) { return none }

  // Our terminal processes the output, as by adding a CR to each LF, so the worker's mustn't.
  var modes = own_modes
  modes.set([:tostop, :opost], false)
  (rows, columns) = if Exec.window_size(stream) is :ok(high, wide) { (high, wide) } else { (0, 0) }
  Screen { stream, modes, rows, columns }
}

pub data Relay { from: net.ConnId, to: net.ConnId }

// Once a worker has ended, a screen that's paused can't hold the search up for longer than this.
const last_copy_limit = 1s

// If there's a relay, copies while `f` runs, even in a canceled task, and then copies what's left.
pub inline fn copy_during<R, E>(given: Relay?, f: fn() -> R fails E) -> R {
  has_ended = tasks.Notify.new()
  tasks.cancel_when(
    () => {
      _waker = WakeOnDrop { key: has_ended }
      f()
    },
    () => {
      if given is some(relay) { relay.copy_until(has_ended) }
      _ = tasks.sleep(forever)  // A return would cancel `f`.
    },
  )
}

unique type WakeOnDrop { key: tasks.Notify } cleanup key.wake_all()

// It ignores a cancel, since a worker may still log while it's being stopped after a signal.
fn Relay.copy_until(self, has_ended: tasks.Notify) {
  tasks.uncanceled(forever, () => {
    var unwritten = List<u8>()
    tasks.cancel_on_wake(has_ended, () => @copy_all(edit unwritten))
    tasks.limit_waits(last_copy_limit, () => @copy_all(edit unwritten))
  })
}

const read_bytes = 64 << 10

// Copies until the worker's terminal is closed, or this task is canceled. A slow screen holds up
// the worker, as it would with no relay, and never the feeding.
pub fn Relay.copy_all(self, edit unwritten: List<u8>) {
  while tasks.yield_now() {
    if unwritten.is_empty() and Net.read(@from, edit unwritten, read_bytes) is not :ok(_) { return }
    :sent(size) = Net.write_some(@to, unwritten) else return
    unwritten.remove_range(0, size)
    if not unwritten.is_empty() { _ = Net.wait_for_any([], [@to]) }
  }
}
