// How a search learns of SIGINT, SIGTERM or SIGHUP. Main turns each into a cancel of its task.
import tasks

// Lets other tasks run, and returns false if a signal has come.
pub fn may_go_on() -> Bool { tasks.yield_now() }

// Sleeps for a millisecond, and returns true if a signal has come by then.
pub fn sleep_and_check() -> Bool { tasks.sleep(1ms) is :canceled }
