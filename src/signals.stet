// Lets a command remove its unfinished file before a signal ends it.
import sockets

const grace = 5s  // After this long, the signal ends the program even if it hasn't cleaned up.

// Ctrl-C, SIGTERM or SIGHUP cancels `work`, and ends the program once that has returned or failed.
pub fn defer_during<R, E>(work: fn() -> R fails E) -> R fails E {
  (result, received) = sockets.until_signal([:int, :term, :hup], grace, work)
  if received is some(signal) { Signals.exit_with_signal(signal) }
  result
}
