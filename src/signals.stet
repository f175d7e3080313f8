// What the signals that stop a program do to this one.
import sockets
import unix

const stop_signals: List<unix.SignalKind> = [:int, :term, :hup, :quit]

// How long the program has to finish after one of those.
pub const time_to_stop = 5s

// A signal cancels `work`, and the program then exits by that signal once main has returned.
pub fn catching(work: fn() -> u8) -> u8 {
  (exit_code, received) = sockets.until_signal(stop_signals, time_to_stop, work)
  if received is some(signal) { Signals.exit_with_signal(signal) }
  exit_code
}

// A signal that comes during `work` is dropped.
pub fn ignoring<R>(work: fn() -> R) -> R { sockets.ignore_signals(stop_signals, work) }
