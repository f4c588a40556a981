// Ctrl-C, and the other signals that stop a search.
import sockets
import unix

const signals: List<unix.SignalKind> = [:int, :term, :hup]

// After a signal, the program is killed if it hasn't ended in this time.
const time_to_stop = 2s

// Runs `work`, and cancels it if a signal comes. Returns its result, and that signal.
pub fn watch<T>(work: fn() -> T) -> (T, unix.SignalKind?) {
  sockets.until_signal(signals, time_to_stop, work)
}
