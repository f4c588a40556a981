// What can go wrong once the options have been accepted, and what the user is told of each.
import io
import unix
import ./exit_code { bad_input, output_lost }

pub type Failure =
  | bad_number
  | bad_registries(problem: LogLine)
  | unreadable_list(io.Error)
  | unreported(io.Error)
  | unsaved(io.Error)
  | interrupted(unix.SignalKind)

// Returns the exit code.
pub fn Failure.report(self) -> u8 {
  (code, message): (u8, LogLine) = match self {
    :bad_number => (bad_input, "a chip number has 15 digits, 9 digits or 10 hexadecimal characters")
    :bad_registries(problem) => (bad_input, problem)
    :unreadable_list(e) => (bad_input, "the list couldn't be read: {e}")
    :unreported(e) => (output_lost, "the result couldn't be written: {e}")
    :unsaved(e) if e.reason is :changed =>
      (output_lost, "the unsettled lines weren't saved, because the --again file has changed")
    :unsaved(e) => (output_lost, "the unsettled lines couldn't be saved: {e}")
    :interrupted(signal) => {
      // Shells expect this, and it takes effect when main returns.
      Signals.exit_with_signal(signal)
      (signal.exit_code(), "interrupted, so there's no result")
    }
  }

  io.report(code, "chipsearch: {message}")
}
