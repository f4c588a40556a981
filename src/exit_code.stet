// The exit codes, which scripts act on. --help also exits with 0, and an interrupted run ends by
// its signal.
import ./entry { Entry }
import ./verdict { Verdict }

// No result has either of these, so a run that went wrong can't be taken for one.
pub const output_lost: u8 = 1
pub const bad_input: u8 = 2

pub table for_verdict(verdict: Verdict) -> u8 {
  :confirmed(_)      => 0
  :provisional(_, _) => 3
  :unregistered      => 4
  :inconclusive(_)   => 5
}

pub fn for_list(entries: [Entry]) -> u8 {
  claim result == if any shown in entries { entry.needs_asking_again(shown) } { 6 } else { 0 }

  if entries.all(shown => shown.is_settled()) { 0 } else { 6 }
}
