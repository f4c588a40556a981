// What the program is expected to print. These words are written out apart from those in
// report.stet and entry.stet, which they check, so don't share any with them.
import server/scenarios { CommandResult }
import ./scenes { number, number_of }

// `gaps` has a line for each registry that didn't answer.
pub type Report =
  | confirmed(registry: Text)
  | provisional(registry: Text, gaps: Text)
  | unregistered
  | inconclusive(gaps: Text)

pub fn skipped(registry: Str) -> Text { "  {registry}: it was skipped\n" }

pub fn connection_refused(registry: Str) -> Text {
  "  {registry}: not sent, because the connection failed: connection refused\n"
}

pub fn match_lines(registry: Str, chip: Str = number) -> Text {
  "chip {chip} is registered with {registry}.\n"
    + "  Pet: Pet {chip}\n  Owner: Owner at {registry}\n  Contact: 555-0100\n"
}

// How a search for just this chip ends.
pub fn alone(report: Report, chip: Str = number) -> CommandResult {
  (exit_code, stdout): (u8, Text) = match report {
    :confirmed(registry) => (0, "MATCH: {match_lines(registry, chip)}")
    :provisional(registry, gaps) => (
      3,
      "PROVISIONAL MATCH: {match_lines(registry, chip)}"
        + "A higher-ranked registry may have a different record. No answer from:\n{gaps}",
    )
    :unregistered => (4, "UNREGISTERED: every registry says it has no record of chip {chip}.\n")
    :inconclusive(gaps) =>
      (5, "INCONCLUSIVE: chip {chip} may still be registered. No answer from:\n{gaps}")
  }

  CommandResult { exit_code, stdout }
}

// The report on a chip after `refuse_connections`.
pub fn unreachable(chip: Str, ranking: [Text]) -> Text {
  alone(:inconclusive(ranking.map(name => connection_refused(name)).join("")), chip).stdout
}

// A pet's entry in the report on a list that `list_of` made.
pub fn entry_for(pet: Int, report: Report) -> Text {
  "Line {pet}\n{alone(report, number_of(pet)).stdout}\n"
}

pub fn entries_for(first: Int, last: Int, report: Report) -> Text {
  List.filled_by(last - first + 1, index => entry_for(first + index, report)).join("")
}

pub fn refused(message: Str) -> CommandResult {
  CommandResult { exit_code: 2, stderr: "chipsearch: {message}\n" }
}

pub const interrupted = "chipsearch: interrupted, so there's no result\n"
