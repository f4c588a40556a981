// Words a verdict for shelter staff.
import printf
import ./chip { Chip }
import ./verdict { Gap, Match, Verdict }

spec fn lines_for(gaps: [Gap]) -> [u8] {
  gaps.flat_map(gap => "  {printable(gap.registry)}: {printable(gap.reason)}\n".bytes)
}

pub fn text(verdict: Verdict, chip: Chip) -> Text {
  // Staff act on the first word.
  claim result.starts_with("MATCH: ") == (verdict is :confirmed(_))
  claim result.starts_with("PROVISIONAL MATCH: ") == (verdict is :provisional(_, _))
  claim result.starts_with("UNREGISTERED: ") == (verdict is :unregistered)
  claim result.starts_with("INCONCLUSIVE: ") == (verdict is :inconclusive(_))

  // Each registry that didn't answer has its line.
  claim if verdict is :provisional(_, gaps) | :inconclusive(gaps) {
    result.ends_with(lines_for(gaps))
  }

  match verdict {
    :confirmed(best) => "MATCH: " + match_lines(best, chip)
    :provisional(best, gaps) => "PROVISIONAL MATCH: "
      + match_lines(best, chip)
      + "A higher-ranked registry may have a different record. No answer from:\n"
      + gap_lines(gaps)
    :unregistered => "UNREGISTERED: every registry says it has no record of chip {chip.number}.\n"
    :inconclusive(gaps) => "INCONCLUSIVE: chip {chip.number} may still be registered. "
      + "No answer from:\n"
      + gap_lines(gaps)
  }
}

fn match_lines(best: Match, chip: Chip) -> Text {
  "chip {chip.number} is registered with {printable(best.registry)}.\n"
    + labeled_line("Pet", best.record.pet else "not given")
    + labeled_line("Owner", best.record.owner else "not given")
    + labeled_line("Contact", best.record.contact else "not given")
}

fn gap_lines(gaps: [Gap]) -> Text {
  claim result.bytes == lines_for(gaps)

  var lines = ""
  for gap in gaps { lines += labeled_line(gap.registry, gap.reason) }
  lines
}

fn labeled_line(label: Str, value: Str) -> Text { "  {printable(label)}: {printable(value)}\n" }

// Keeps other people's text from adding a line to the report, or from controlling the terminal.
pub fn printable(text: Str) -> Text { printf.replace_control_chars(text) }
