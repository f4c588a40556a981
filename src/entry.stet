// Words the report on a list, which has an entry for each line and then a total.
import ./intake { Line }
import ./report { printable }
import ./verdict { Verdict }

// A line has a verdict unless its number is bad.
pub data Entry { line: Line, verdict: Verdict? }

table Kind     | is_settled: Bool {
  confirmed    | true
  provisional  | false
  unregistered | true
  inconclusive | false
  bad          | false
}

table kind_of(verdict: Verdict?) -> Kind {
  some(:confirmed(_))      => :confirmed
  some(:provisional(_, _)) => :provisional
  some(:unregistered)      => :unregistered
  some(:inconclusive(_))   => :inconclusive
  none                     => :bad
}

fn Entry.is_settled(self) -> Bool { kind_of(@verdict).is_settled }

// `same_as` is the first line that has this chip, if that's an earlier one.
pub fn Entry.text(self, same_as: Int?) -> Text { heading(@line, same_as) + @body() + "\n" }

fn heading(line: Line, same_as: Int?) -> Text {
  var text = "Line {line.number}"
  label = line.label()
  if not label.is_empty() { text += ": {printable(label)}" }
  if same_as is some(first) { text += " (same chip as line {first})" }
  text + "\n"
}

fn Entry.body(self) -> Text {
  verdict = @verdict else return "BAD NUMBER: \"{printable(@line.scanned())}\" wasn't searched.\n"
  report.text(verdict, @line.chip() else panic("only a good number is searched"))
}

pub fn total(entries: [Entry]) -> Text {
  "Total {entries.size}: {count(entries, :confirmed)} match, "
    + "{count(entries, :provisional)} provisional, {count(entries, :unregistered)} unregistered, "
    + "{count(entries, :inconclusive)} inconclusive, {count(entries, :bad)} bad.\n"
}

fn count(entries: [Entry], kind: Kind) -> Int {
  entries.count(entry => kind_of(entry.verdict) == kind)
}

pub fn exit_code(entries: [Entry]) -> u8 {
  if entries.all(entry => entry.is_settled()) { 0 } else { 6 }
}

// The list to ask about again.
pub fn unsettled_lines(entries: [Entry]) -> List<u8> {
  var list = List<u8>()
  for entry in entries {
    if not entry.is_settled() { list += entry.line.written + ['\n'] }
  }

  list
}
