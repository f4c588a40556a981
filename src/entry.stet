// Words the report on a list, which has an entry for each line and then a total.
import ./intake { Line }
import ./report { printable }
import ./verdict { Verdict }

pub data Entry {
  line: Line,
  verdict: Verdict?,     // none for a bad number
  same_as: Int? = none,  // the first line that has this chip, if that's an earlier one
}

table Kind     | is_settled: Bool {
  confirmed    | true
  provisional  | false
  unregistered | true
  inconclusive | false
  bad          | false
}

table kind_of(verdict: Verdict?) -> Kind {
  some(:confirmed(_))      => :confirmed
  some(:provisional(_, _)) => :provisional
  some(:unregistered)      => :unregistered
  some(:inconclusive(_))   => :inconclusive
  none                     => :bad
}

pub fn Entry.is_settled(self) -> Bool { kind_of(@verdict).is_settled }

pub fn Entry.text(self) -> Text {
  // It has just the report that its own chip would have alone.
  claim if @verdict is some(verdict) and @line.chip() is some(chip) {
    result.bytes == heading(@line, @same_as).bytes + report.text(verdict, chip).bytes + ['\n']
  }

  heading(@line, @same_as) + @body() + "\n"
}

fn heading(line: Line, same_as: Int?) -> Text {
  var text = "Line {line.number}"
  label = line.label()
  if not label.is_empty() { text += ": {printable(label)}" }
  if same_as is some(first) { text += " (same chip as line {first})" }
  text + "\n"
}

fn Entry.body(self) -> Text {
  verdict = @verdict else return "BAD NUMBER: \"{printable(@line.scanned())}\" wasn't searched.\n"
  report.text(verdict, @line.chip() else panic("only a good number is searched"))
}

pub fn total(entries: [Entry]) -> Text {
  "Total {entries.size}: {count(entries, :confirmed)} match, "
    + "{count(entries, :provisional)} provisional, {count(entries, :unregistered)} unregistered, "
    + "{count(entries, :inconclusive)} inconclusive, {count(entries, :bad)} bad.\n"
}

fn count(entries: [Entry], kind: Kind) -> Int {
  entries.count(entry => kind_of(entry.verdict) == kind)
}

pub spec fn needs_asking_again(entry: Entry) -> Bool {
  entry.verdict is not some(:confirmed(_) | :unregistered)
}

// The list to ask about again.
pub fn unsettled_lines(entries: [Entry]) -> List<u8> {
  claim result == entries
    .filter(entry => needs_asking_again(entry))
    .flat_map(entry => entry.line.written + ['\n'])

  var list = List<u8>()
  for entry in entries {
    if not entry.is_settled() { list += entry.line.written + ['\n'] }
  }

  list
}
