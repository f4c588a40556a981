import ./exit_code
import ./verdict { Gap, Match, Record }

fn on_line_3(written: [u8], verdict: Verdict?) -> Entry {
  Entry { line: Line { number: 3, written }, verdict }
}

test "a heading has the label if there is one, and names a repeated chip's first line" {
  (label, shown) = each(("", ""), (", ", ""), (", Tabby, grey ", ": Tabby, grey"))
  entry = on_line_3("012*345*678{label}", Verdict.unregistered)
  body = "UNREGISTERED: every registry says it has no record of chip 012345678.\n"
  expect entry.text() == "Line 3{shown}\n{body}\n"
  expect Entry { ..entry, same_as: 1 }.text() == "Line 3{shown} (same chip as line 1)\n{body}\n"
}

test "a bad number or a label can't add a line or control the terminal" {
  entry = on_line_3(concat([" 1\u{1b}[2J", [0xff], " ,Zoë\rMATCH", [0xc3]]), none)
  expect entry.text() == "Line 3: Zoë�MATCH�\nBAD NUMBER: \"1�[2J�\" wasn't searched.\n\n"
}

const best = Match { registry: "City", record: Record {} }
const gaps: List<Gap> = [Gap { registry: "National", reason: "down" }]

const verdicts: List<Verdict?> = [
  :confirmed(best),
  :provisional(best, gaps),
  :unregistered,
  :inconclusive(gaps),
  none,
]

fn entries_with(kinds: [Int]) -> List<Entry> {
  kinds.map(kind => on_line_3("{kind}", verdicts[kind]))
}

test "the total counts each kind of entry" {
  expect total(entries_with([0, 1, 1, 2, 2, 2, 3, 3, 3, 3, 4, 4, 4, 4, 4]))
    == "Total 15: 1 match, 2 provisional, 3 unregistered, 4 inconclusive, 5 bad.\n"
}

test "only matches and unregistered chips are settled" {
  expect exit_code.for_list([]) == 0
  expect exit_code.for_list(entries_with([0, 2])) == 0
  expect exit_code.for_list(entries_with([0, each(1, 3, 4), 2])) == 6
}

test "the unsettled lines are kept in order" {
  expect unsettled_lines(entries_with([4, 0, 3, 2, 1, 4])) == "4\n3\n1\n4\n".bytes
}
