// Searches for all the chips in a list at once, and prints each line's entry as soon as it can.
import io
import tasks
import ./chip { Chip }
import ./entry { Entry }
import ./gate { Gates, Traffic }
import ./intake { Line }
import ./ranking { Ranking }
import ./search
import ./verdict { Verdict }

pub type Interrupted {}

// The searches leave their verdicts here for the task that prints.
shared port Results = Verdicts { record, get }

type Verdicts { by_chip: Map<Chip, Verdict> = Map() }

const recorded = tasks.Notify.new()

fn Verdicts.record(edit self, chip: Chip, take verdict: Verdict) {
  @by_chip[chip] = verdict
  recorded.wake_all()
}

fn Verdicts.get(self, chip: Chip) -> Verdict? { @by_chip.get(chip) }

spec fn are_entries_for(entries: [Entry], lines: [Line]) -> Bool {
  entries.size == lines.size and every at, line in lines {
    entries[at].line == line and (entries[at].verdict is none) == (line.chip() is none)
  }
}

// Returns the entries once the whole report is written. A failure cancels the remaining calls.
pub fn run(registries: Ranking, lines: [Line], deadline: Duration) -> List<Entry> {
  claim if succeeds {
    are_entries_for(result, lines) and print_report returned (result)
  }

  claim never uses Stdout except [print_report]

  (entries, _) = with Results = Verdicts {} {
    tasks.all(() => print_report(lines), () => search_all(registries, lines, deadline))
  }

  entries
}

// Every chip has a task from the start, since a limit on those would let a slow registry delay the
// calls to another. They all share one deadline, so a place that it frees can't go to another chip.
fn search_all(registries: Ranking, lines: [Line], deadline: Duration) {
  claim before Results.record(chip, verdict) {
    search.run(registries, chip, deadline) returned (verdict)
  }

  tasks.limit_waits(deadline, () => {
    chips = intake.distinct_chips(lines)
    with Traffic = Gates.new(registries.size, chips.size) {
      tasks.each_index(chips.size, position => {
        chip = chips[position]
        Results.record(chip, search.run(registries, chip, deadline, position))
      })
    }
  })
}

spec fn has_own_verdict(shown: Entry) -> Bool {
  if shown.line.chip() is some(chip) { Results.get(chip) returned (shown.verdict) }
}

fn print_report(lines: [Line]) -> List<Entry> {
  claim if succeeds { are_entries_for(result, lines) }
  claim if succeeds {
    io.printed() == result.flat_map(shown => shown.text().bytes) + entry.total(result).bytes
  }

  // The harm: no line is given the verdict that was left for another chip.
  claim if succeeds {
    every shown in result { has_own_verdict(shown) }
  }

  var entries = List<Entry>(), first_lines = Map<Chip, Int>()
  for at, line in lines {
    invariant are_entries_for(entries, lines[..at])
    invariant io.printed() == entries.flat_map(shown => shown.text().bytes)
    invariant every shown in entries { has_own_verdict(shown) }

    var same_as: Int? = none
    if line.chip() is some(chip) {
      same_as = first_lines.get(chip)
      if same_as is none { first_lines[chip] = line.number }
    }

    next = wait_for_entry(line, same_as)
    print(next.text())
    entries.push(next)
  }

  print(entry.total(entries))
  entries
}

fn wait_for_entry(line: Line, same_as: Int?) -> Entry {
  chip = line.chip() else return Entry { line, verdict: none }
  _ = recorded.wait_until(() => Results.get(chip) is not none)
  verdict = Results.get(chip) else fail Interrupted {}
  Entry { line, verdict, same_as }
}

// The verdict of an interrupted search would blame registries that weren't given their time.
fn print(text: Str) {
  if not tasks.yield_now() { fail Interrupted {} }
  io.write_stdout(text)
}
