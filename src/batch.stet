// Searches for all the chips in a list at once, and prints each line's entry as soon as it can.
import io
import tasks
import ./chip { Chip }
import ./entry { Entry }
import ./gate { Gates, Traffic }
import ./intake { Line }
import ./ranking { Ranking }
import ./search
import ./verdict { Verdict }

pub type Interrupted {}

// The searches leave their verdicts here for the task that prints.
shared port Results = Verdicts { record, get }

type Verdicts { by_chip: Map<Chip, Verdict> = Map() }

const recorded = tasks.Notify.new()

fn Verdicts.record(edit self, chip: Chip, take verdict: Verdict) {
  @by_chip[chip] = verdict
  recorded.wake_all()
}

fn Verdicts.get(self, chip: Chip) -> Verdict? { @by_chip.get(chip) }

// Returns the entries once the whole report is written. A failure cancels the remaining calls.
pub fn run(registries: Ranking, lines: [Line], deadline: Duration) -> List<Entry> {
  (entries, _) = with Results = Verdicts {} {
    tasks.all(() => print_report(lines), () => search_all(registries, lines, deadline))
  }

  entries
}

// Every chip has a task from the start, since a limit on those would let a slow registry delay the
// calls to another. They all share one deadline, so a place that it frees can't go to another chip.
fn search_all(registries: Ranking, lines: [Line], deadline: Duration) {
  tasks.limit_waits(deadline, () => {
    chips = intake.distinct_chips(lines)
    with Traffic = Gates.new(registries.size, chips.size) {
      tasks.each_index(chips.size, position => {
        chip = chips[position]
        Results.record(chip, search.run(registries, chip, deadline, position))
      })
    }
  })
}

fn print_report(lines: [Line]) -> List<Entry> {
  var entries = List<Entry>(), first_lines = Map<Chip, Int>()
  for line in lines {
    var same_as: Int? = none
    if line.chip() is some(chip) {
      same_as = first_lines.get(chip)
      if same_as is none { first_lines[chip] = line.number }
    }

    next = wait_for_entry(line)
    print(next.text(same_as))
    entries.push(next)
  }

  print(entry.total(entries))
  entries
}

fn wait_for_entry(line: Line) -> Entry {
  chip = line.chip() else return Entry { line, verdict: none }
  if not recorded.wait_until(() => Results.get(chip) is not none) { fail Interrupted {} }
  Entry { line, verdict: Results.get(chip) }
}

// The verdict of an interrupted search would blame registries that weren't given their time.
fn print(text: Str) {
  if not tasks.yield_now() { fail Interrupted {} }
  io.write_stdout(text)
}
