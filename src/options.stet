// Reads the command line, and the file of registries that it names.
import cli
import settings
import time
import ./chip { Chip }
import ./failure { Failure }
import ./ranking { Ranking }

// Searches ranked pet microchip registries for a chip, or for each chip in a list.
// Exits with 0 for a match, 3 for a provisional match, 4 if unregistered and 5 if inconclusive.
// A list exits with 0 if every entry is a match or unregistered, and otherwise with 6.
pub data Options {
  chip: Text?,            // the number that the scanner shows
  list: cli.FileOrDash?,  // in place of CHIP, lines of NUMBER or NUMBER,LABEL
  again: cli.File?,       // where to save the list's unsettled lines
  registries: cli.File?,  // the registries to ask, best first (default: registries.json)
  skip: List<Text>,       // a registry not to ask, whose answer then counts as missing
  deadlines: List<Text>,  // how long the whole search may take (10s by default)
}
  where (chip is none) != (list is none), "give either CHIP or --list",
    again is none or list is not none, "--again needs --list"

pub Options is cli.Cli {
  chip as "CHIP"
  list as "--list FILE"
  again as "--again FILE"
  registries as "-r --registries FILE"
  skip as "--skip NAME"
  deadlines as "-d --deadline TIME"
}

const default_deadline = 10s
pub const default_registries: Path = "registries.json"

// What the command line asks for, once it has been checked.
pub data Request { subject: Subject, skipped: List<Text>, deadline: Duration }

// The list is standard input if it has no path.
pub type Subject = one_chip(Chip) | list(list: Path?, again: Path?)

pub fn read() -> Request {
  // A second --list, --again or --registries is refused, since it would silently take the first
  // one's place. --skip and --deadline may be repeated, as their fields collect every value.
  given = cli.read<Options>("chipsearch", reject_repeats: true)
  deadline = last_deadline(given.deadlines)
  subject: Subject = if given.chip is some(number) {
    :one_chip(chip.parse(number) else fail Failure.bad_number)
  } else {
    :list(given.list?.path(), given.again?.path())
  }

  Request { subject, skipped: given.skip, deadline }
}

// Only the last one counts, so the others needn't be valid.
fn last_deadline(given: [Text]) -> Duration {
  last = given.last() else return default_deadline
  deadline = time.parse_duration(last)
    else fail refusal("--deadline has to be a length of time, such as 250ms, 30s or 1h30m")
  if deadline <= 0s { fail refusal("--deadline: has to be more than zero") }
  deadline
}

fn refusal(message: LogLine) -> cli.Error { cli.invalid("chipsearch", message) }

pub fn load_ranking(skipped: [Text]) -> Ranking {
  ranking.from_file(read_registries(), skipped) catch e { fail Failure.bad_registries("{e}") }
}

// The closure can't capture anything, so it reads the command line again.
fn read_registries() -> List<ranking.NamedUrl> {
  settings.load(() => {
    file = cli.given<Options>().registries?.path() else default_registries
    settings.read_json<List<ranking.NamedUrl>>(file)
  })
}
