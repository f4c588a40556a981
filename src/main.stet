// chipsearch [--registries FILE] [--skip NAME]... [--deadline TIME]
//   (CHIP | --list FILE [--again FILE])
import cli
import client
import io
import settings
import sockets
import tasks
import time
import unix
import ./again_file
import ./batch
import ./chip
import ./entry
import ./exit_code
import ./intake
import ./gate { Gates, Traffic }
import ./ranking
import ./report
import ./search
import ./verdict { Verdict }

// Searches ranked pet microchip registries for a chip, or for each chip in a list.
// Exits with 0 for a match, 3 for a provisional match, 4 if unregistered and 5 if inconclusive.
// A list exits with 0 if every entry is a match or unregistered, and otherwise with 6.
data Options {
  chip: Text?,            // the number that the scanner shows
  list: cli.FileOrDash?,  // in place of CHIP, lines of NUMBER or NUMBER,LABEL
  again: cli.File?,       // where to save the list's unsettled lines
  registries: cli.File?,  // the registries to ask, best first (default: registries.json)
  skip: List<Text>,       // a registry not to ask, whose answer then counts as missing
  deadlines: List<Text>,  // how long the whole search may take (10s by default)
}
  where (chip is none) != (list is none), "give either CHIP or --list",
    again is none or list is not none, "--again needs --list",
    last_deadline(deadlines) is not none,
    "--deadline has to be a length of time, such as 250ms, 30s or 1h30m",
    last_deadline(deadlines) is some(deadline) and deadline > 0s,
    "--deadline: has to be more than zero"

Options is cli.Cli {
  chip as "CHIP"
  list as "--list FILE"
  again as "--again FILE"
  registries as "-r --registries FILE"
  skip as "--skip NAME"
  deadlines as "-d --deadline TIME"
}

// Only the last one counts, so the others needn't be valid.
fn last_deadline(given: [Text]) -> Duration? { time.parse_duration(given.last() else return 10s) }

fn Options.deadline(self) -> Duration {
  last_deadline(@deadlines) else panic("it was checked as it was read")
}

const interrupts: List<unix.SignalKind> = [:int, :term, :hup]

// After a signal, the program is killed if it hasn't ended in this time.
const time_to_stop = 2s

const default_file: Path = "registries.json"

fn load_ranking(skipped: [Text]) -> ranking.Ranking {
  entries = settings.load(() => {
    file = cli.given<Options>().registries?.path() else default_file
    settings.read_json<List<ranking.Entry>>(file)
  })

  ranking.from_entries(entries, skipped)
}

pub fn main() -> u8 {
  // Any exit code that isn't for bad input is that of the one search that was asked for.
  claim search_chip.calls.size + search_list.calls.size <= 1
  claim never uses Exit except [cli.read]  // --help exits with 0.
  claim if result is 0 | 3..=6 {
    search_chip returned (result) or search_list returned (result)
  }

  claim never uses search.run except [search_chip, search_list]
  claim never uses network except [search.run]
  claim never uses Stdout except [search_chip, search_list, cli.read, cli.report]
  claim before search_chip(number, skipped, deadline) {
    any cli.read<Options>(_, _, _, _, _) returned given {
      given.chip == number and given.skip == skipped and given.deadline() == deadline
    }
  }

  claim before search_list(list, again, skipped, deadline) {
    any cli.read<Options>(_, _, _, _, _) returned given {
      given.chip is none
        and given.list?.path() == list
        and given.again?.path() == again
        and given.skip == skipped
        and given.deadline() == deadline
    }
  }

  // It searches all the registries in the user's file, in that order, and skips just those named.
  claim before search.run(searched, _, _) {
    any settings.read_json<List<ranking.Entry>>(_, _) returned entries {
      any cli.read<Options>(_, _, _, _, _) returned given {
        ranking.follows(searched, entries, given.skip)
      }
    }
  }

  // That file is the one that was named, or else the default.
  claim before settings.read_json(file, _) {
    any cli.given<Options>() returned options {
      file == if options.registries is some(named) { named.path() } else { default_file }
    }
  }

  // Only a List may repeat. Otherwise a second file would silently take the first one's place.
  options = cli.read<Options>("chipsearch", reject_repeats: true) catch e { return cli.report(e) }
  if options.chip is some(number) { return search_chip(number, options.skip, options.deadline()) }
  search_list(options.list?.path(), options.again?.path(), options.skip, options.deadline())
}

fn search_chip(number: Str, skipped: [Text], deadline: Duration) -> u8 {
  // Each of these exit codes means its own verdict, from the one search that's made.
  claim search.run.calls.size <= 1
  claim if result == 0 { search.run returned :confirmed(_) }
  claim if result == 3 { search.run returned :provisional(_, _) }
  claim if result == 4 { search.run returned :unregistered }
  claim if result == 5 { search.run returned :inconclusive(_) }

  // They also mean that the report was written. It's of that search, and nothing else is printed.
  claim if result is 0 | 3 | 4 | 5 { io.write_stdout returned _ }
  claim never uses Stdout except [io.write_stdout]
  claim before io.write_stdout(output) {
    any search.run(_, searched, _) returned verdict {
      output == report.text(verdict, searched).bytes
    }
  }

  // An interrupted search is never reported.
  claim before io.write_stdout(_) {
    any sockets.until_signal<Verdict>(_, _, _) returned (_, interrupt) { interrupt is none }
  }

  // The search is for the chip that was given, by the deadline that was given.
  claim before search.run(_, searched, allowed, _) {
    chip.parse(number) == searched and allowed == deadline
  }

  scanned = chip.parse(number) else return io.report(
    exit_code.bad_input,
    "chipsearch: a chip number has 15 digits, 9 digits or 10 hexadecimal characters",
  )
  registries = load_ranking(skipped) catch e {
    return io.report(exit_code.bad_input, "chipsearch: {e}")
  }

  // The report says why each call failed, so the client needn't log it too.
  (verdict, interrupt) = with Http = client.new_pool(quiet: true) {
    sockets.until_signal(interrupts, time_to_stop, () => {
      with Traffic = Gates.new(registries.size, chip_count: 1) {
        search.run(registries, scanned, deadline, position: 0)
      }
    })
  }

  // The verdict of an interrupted search would blame registries that weren't given their time.
  if interrupt is some(signal) { return end_by(signal) }

  io.write_stdout(report.text(verdict, scanned)) catch e {
    return io.report(exit_code.output_lost, "chipsearch: the result couldn't be written: {e}")
  }

  exit_code.for_verdict(verdict)
}

// The list is standard input if it has no path.
fn search_list(list: Path?, again: Path?, skipped: [Text], deadline: Duration) -> u8 {
  claim result is not 3 | 4 | 5
  claim if result is 0 | 6 {
    work_through(list, again, _, deadline) returned :finished(result)
  }

  registries = load_ranking(skipped) catch e {
    return io.report(exit_code.bad_input, "chipsearch: {e}")
  }

  (ending, interrupt) = with Http = client.new_pool(quiet: true) {
    sockets.until_signal(
      interrupts,
      time_to_stop,
      () => work_through(list, again, registries, deadline),
    )
  }

  match (ending, interrupt) {
    (:finished(code), _) => code
    (_, some(signal)) => end_by(signal)
    (:unreadable(e), none) =>
      io.report(exit_code.bad_input, "chipsearch: the list couldn't be read: {e}")
    (:unreported(e), none) =>
      io.report(exit_code.output_lost, "chipsearch: the result couldn't be written: {e}")
    (:unsaved(e), none) if e.reason is :changed => io.report(
      exit_code.output_lost,
      "chipsearch: the unsettled lines weren't saved, because the --again file has changed",
    )
    (:unsaved(e), none) =>
      io.report(exit_code.output_lost, "chipsearch: the unsettled lines couldn't be saved: {e}")
    (:interrupted, none) => panic("only a signal cancels the report")
  }
}

type ListEnding =
  | finished(exit_code: u8)
  | unreadable(io.Error)
  | unreported(io.Error)
  | unsaved(io.Error)
  | interrupted

fn work_through(
  list: Path?,
  again: Path?,
  registries: ranking.Ranking,
  deadline: Duration,
) -> ListEnding {
  // The lines that are searched are those that were read, and the exit code is their entries'.
  claim batch.run.calls.size <= 1
  claim before batch.run(_, lines, allowed) {
    allowed == deadline
      and any io.Reader.read_all(_, _) returned contents { lines == intake.parse(contents) }
  }

  claim if result is :finished(code) {
    any batch.run(_, _, _) returned entries { code == exit_code.for_list(entries) }
  }

  // Nothing is saved until the whole report is written, and then just its unsettled lines are.
  claim if result is :finished(_) and again is not none { again_file.save returned _ }
  claim never uses files except [files.read, again_file.save]
  claim before again_file.save(file, _, saved) {
    again == file
      and any batch.run(_, _, _) returned entries { saved == entry.unsettled_lines(entries) }
  }

  // The save is given the file's state from before the list was read.
  claim before io.reader_or_stdin(_) { again is none or again_file.look_at returned _ }
  claim before again_file.save(file, state, _) {
    again_file.look_at.calls.size == 1 and again_file.look_at(file) returned (state)
  }

  target = again.map(file => (file, again_file.look_at(file)))
  contents = (io.reader_or_stdin(list).read_all()) catch e { return :unreadable(e) }
  entries = batch.run(registries, intake.parse(contents), deadline) catch e {
    return match e {
      io.Error(error) => :unreported(error)
      batch.Interrupted(_) => :interrupted
    }
  }

  // A save that's canceled may or may not have replaced the file, so it's too late to interrupt.
  if target is some((file, before)) {
    unsettled = entry.unsettled_lines(entries)
    tasks.uncanceled(forever, () => again_file.save(file, before, unsettled)) catch e {
      return :unsaved(e)
    }
  }

  :finished(exit_code.for_list(entries))
}

fn end_by(signal: unix.SignalKind) -> u8 {
  Signals.exit_with_signal(signal)  // Shells expect this, and it takes effect when main returns.
  io.report(signal.exit_code(), "chipsearch: interrupted, so there's no result")
}
