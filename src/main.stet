// chipsearch [--registries FILE] [--skip NAME]... [--deadline TIME]
//   (CHIP | --list FILE [--again FILE])
import cli
import client
import io
import settings
import sockets
import tasks
import time
import unix
import ./again_file
import ./batch
import ./chip { Chip }
import ./entry
import ./exit_code
import ./failure { Failure }
import ./gate { Gates, Traffic }
import ./intake
import ./options { Options }
import ./ranking { Ranking }
import ./report
import ./search
import ./verdict { Verdict }

const interrupts: List<unix.SignalKind> = [:int, :term, :hup]

// After a signal, the program is killed if it hasn't ended in this time.
const time_to_stop = 2s

// The deadline that was given last, or else 10 s.
spec fn deadline_in(given: Options) -> Duration? {
  if given.deadlines.last() is some(last) { time.parse_duration(last) } else { 10s }
}

pub fn main() -> u8 {
  // Any exit code that isn't for a failure is that of the one search that was asked for.
  claim search_chip.calls.size + search_list.calls.size <= 1
  claim never uses Exit except [cli.read]  // --help exits with 0.
  claim if result is 0 | 3..=6 {
    search_chip returned (result) or search_list returned (result)
  }

  claim never uses search.run except [search_chip, search_list]
  claim never uses network except [search.run]
  claim never uses Stdout except [search_chip, search_list, cli.read, cli.report]

  // The search is for the chip or the list that was given, by the deadline that was given.
  claim before search_chip(_, scanned, deadline) {
    any cli.read<Options>(_, _, _, _, _) returned given {
      given.chip is some(number)
        and chip.parse(number) == scanned
        and deadline_in(given) == deadline
        and deadline > 0s
    }
  }

  claim before search_list(_, list, again, deadline) {
    any cli.read<Options>(_, _, _, _, _) returned given {
      given.chip is none
        and given.list?.path() == list
        and given.again?.path() == again
        and deadline_in(given) == deadline
        and deadline > 0s
    }
  }

  // It searches all the registries in the user's file, in that order, and skips just those named.
  claim before search.run(searched, _, _) {
    any settings.read_json<List<ranking.Entry>>(_, _) returned entries {
      any cli.read<Options>(_, _, _, _, _) returned given {
        ranking.follows(searched, entries, given.skip)
      }
    }
  }

  // That file is the one that was named, or else the default.
  claim before settings.read_json(file, _) {
    any cli.given<Options>() returned given {
      file
        == if given.registries is some(named) { named.path() } else { options.default_registries }
    }
  }

  run(options.read()) catch e { e.report() }
}

fn run(request: options.Request) -> u8 {
  registries = options.load_ranking(request.skipped)

  // The report says why each call failed, so the client needn't log it too.
  with Http = client.new_pool(quiet: true) {
    match request.subject {
      :one_chip(scanned) => search_chip(registries, scanned, request.deadline)
      :list(list, again) => search_list(registries, list, again, request.deadline)
    }
  }
}

fn search_chip(registries: Ranking, scanned: Chip, deadline: Duration) -> u8 {
  // Each of these exit codes means its own verdict, from the one search that's made.
  claim search.run.calls.size <= 1
  claim if succeeds and result == 0 { search.run returned :confirmed(_) }
  claim if succeeds and result == 3 { search.run returned :provisional(_, _) }
  claim if succeeds and result == 4 { search.run returned :unregistered }
  claim if succeeds and result == 5 { search.run returned :inconclusive(_) }

  // Any exit code also means that the report was written. It's of that search, and nothing else is
  // printed.
  claim if succeeds { io.write_stdout returned _ }
  claim never uses Stdout except [io.write_stdout]
  claim before io.write_stdout(output) {
    any search.run(_, searched, _) returned verdict {
      output == report.text(verdict, searched).bytes
    }
  }

  // An interrupted search is never reported.
  claim before io.write_stdout(_) {
    any sockets.until_signal<Verdict>(_, _, _) returned (_, interrupt) { interrupt is none }
  }

  claim before search.run(_, searched, allowed, _) { searched == scanned and allowed == deadline }

  (verdict, interrupt) = sockets.until_signal(interrupts, time_to_stop, () => {
    with Traffic = Gates.new(registries.size, chip_count: 1) {
      search.run(registries, scanned, deadline, position: 0)
    }
  })

  // The verdict of an interrupted search would blame registries that weren't given their time.
  if interrupt is some(signal) { fail Failure.interrupted(signal) }

  io.write_stdout(report.text(verdict, scanned)) catch e { fail Failure.unreported(e) }
  exit_code.for_verdict(verdict)
}

// The list is standard input if it has no path.
fn search_list(registries: Ranking, list: Path?, again: Path?, deadline: Duration) -> u8 {
  claim if succeeds {
    result is 0 | 6
      and search_and_save(registries, list, again, deadline) returned :finished(result)
  }

  match sockets.until_signal(
    interrupts,
    time_to_stop,
    () => search_and_save(registries, list, again, deadline),
  ) {
    (:finished(code), _) => code
    (_, some(signal)) => fail Failure.interrupted(signal)
    (:failed(cause), none) => fail cause
    (:canceled, none) => panic("only a signal cancels the report")
  }
}

// A failure is returned, since it may only be the effect of an interrupt.
type Ending = finished(exit_code: u8) | failed(Failure) | canceled

fn search_and_save(registries: Ranking, list: Path?, again: Path?, deadline: Duration) -> Ending {
  // The lines that are searched are those that were read, and the exit code is their entries'.
  claim batch.run.calls.size <= 1
  claim before batch.run(_, lines, allowed) {
    allowed == deadline
      and any io.Reader.read_all(_, _) returned contents { lines == intake.parse(contents) }
  }

  claim if result is :finished(code) {
    any batch.run(_, _, _) returned entries { code == exit_code.for_list(entries) }
  }

  // Nothing is saved until the whole report is written, and then just its unsettled lines are.
  claim if result is :finished(_) and again is not none { again_file.save returned _ }
  claim never uses files except [files.read, again_file.save]
  claim before again_file.save(file, _, saved) {
    again == file
      and any batch.run(_, _, _) returned entries { saved == entry.unsettled_lines(entries) }
  }

  // The save is given the file's state from before the list was read.
  claim before io.reader_or_stdin(_) { again is none or again_file.look_at returned _ }
  claim before again_file.save(file, state, _) {
    again_file.look_at.calls.size == 1 and again_file.look_at(file) returned (state)
  }

  target = again.map(file => (file, again_file.look_at(file)))
  contents = (io.reader_or_stdin(list).read_all()) catch e { return :failed(:unreadable_list(e)) }
  entries = batch.run(registries, intake.parse(contents), deadline) catch e {
    return match e {
      io.Error(error) => :failed(:unreported(error))
      batch.Interrupted(_) => :canceled
    }
  }

  // A save that's canceled may or may not have replaced the file, so it's too late to interrupt.
  if target is some((file, before)) {
    unsettled = entry.unsettled_lines(entries)
    tasks.uncanceled(forever, () => again_file.save(file, before, unsettled)) catch e {
      return :failed(:unsaved(e))
    }
  }

  :finished(exit_code.for_list(entries))
}
