// chipsearch [--registries FILE] [--skip NAME]... [--deadline TIME]
//   (CHIP | --list FILE [--again FILE])
import cli
import client
import settings
import time
import ./chip
import ./chip_command
import ./failure { Failure }
import ./list_command
import ./options { Options }
import ./ranking
import ./search

// The deadline that was given last, or else 10 s.
spec fn deadline_in(given: Options) -> Duration? {
  if given.deadlines.last() is some(last) { time.parse_duration(last) } else { 10s }
}

pub fn main() -> u8 {
  // Any exit code that isn't for a failure is that of the one search that was asked for.
  claim chip_command.run.calls.size + list_command.run.calls.size <= 1
  claim never uses Exit except [cli.read]  // --help exits with 0.
  claim if result is 0 | 3..=6 {
    chip_command.run returned (result) or list_command.run returned (result)
  }

  claim never uses search.run except [chip_command.run, list_command.run]
  claim never uses network except [search.run]
  claim never uses Stdout except [chip_command.run, list_command.run, cli.read, cli.report]

  // The search is for the chip or the list that was given, by the deadline that was given.
  claim before chip_command.run(_, scanned, deadline) {
    any cli.read<Options>(_, _, _, _, _) returned given {
      given.chip is some(number)
        and chip.parse(number) == scanned
        and deadline_in(given) == deadline
        and deadline > 0s
    }
  }

  claim before list_command.run(_, list, again, deadline) {
    any cli.read<Options>(_, _, _, _, _) returned given {
      given.chip is none
        and given.list?.path() == list
        and given.again?.path() == again
        and deadline_in(given) == deadline
        and deadline > 0s
    }
  }

  // It searches all the registries in the user's file, in that order, and skips just those named.
  claim before search.run(searched, _, _) {
    any settings.read_json<List<ranking.NamedUrl>>(_, _) returned named_urls {
      any cli.read<Options>(_, _, _, _, _) returned given {
        ranking.follows(searched, named_urls, given.skip)
      }
    }
  }

  // That file is the one that was named, or else the default.
  claim before settings.read_json(file, _) {
    any cli.given<Options>() returned given {
      file
        == if given.registries is some(named) { named.path() } else { options.default_registries }
    }
  }

  run(options.read()) catch e {
    match e {
      cli.Error(mistake) => cli.report(mistake)
      Failure(failure) => failure.report()
    }
  }
}

fn run(request: options.Request) -> u8 {
  registries = options.load_ranking(request.skipped)

  // The report says why each call failed, so the client needn't log it too.
  with Http = client.new_pool(quiet: true) {
    match request.subject {
      :one_chip(scanned) => chip_command.run(registries, scanned, request.deadline)
      :list(list, again) => list_command.run(registries, list, again, request.deadline)
    }
  }
}
