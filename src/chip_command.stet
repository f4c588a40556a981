// The command for one chip. It searches, and then prints the report.
import io
import sockets
import ./chip { Chip }
import ./exit_code
import ./failure { Failure }
import ./gate { Gates, Traffic }
import ./interrupts
import ./ranking { Ranking }
import ./report
import ./search
import ./verdict { Verdict }

// Returns the exit code.
pub fn run(registries: Ranking, scanned: Chip, deadline: Duration) -> u8 {
  // Each of these exit codes means its own verdict, from the one search that's made.
  claim search.run.calls.size <= 1
  claim if succeeds and result == 0 { search.run returned :confirmed(_) }
  claim if succeeds and result == 3 { search.run returned :provisional(_, _) }
  claim if succeeds and result == 4 { search.run returned :unregistered }
  claim if succeeds and result == 5 { search.run returned :inconclusive(_) }

  // Any exit code also means that the report was written. It's of that search, and nothing else is
  // printed.
  claim if succeeds { io.write_stdout returned _ }
  claim never uses Stdout except [io.write_stdout]
  claim before io.write_stdout(output) {
    any search.run(_, searched, _) returned verdict {
      output == report.text(verdict, searched).bytes
    }
  }

  // An interrupted search is never reported.
  claim before io.write_stdout(_) {
    any sockets.until_signal<Verdict>(_, _, _) returned (_, interrupt) { interrupt is none }
  }

  claim before search.run(_, searched, allowed, _) { searched == scanned and allowed == deadline }

  (verdict, interrupt) = interrupts.watch(() => {
    with Traffic = Gates.new(registries.size, chip_count: 1) {
      search.run(registries, scanned, deadline, position: 0)
    }
  })

  // The verdict of an interrupted search would blame registries that weren't given their time.
  if interrupt is some(signal) { fail Failure.interrupted(signal) }

  io.write_stdout(report.text(verdict, scanned)) catch e { fail Failure.unreported(e) }
  exit_code.for_verdict(verdict)
}
