// The command for a list. It reads the list, reports on it, and then saves the unsettled lines.
import io
import tasks
import ./again_file
import ./batch
import ./entry
import ./exit_code
import ./failure { Failure }
import ./intake
import ./interrupts
import ./ranking { Ranking }

// Returns the exit code. The list is standard input if it has no path.
pub fn run(registries: Ranking, list: Path?, again: Path?, deadline: Duration) -> u8 {
  claim if succeeds {
    result is 0 | 6
      and search_and_save(registries, list, again, deadline) returned :finished(result)
  }

  match interrupts.watch(() => search_and_save(registries, list, again, deadline)) {
    (:finished(code), _) => code  // A signal that came during the save was too late.
    (_, some(signal)) => fail Failure.interrupted(signal)
    (:failed(cause), none) => fail cause
    (:canceled, none) => panic("only a signal cancels the report")
  }
}

// A failure is returned, since it may only be the effect of an interrupt.
type Ending = finished(exit_code: u8) | failed(Failure) | canceled

fn search_and_save(registries: Ranking, list: Path?, again: Path?, deadline: Duration) -> Ending {
  // The lines that are searched are those that were read, and the exit code is their entries'.
  claim batch.run.calls.size <= 1
  claim before batch.run(_, lines, allowed) {
    allowed == deadline
      and any io.Reader.read_all(_, _) returned contents { lines == intake.parse(contents) }
  }

  claim if result is :finished(code) {
    any batch.run(_, _, _) returned entries { code == exit_code.for_list(entries) }
  }

  // Nothing is saved until the whole report is written, and then just its unsettled lines are.
  claim if result is :finished(_) and again is not none { again_file.save returned _ }
  claim never uses files except [files.read, again_file.save]
  claim before again_file.save(file, _, saved) {
    again == file
      and any batch.run(_, _, _) returned entries { saved == entry.unsettled_lines(entries) }
  }

  // The save is given the file's state from before the list was read.
  claim before io.reader_or_stdin(_) { again is none or again_file.look_at returned _ }
  claim before again_file.save(file, state, _) {
    again_file.look_at.calls.size == 1 and again_file.look_at(file) returned (state)
  }

  target = again.map(file => (file, again_file.look_at(file)))
  contents = (io.reader_or_stdin(list).read_all()) catch e { return :failed(:unreadable_list(e)) }
  entries = batch.run(registries, intake.parse(contents), deadline) catch e {
    return match e {
      io.Error(error) => :failed(:unreported(error))
      batch.Interrupted(_) => :canceled
    }
  }

  // A save that's canceled may or may not have replaced the file, so it's too late to interrupt.
  if target is some((file, before)) {
    unsettled = entry.unsettled_lines(entries)
    tasks.uncanceled(forever, () => again_file.save(file, before, unsettled)) catch e {
      return :failed(:unsaved(e))
    }
  }

  :finished(exit_code.for_list(entries))
}
