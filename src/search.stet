// Asks all the registries at once, under one deadline, and stops when the verdict is settled.
import tasks
import ./chip { Chip }
import ./ranking { Ranking }
import ./registry { Registry }
import ./verdict { Answer, Finding, Verdict }

shared port Progress = Answers { record, is_settled }

type Answers { so_far: List<Answer?> }

fn Answers.record(edit self, rank: Int, take answer: Answer) { @so_far[rank] = answer }
fn Answers.is_settled(self) -> Bool { verdict.is_settled(@so_far) }

// Progress only decides when to stop. The verdict comes from what each task returns, and a task
// that's canceled returns a missing answer, so stopping can't make a chip look unregistered.
pub fn run(registries: Ranking, chip: Chip, deadline: Duration) -> Verdict {
  claim if result is :unregistered {
    every registry in registries { Registry.ask(registry, chip) returned :no_record }
  }

  claim if result is :confirmed(best) {
    any rank in 0..registries.size {
      registries[rank].name == best.registry
        and Registry.ask(registries[rank], chip) returned :found(best.record)
        and every above in 0..rank { Registry.ask(registries[above], chip) returned :no_record }
    }
  }

  findings = with Progress = Answers { so_far: List.filled(registries.size, none) } {
    tasks.limit_waits(deadline, () => tasks.map_index(registries.size, rank => {
      answer = registries[rank].ask(chip)
      Progress.record(rank, answer)
      if Progress.is_settled() { tasks.cancel_siblings() }
      Finding { registry: registries[rank].name, answer }
    }))
  }

  prove every rank, finding in findings { finding.registry == registries[rank].name }
  prove every rank, finding in findings {
    Registry.ask(registries[rank], chip) returned (finding.answer)
  }

  verdict.decide(findings)
}
