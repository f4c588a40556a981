// Asks all the registries at once, under one deadline, and stops when the verdict is settled.
import tasks
import ./chip { Chip }
import ./gate { Ticket }
import ./ranking { Ranking }
import ./registry { Registry }
import ./verdict { Answer, Finding, Gap, Match, Verdict }

shared port Progress = Answers { record, is_settled }

type Answers { so_far: List<Answer?> }

fn Answers.record(edit self, rank: Int, take answer: Answer) { @so_far[rank] = answer }
fn Answers.is_settled(self) -> Bool { verdict.is_settled(@so_far) }

spec fn gave_match(registry: Registry, chip: Chip, best: Match) -> Bool {
  registry.name == best.registry and Registry.ask(registry, chip) returned :found(best.record)
}

spec fn left_gap(registry: Registry, chip: Chip, gap: Gap) -> Bool {
  registry.name == gap.registry and Registry.ask(registry, chip) returned :missing(gap.reason)
}

// Whether each of the top `count` registries had no record or is among the gaps, and each gap is
// one of them that really didn't answer.
spec fn are_the_gaps(gaps: [Gap], registries: [Registry], count: Int, chip: Chip) -> Bool {
  gaps.size > 0
    and every gap in gaps {
      any rank in 0..count { left_gap(registries[rank], chip, gap) }
    }
    and every rank in 0..count {
      Registry.ask(registries[rank], chip) returned :no_record
        or any gap in gaps { left_gap(registries[rank], chip, gap) }
    }
}

// The chip takes its turns at the caller's gates, by its `position` among those that share them.
//
// Progress only decides when to stop. The verdict comes from what each task returns, and a task
// that's canceled returns a missing answer, so stopping can't make a chip look unregistered.
pub fn run(registries: Ranking, chip: Chip, deadline: Duration, position: Int) -> Verdict {
  // Each registry is asked just once, so the claims below can't pick among its answers.
  claim Registry.ask.calls.size == registries.size
  claim every registry in registries { Registry.ask(registry, chip) called }
  claim never uses network except [Registry.ask]

  claim if result is :unregistered {
    every registry in registries { Registry.ask(registry, chip) returned :no_record }
  }

  claim if result is :confirmed(best) {
    any rank in 0..registries.size {
      gave_match(registries[rank], chip, best)
        and every above in 0..rank { Registry.ask(registries[above], chip) returned :no_record }
    }
  }

  claim if result is :provisional(best, gaps) {
    any rank in 0..registries.size {
      gave_match(registries[rank], chip, best) and are_the_gaps(gaps, registries, rank, chip)
    }
  }

  claim if result is :inconclusive(gaps) { are_the_gaps(gaps, registries, registries.size, chip) }

  // The harm: once any registry has named an owner, the result has a match.
  claim every Registry.ask(_, _) returned answer {
    if answer is :found(_) { result is :confirmed(_) | :provisional(_, _) }
  }

  // Nor can skipping a registry clear a chip, or confirm an owner whom it might have overruled.
  claim every rank, registry in registries {
    if registry.is_skipped {
      result is not :unregistered
        and if result is :confirmed(best) {
          any above in 0..rank { registries[above].name == best.registry }
        }
    }
  }

  findings = with Progress = Answers { so_far: List.filled(registries.size, none) } {
    tasks.limit_waits(deadline, () => tasks.map_index(registries.size, rank => {
      answer = registries[rank].ask(chip, Ticket { rank, position })
      Progress.record(rank, answer)
      if Progress.is_settled() { tasks.cancel_siblings() }
      Finding { registry: registries[rank].name, answer }
    }))
  }

  prove every rank, finding in findings { finding.registry == registries[rank].name }
  prove every rank, finding in findings {
    Registry.ask(registries[rank], chip) returned (finding.answer)
  }

  prove every rank, finding in findings {
    if registries[rank].is_skipped { finding.answer is :missing(_) }
  }

  prove every Registry.ask(_, _) returned answer {
    any finding in findings { finding.answer == answer }
  }

  verdict.decide(findings)
}
