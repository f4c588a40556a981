// Asks all the registries at once, under one deadline.
import tasks
import ./chip { Chip }
import ./ranking { Ranking }
import ./verdict { Finding, Verdict }

pub fn run(registries: Ranking, chip: Chip, deadline: Duration) -> Verdict {
  findings = tasks.limit_waits(deadline, () => tasks.map(registries, registry => {
    Finding { registry: registry.name, answer: registry.ask(chip) }
  }))

  verdict.decide(findings)
}
