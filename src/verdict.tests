const rex = Record { pet: "Rex" }
const tom = Record { pet: "Tom" }

// Names the registries r0, r1 and so on.
fn ranked(answers: [Answer]) -> List<Finding> {
  List.filled_by(answers.size, rank => Finding { registry: "r{rank}", answer: answers[rank] })
}

test "a match is confirmed by those above it, whatever those below it say" {
  below = each(Answer.found(tom), Answer.no_record, Answer.missing("down"))
  expect decide(ranked([:no_record, :found(rex), below]))
    == :confirmed(Match { registry: "r1", record: rex })
}

test "a match below a missing answer is provisional, and only the gaps above it are named" {
  expect decide(ranked([:missing("down"), :no_record, :found(rex), :missing("slow"), :found(tom)]))
    == :provisional(Match { registry: "r2", record: rex }, [Gap { registry: "r0", reason: "down" }])
}

test "a chip is unregistered when every registry says so" {
  expect decide(ranked([:no_record])) == :unregistered
  expect decide(ranked([:no_record, :no_record, :no_record])) == :unregistered
}

test "with no match, any missing answer makes it inconclusive, even the lowest-ranked" {
  expect decide(ranked([:missing("down"), :no_record, :missing("slow")])) == :inconclusive([
    Gap { registry: "r0", reason: "down" },
    Gap { registry: "r2", reason: "slow" },
  ])
  expect decide(ranked([:no_record, :missing("slow")]))
    == :inconclusive([Gap { registry: "r1", reason: "slow" }])
}

test "it's settled just when no outstanding answer could change the verdict" {
  choices: List<Answer?> = [none, :found(rex), :no_record, :missing("down")]
  so_far = List.filled_by(4, _ => choices[each(0..4)])

  endings: List<Answer> = [:found(tom), :no_record, :missing("slow")]
  verdicts = endings.map(ending => decide(ranked(so_far.map(answer => answer else ending))))
  expect is_settled(so_far) == verdicts.all(verdict => verdict == verdicts[0])
}
