// Decides what the registries' answers add up to. Every list here is in rank order, best first.
import ./spacing { is_space }

// What a registry holds about a pet. It may withhold any of it.
pub data Record { pet: Detail? = none, owner: Detail? = none, contact: Detail? = none }

// A detail that's given has more than spaces. A tab or a line break is more, and is shown as
// U+FFFD.
pub type Detail = Text where it.chars.any(char => not is_space(char))

// How asking one registry ended. Anything but a clear reply is `missing`.
pub type Answer = found(Record) | no_record | missing(reason: Text)

pub data Finding { registry: Text, answer: Answer }
pub data Match { registry: Text, record: Record }

// A registry that didn't answer, and why.
pub data Gap { registry: Text, reason: Text }

pub type Verdict =
  | confirmed(Match)
  | provisional(Match, gaps_above: List<Gap>)
  | unregistered
  | inconclusive(gaps: List<Gap>)

spec fn gaps_in(findings: [Finding]) -> [Gap] {
  findings.filter_map(finding => match finding.answer {
    :missing(reason) => Gap { registry: finding.registry, reason }
    :found(_) | :no_record => none
  })
}

spec fn is_best_match(findings: [Finding], rank: Int) -> Bool {
  0 <= rank < findings.size
    and findings[rank].answer is :found(_)
    and every above in 0..rank { findings[above].answer is not :found(_) }
}

pub fn decide(findings: [Finding]) -> Verdict {
  // With nobody to ask, "every registry has no record" would be true of any chip.
  proved require findings.size > 0

  claim (result is :unregistered) == every finding in findings { finding.answer is :no_record }

  // The best match is confirmed if all those above it have no record, and is otherwise provisional.
  claim every rank, finding in findings {
    if is_best_match(findings, rank) and finding.answer is :found(record) {
      if every above in 0..rank { findings[above].answer is :no_record } {
        result == :confirmed(Match { registry: finding.registry, record })
      } else {
        result is :provisional(best, gaps)
          and best == Match { registry: finding.registry, record }
          and gaps == gaps_in(findings[..rank])
      }
    }
  }

  claim if result is :inconclusive(gaps) { gaps == gaps_in(findings) and gaps.size > 0 }

  // The harm: an owner who was found is never left out of the result, and none is ever made up.
  claim (result is :confirmed(_) | :provisional(_, _))
    == any finding in findings { finding.answer is :found(_) }

  // Nor is an owner confirmed while a registry above might name another.
  claim if result is :confirmed(best) {
    any rank, finding in findings {
      finding == Finding { registry: best.registry, answer: :found(best.record) }
        and every above in 0..rank { findings[above].answer is :no_record }
    }
  }

  var gaps = List<Gap>()
  for rank, finding in findings {
    invariant gaps == gaps_in(findings[..rank])

    match finding.answer {
      :found(record) => {
        best = Match { registry: finding.registry, record }
        return if gaps.is_empty() { :confirmed(best) } else { :provisional(best, gaps) }
      }
      :no_record => {}
      :missing(reason) => gaps.push(Gap { registry: finding.registry, reason })
    }
  }

  if gaps.is_empty() { :unregistered } else { :inconclusive(gaps) }
}

// Whether the verdict is already fixed. A registry that's still being asked has none in `so_far`.
pub fn is_settled(so_far: [Answer?]) -> Bool {
  // It waits for a registry exactly when no match has been found above that one.
  claim result == every rank, answer in so_far {
    if answer is none {
      any above in 0..rank { so_far[above] is some(:found(_)) }
    }
  }

  for answer in so_far {
    match answer {
      none => return false
      some(:found(_)) => return true
      some(:no_record | :missing(_)) => {}
    }
  }

  true
}

// The harm: stopping early never changes the verdict, whatever the rest would have said.
pub proof fn stopping_early_is_safe(so_far: [Answer?], stopped: [Finding], finished: [Finding]) {
  require so_far.size > 0 and so_far.size == stopped.size == finished.size
  require is_settled(so_far)
  require every rank, answer in so_far {
    if answer is some(given) {
      stopped[rank].answer == given and finished[rank] == stopped[rank]
    }
  }

  claim decide(stopped) == decide(finished)

  // The two agree as far as the best match, or all the way if there's none.
  if so_far.find_where(answer => answer is some(:found(_))) is some(best) {
    prove every rank in 0..=best { so_far[rank] is not none and stopped[rank] == finished[rank] }
    prove stopped[..best] == finished[..best]
    prove is_best_match(stopped, best) and is_best_match(finished, best)
  } else {
    prove every rank in 0..so_far.size { so_far[rank] is not none }
    prove stopped == finished
  }
}
