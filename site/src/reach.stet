// How far a draft would reach: the disputes that would be waiting once it's signed, and which of
// them it would bind.
import ./argument { Decision, citations }
import ./book { Book }
import ./challenges { Case }
import ./facts { Fact }
import ./rulings { is_increasing }
import ./season { Season }

// Both lists have positions in the season's `cases`.
pub data Tally { waiting: List<Size>, bound: List<Size> }

pub data Reach { new: Tally, rehearings: Tally }

// This signs the draft into a copy of the season, so it's none if the draft would be refused.
pub fn reach_of(season: Season, draft: Decision) -> Reach? {
  claim (result is none) == (season.after(draft) is none)

  // Each dispute that would have no result counts once, as a rehearing if it has been heard.
  claim if result is some(reach) and season.after(draft) is some(signed) {
    every dispute: Size {
      is_waiting = dispute < season.cases.size and signed.result_of(dispute) is none
      reach.new.waiting.has(dispute) == (is_waiting and not season.has_heard(dispute))
        and reach.rehearings.waiting.has(dispute) == (is_waiting and season.has_heard(dispute))
    }
  }

  // The dispute on the table never counts.
  claim if result is some(reach) and season.next_dispute() is some(current) {
    not reach.new.waiting.has(current) and not reach.rehearings.waiting.has(current)
  }

  claim if result is some(reach) and season.after(draft) is some(signed) {
    position = season.book.rulings.size
    reach.new.is_true_of(signed.book, position, season.cases)
      and reach.rehearings.is_true_of(signed.book, position, season.cases)
  }

  signed = try season.after(draft)
  latest = season.book.rulings.size
  var unheard = List<Size>(), heard = List<Size>()
  for dispute in 0..season.cases.size {
    invariant is_increasing(unheard) and is_increasing(heard)
    invariant every seen: Size {
      is_waiting = seen < dispute and signed.result_of(seen) is none
      unheard.has(seen) == (is_waiting and not season.has_heard(seen))
        and heard.has(seen) == (is_waiting and season.has_heard(seen))
    }

    if signed.result_of(dispute) is not none { continue }
    if season.has_heard(dispute) { heard.push(dispute) } else { unheard.push(dispute) }
  }

  Reach {
    new: tally(signed.book, latest, season.cases, unheard),
    rehearings: tally(signed.book, latest, season.cases, heard),
  }
}

fn tally(book: Book, position: Size, cases: [Case], take waiting: List<Size>) -> Tally {
  proved require position < book.rulings.size and book.rulings[position].is_in_force
  proved require is_increasing(waiting)
  claim result.waiting == old waiting and result.is_true_of(book, position, cases)

  precedent = book.rulings[position].precedent
  bound = waiting.filter(dispute => precedent.binds(cases[dispute].facts))
  Tally { waiting, bound }
}

// No dispute is counted twice, and one counts as bound exactly when the ruling at `position` would
// be cited there as Binding.
spec fn Tally.is_true_of(self, book: Book, position: Size, cases: [Case]) -> Bool {
  is_increasing(@waiting) and is_increasing(@bound) and every dispute: Size {
    @bound.has(dispute)
      == (@waiting.has(dispute) and is_cited_as_binding(book, position, cases[dispute].facts))
  }
}

spec fn is_cited_as_binding(book: Book, position: Size, facts: [Fact]) -> Bool {
  precedent = book.rulings[position].precedent
  citations(book.rulings, facts, precedent.verdict).has(position)
    and precedent.force(facts).label == "Binding"
}

// Whatever is decided before a dispute's turn comes, the ruling is cited there as the reach said,
// so long as it's still in force.
pub proof fn holds_while_in_force(signed: Book, later: Book, position: Size, facts: [Fact]) {
  require position < signed.rulings.size and position < later.rulings.size
  require signed.rulings[position].is_in_force and later.rulings[position].is_in_force
  require later.rulings[position].precedent == signed.rulings[position].precedent

  claim is_cited_as_binding(later, position, facts) == is_cited_as_binding(signed, position, facts)
}
