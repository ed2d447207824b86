// What the members cite in a case, and how the Secretary's decision answers them.
import json { Json }
import ./facts { Fact, Verdict }
import ./precedent { Precedent, relied_on }
import ./rulings { Ruling, follow_properly, is_each_once, is_increasing, relying_on }

// The rulings cited by the member who wants the verdict `side`. That's every one whose deciding
// facts are all present. A member who has none of those tries the nearest miss.
pub fn citations(rulings: [Ruling], facts: [Fact], side: Verdict) -> List<Size> {
  // Members cite only real rulings that are still in force, and that went their way.
  claim every cited in result {
    cited < rulings.size and rulings[cited].is_in_force and rulings[cited].precedent.verdict == side
  }

  // They never overlook one that's on point, as every ruling that binds is.
  claim every position in 0..rulings.size {
    ruling = rulings[position]
    if ruling.is_in_force
        and ruling.precedent.verdict == side
        and ruling.precedent.is_on_point(facts) {
      result.has(position)
    }
  }

  // They cite each ruling once, and none that has no deciding fact in common with the case.
  claim is_increasing(result)
  claim every cited in result {
    precedent = rulings[cited].precedent
    if precedent.is_reasoned() {
      any fact in precedent.deciding { facts.has(fact) }
    }
  }

  // A stretch is all that its member cites, so they have nothing on point. It's their nearest miss,
  // or the earliest if several are as near.
  claim every cited in result {
    if not rulings[cited].precedent.is_on_point(facts) {
      result.size == 1 and is_nearest(rulings, facts, side, cited)
    }
  }

  // They only keep quiet if no standing ruling on their side has a deciding fact in common.
  claim every ruling in rulings {
    if result.is_empty() and ruling.is_in_force and ruling.precedent.verdict == side {
      nearness(ruling, facts) == 0
    }
  }

  on_point = rulings_on_point(rulings, facts, side)
  if on_point.is_empty() and nearest_miss(rulings, facts, side) is some(miss) { return [miss] }
  on_point
}

spec fn nearness(ruling: Ruling, facts: [Fact]) -> Int {
  ruling.precedent.deciding.count(fact => facts.has(fact))
}

spec fn is_nearest(rulings: [Ruling], facts: [Fact], side: Verdict, cited: Size) -> Bool {
  best = nearness(rulings[cited], facts)
  every position, rival in rulings {
    if rival.is_in_force and rival.precedent.verdict == side {
      if position < cited { nearness(rival, facts) < best } else { nearness(rival, facts) <= best }
    }
  }
}

fn rulings_on_point(rulings: [Ruling], facts: [Fact], side: Verdict) -> List<Size> {
  var found = List<Size>()
  for position, ruling in rulings {
    if is_usable(ruling, side) and ruling.precedent.is_on_point(facts) { found.push(position) }
  }

  found
}

// The earliest of the rulings that have the most deciding facts present, if any has one at all.
fn nearest_miss(rulings: [Ruling], facts: [Fact], side: Verdict) -> Size? {
  var nearest: Size? = none, most_shared = 0
  for position, ruling in rulings {
    invariant if nearest is some(best) {
      best < position and most_shared == nearness(rulings[best], facts)
    } else {
      most_shared == 0
    }

    invariant every seen in 0..position {
      if is_usable(rulings[seen], side) {
        nearness(rulings[seen], facts) <= most_shared
          and (seen >= (nearest else 0) or nearness(rulings[seen], facts) < most_shared)
      }
    }

    shared = ruling.precedent.deciding.count(fact => facts.has(fact))
    if is_usable(ruling, side) and shared > most_shared {
      nearest = position
      most_shared = shared
    }
  }

  nearest
}

fn is_usable(ruling: Ruling, side: Verdict) -> Bool {
  ruling.is_in_force and ruling.precedent.verdict == side
}

// All that the Secretary chooses in one case. `missing` has facts that were pointed out as absent
// from it, and `overturns` has the positions of rulings.
pub data Decision {
  verdict: Verdict,
  deciding: List<Fact> = [],
  missing: List<Fact> = [],
  overturns: List<Size> = [],
}

pub Decision is Json

pub fn Decision.as_precedent(self, facts: [Fact]) -> Precedent {
  Precedent { facts, verdict: @verdict, deciding: @deciding }
}

// The page never drafts such a decision, but a save may have been written by hand.
pub fn Decision.repeats_itself(self) -> Bool {
  claim result == not (is_each_once(@deciding) and is_each_once(@overturns))

  has_repeat(@deciding) or has_repeat(@overturns)
}

fn has_repeat<T: Equal>(items: [T]) -> Bool {
  for position, item in items {
    if items[..position].has(item) { return true }
  }

  false
}

pub spec fn Decision.defies(self, earlier: Precedent, facts: [Fact]) -> Bool {
  (earlier.verdict != @verdict and earlier.binds(facts))
    or earlier.contradicts(@as_precedent(facts))
}

// Whether the decision gives `fact` as a real difference, in README.md's words. That's a deciding
// fact that it says is missing now, or a new opposing fact that it marks.
pub spec fn Decision.differs_by(self, fact: Fact, earlier: Precedent, facts: [Fact]) -> Bool {
  is_gone = earlier.deciding.has(fact) and not facts.has(fact)
  is_new = facts.has(fact) and not earlier.facts.has(fact) and fact.favours != earlier.verdict
  (is_gone and @missing.has(fact)) or (is_new and @deciding.has(fact))
}

// What a decision does about one earlier ruling. The first two are for a ruling that agrees with
// it.
pub type Answer =
  | followed
  | not_needed
  | overturned
  | falls_with(overturned: Size)
  | distinguished(Fact)
  | unanswered

pub fn Decision.answer(self, rulings: [Ruling], facts: [Fact], position: Size) -> Answer {
  proved require follow_properly(rulings)
  require position < rulings.size
  claim (result is :followed) == relied_on(@as_precedent(facts), rulings[position].precedent)
  claim if result is :distinguished(fact) {
    rulings[position].precedent.compare(facts, fact).is_real
  }

  claim if result is :unanswered { @difference_from(rulings[position].precedent, facts) is none }

  // A ruling that went the other way falls if the decision brings it down. Otherwise it's
  // distinguished just when a real difference is given.
  spec earlier = rulings[position].precedent
  spec is_against = earlier.verdict != @verdict
  spec falls = any target in @overturns {
    position == target or relying_on(rulings, target).has(position)
  }

  spec differs = any fact: Fact { @differs_by(fact, earlier, facts) }
  claim (result is :overturned) == (is_against and @overturns.has(position))
  claim (result is :distinguished(_)) == (is_against and not falls and differs)
  claim (result is :unanswered) == (is_against and not falls and not differs)
  claim if result is :not_needed { not is_against }
  claim if result is :distinguished(fact) { @differs_by(fact, earlier, facts) }
  claim if result is :falls_with(cause) {
    is_against and @overturns.has(cause) and relying_on(rulings, cause).has(position)
  }

  // A ruling can't be distinguished if it binds, or if the decision would contradict it.
  claim if result is :distinguished(_) { not @defies(rulings[position].precedent, facts) }

  cited = rulings[position].precedent
  if cited.verdict == @verdict {
    return if @relies_on(cited, facts) { :followed } else { :not_needed }
  }

  if @overturns.has(position) { return :overturned }
  if @overturns.first_where(other => relying_on(rulings, other).has(position)) is some(cause) {
    return :falls_with(cause)
  }

  if @difference_from(cited, facts) is some(fact) { :distinguished(fact) } else { :unanswered }
}

// A decision relies on a ruling that binds it, and on one whose reasons it gives as its own.
pub fn Decision.relies_on(self, cited: Precedent, facts: [Fact]) -> Bool {
  claim result == relied_on(@as_precedent(facts), cited)

  cited.verdict == @verdict and (cited.binds(facts) or cited.is_on_point(@deciding))
}

// A new fact only tells two cases apart if the Secretary says that it mattered.
fn Decision.difference_from(self, cited: Precedent, facts: [Fact]) -> Fact? {
  new_fact = @deciding.first_where(fact => cited.compare(facts, fact) == :new_opposing_fact)
  if new_fact is some(fact) { return fact }
  @missing.first_where(fact => cited.compare(facts, fact) == :deciding_fact_gone)
}
