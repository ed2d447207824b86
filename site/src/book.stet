// The casebook. `enter` is the only way to write in it, so its claims hold whatever the page does.
import ./argument { Answer, Decision, citations }
import ./facts { Fact, Verdict }
import ./precedent { Precedent, relied_on }
import ./rulings {
  Overturning, Ruling, fate, follow_properly, is_each_once, is_increasing, relying_on,
}

pub type Book { pub readonly rulings: List<Ruling> }
  claim every ruling in @rulings { ruling.precedent.is_reasoned() }
  claim follow_properly(@rulings)

  // No reason and no overturning is counted twice.
  claim every ruling in @rulings {
    is_each_once(ruling.precedent.deciding)
      and is_each_once(ruling.overturned.map(it => it.position))
  }

  // A ruling is on record as following only those that it relied on, and all of those that stand.
  claim every later, ruling in @rulings {
    every earlier in 0..later {
      has_relied = relied_on(ruling.precedent, @rulings[earlier].precedent)
      if ruling.followed.has(earlier) {
        has_relied
      } else {
        not (has_relied and @rulings[earlier].is_in_force)
      }
    }
  }

  // No result is left standing on a ruling that has fallen.
  claim every ruling in @rulings {
    not ruling.is_in_force or every earlier in ruling.followed { @rulings[earlier].is_in_force }
  }

  // A ruling is in force until a later one brings it down, and it only falls once.
  claim every position, ruling in @rulings {
    ruling.is_in_force == every other in @rulings { not other.brings_down(position) }
  }

  claim every by, ruling in @rulings {
    every position: Size {
      if ruling.brings_down(position) {
        position < by and every earlier in 0..by { not @rulings[earlier].brings_down(position) }
      }
    }
  }

  // The rulings in force never contradict each other.
  claim every one in @rulings {
    every other in @rulings {
      not (one.is_in_force and other.is_in_force and one.precedent.contradicts(other.precedent))
    }
  }

pub fn Book.new() -> Book { Book { rulings: [] } }

pub fn Book.relying_on(self, position: Size) -> List<Size> { relying_on(@rulings, position) }

pub fn Book.answer(self, facts: [Fact], decision: Decision, position: Size) -> Answer {
  decision.answer(@rulings, facts, position)
}

pub spec fn Book.falls(self, decision: Decision, position: Size) -> Bool {
  any target in decision.overturns { position == target or @relying_on(target).has(position) }
}

// Why a decision can't be entered as it stands.
pub type Objection = no_reason | repeated | not_cited(position: Size) | unanswered(position: Size)

pub fn Book.objection(self, facts: [Fact], decision: Decision) -> Objection? {
  spec cited = citations(@rulings, facts, decision.verdict.opposite())
  spec has_answered = every position in cited {
    @answer(facts, decision, position) is not :unanswered
  }

  spec overturns_only_cited = every position in decision.overturns { cited.has(position) }
  spec is_sound = decision.as_precedent(facts).is_reasoned() and not decision.repeats_itself()
  claim (result is none) == (is_sound and has_answered and overturns_only_cited)

  // An acceptable decision brings down no ruling on its own side, and every one that it defies.
  claim every position, earlier in @rulings {
    if result is none and @falls(decision, position) {
      earlier.precedent.verdict != decision.verdict
    }
  }

  claim every position, earlier in @rulings {
    is_defied = decision.defies(earlier.precedent, facts)
    if result is none and earlier.is_in_force and is_defied { @falls(decision, position) }
  }

  if not decision.as_precedent(facts).is_reasoned() { return :no_reason }
  if decision.repeats_itself() { return :repeated }
  against = citations(@rulings, facts, decision.verdict.opposite())
  for position in decision.overturns {
    if not against.has(position) { return :not_cited(position) }
  }

  for position in against {
    if @answer(facts, decision, position) is :unanswered { return :unanswered(position) }
  }

  none
}

// The ruling that a decision would become.
pub fn Book.draft(self, dispute: Size, facts: [Fact], decision: Decision) -> Ruling {
  claim result.dispute == dispute and result.is_in_force
  claim result.precedent
    == Precedent { facts, verdict: decision.verdict, deciding: decision.deciding }
  claim every it in result.overturned { it.reopened == @relying_on(it.position) }
  claim every position: Size { result.brings_down(position) == @falls(decision, position) }
  claim every position, earlier in @rulings {
    if result.followed.has(position) { relied_on(result.precedent, earlier.precedent) }
  }

  claim every position, earlier in @rulings {
    if earlier.is_in_force
        and earlier.precedent.is_on_point(facts)
        and relied_on(result.precedent, earlier.precedent) {
      result.followed.has(position)
    }
  }

  // It distinguishes exactly those of the loser's citations that it leaves standing and gives a
  // real difference from.
  spec against = citations(@rulings, facts, decision.verdict.opposite())
  claim every position in result.distinguished { against.has(position) }
  claim every position in against {
    differs = any fact: Fact {
      decision.differs_by(fact, @rulings[position].precedent, facts)
    }

    result.distinguished.has(position) == (differs and not @falls(decision, position))
  }

  // Nobody gets an asterisk for a ruling that bound them, or for one on their own side.
  claim every position in result.distinguished {
    earlier = @rulings[position].precedent
    earlier.verdict != decision.verdict and not earlier.binds(facts)
  }

  // No ruling is followed or distinguished twice, and it overturns just those that were chosen.
  claim is_increasing(result.followed) and is_increasing(result.distinguished)
  claim result.overturned.map(it => it.position) == decision.overturns

  cited_for = citations(@rulings, facts, decision.verdict)
  cited_against = citations(@rulings, facts, decision.verdict.opposite())
  Ruling {
    dispute,
    precedent: decision.as_precedent(facts),
    followed: cited_for.filter(cited => @answer(facts, decision, cited) is :followed),
    distinguished: cited_against.filter(
      cited => @answer(facts, decision, cited) is :distinguished(_)
    ),
    overturned: decision.overturns.map(position => Overturning {
      position,
      reopened: @relying_on(position),
    }),
  }
}

pub fn Book.enter(edit self, dispute: Size, facts: [Fact], decision: Decision) {
  spec before = old self
  claim fails == (before.objection(facts, decision) is not none)
  claim if fails { identical(self, before) }
  claim if succeeds { @rulings.size == before.rulings.size + 1 }
  claim if succeeds { @rulings.last() == before.draft(dispute, facts, decision) }

  // The overturned rulings fall, with exactly the results that relied on them. Nothing else
  // changes.
  claim if succeeds {
    every position in 0..before.rulings.size {
      was = before.rulings[position]
      falls = before.falls(decision, position)
      @rulings[position] == Ruling { ..was, is_in_force: was.is_in_force and not falls }
    }
  }

  // Nobody loses a case while a ruling that binds it their way stays in force, and the reliance on
  // each such ruling goes on record.
  claim if succeeds {
    every position in 0..before.rulings.size {
      earlier = @rulings[position]
      if earlier.is_in_force and earlier.precedent.binds(facts) {
        earlier.precedent.verdict == decision.verdict
          and @rulings[before.rulings.size].followed.has(position)
      }
    }
  }

  // The loser is never ignored. Each ruling that they cited falls, or goes on record as
  // distinguished, but not both.
  claim if succeeds {
    every cited in citations(before.rulings, facts, decision.verdict.opposite()) {
      @rulings[before.rulings.size].distinguished.has(cited) == @rulings[cited].is_in_force
    }
  }

  if @objection(facts, decision) is some(objection) { fail objection }
  ruling = @draft(dispute, facts, decision)
  for position in 0..@rulings.size {
    if ruling.brings_down(position) { @rulings[position].is_in_force = false }
  }

  @rulings.push(ruling)
}

// Rule 2, as a reader of the casebook would check it. "In force." is written under exactly the
// rulings that are, and so under every one that's cited.
pub proof fn cites_only_what_the_casebook_upholds(book: Book, facts: [Fact], side: Verdict) {
  claim every position, ruling in book.rulings {
    (fate(book.rulings, position) is :standing) == ruling.is_in_force
  }

  claim every cited in citations(book.rulings, facts, side) {
    fate(book.rulings, cited) is :standing
  }
}

// Rule 3, from nothing but the facts, the verdicts and the marks. The list for an overturning has
// exactly the later standing results that relied on that ruling, or on another in the list.
pub proof fn lists_exactly_what_relied(book: Book, target: Size) {
  require target < book.rulings.size and book.rulings[target].is_in_force

  spec listed = book.relying_on(target)
  claim every later, ruling in book.rulings {
    has_relied = any earlier in 0..later {
      (earlier == target or listed.has(earlier))
        and relied_on(ruling.precedent, book.rulings[earlier].precedent)
    }

    listed.has(later) == (ruling.is_in_force and has_relied)
  }
}

// However the Secretary rules, no case that could ever come up is bound both ways.
pub proof fn never_bound_both_ways(book: Book, facts: [Fact]) {
  claim every one in book.rulings {
    every other in book.rulings {
      if one.is_in_force
          and other.is_in_force
          and one.precedent.binds(facts)
          and other.precedent.binds(facts) {
        one.precedent.verdict == other.precedent.verdict
      }
    }
  }
}

// A decision that overturns nothing, marks each fact for its verdict once, and points out whatever
// is missing.
spec fn is_thorough(decision: Decision, facts: [Fact]) -> Bool {
  decision.as_precedent(facts).is_reasoned()
    and is_each_once(decision.deciding)
    and decision.overturns.is_empty()
    and (every fact in facts {
      fact.favours != decision.verdict or decision.deciding.has(fact)
    })
    and every fact: Fact { facts.has(fact) or decision.missing.has(fact) }
}

// The book doesn't stay consistent just by refusing everything. It takes any verdict that no ruling
// binds against, from a Secretary who is thorough.
pub proof fn accepts_any_unbound_verdict(book: Book, facts: [Fact], decision: Decision) {
  require is_thorough(decision, facts)
  require every ruling in book.rulings {
    if ruling.is_in_force and ruling.precedent.binds(facts) {
      ruling.precedent.verdict == decision.verdict
    }
  }

  claim book.objection(facts, decision) is none
}

// The Secretary is never forced to overturn. If each side has a fact, one of them can always win.
pub proof fn never_stuck(book: Book, facts: [Fact], one: Decision, other: Decision) {
  require is_thorough(one, facts) and is_thorough(other, facts) and one.verdict != other.verdict
  claim book.objection(facts, one) is none or book.objection(facts, other) is none

  // The case is bound one way at most.
  never_bound_both_ways(book, facts)
  is_bound_to_other = book.rulings.any(
    it => it.is_in_force and it.precedent.binds(facts) and it.precedent.verdict == other.verdict
  )

  // The book accepts that verdict, or either if nothing binds.
  if is_bound_to_other {
    accepts_any_unbound_verdict(book, facts, other)
  } else {
    accepts_any_unbound_verdict(book, facts, one)
  }
}
