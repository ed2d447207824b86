// The disputes of a later season, which the members aim at the rulings that they lost.
import ./facts { Fact }
import ./members { Member }
import ./precedent { Precedent }
import ./rulings { Ruling }

pub table Kind | label: Str {
  try_on       | "try-on"
  loophole     | "loophole"
}

// `target` is the position of a ruling, and `extra` is the new opposing fact in a loophole.
pub data Challenge { member: Member, target: Size, extra: Fact? = none }

pub fn Challenge.kind(self) -> Kind {
  if @extra is none { :try_on } else { :loophole }
}

// All that the rules know of a dispute. The first season's have no challenge.
pub data Case {
  season: Size,
  bowler: Member,
  opponent: Member,
  facts: List<Fact>,
  challenge: Challenge? = none,
}

// Adds what the members would bring to `season`, in the order that it would be heard.
pub fn with_challenges(rulings: [Ruling], earlier: [Case], season: Size) -> List<Case> {
  var cases: List<Case> = earlier
  for member in Member.all {
    challenge = choice_of(member, rulings, cases) else continue
    cases.push(challenge.as_case(rulings, cases, season))
  }

  cases
}

fn choice_of(member: Member, rulings: [Ruling], cases: [Case]) -> Challenge? {
  try_on = search(member, :try_on, rulings, cases)
  loophole = search(member, :loophole, rulings, cases)
  prefers_try_on = member is :pargeter | :thrupp | :nair
  if loophole is none or (prefers_try_on and try_on is not none) { try_on } else { loophole }
}

fn search(member: Member, kind: Kind, rulings: [Ruling], cases: [Case]) -> Challenge? {
  for target in reverse 0..rulings.size {
    ruling = rulings[target]
    lost = cases[ruling.dispute]
    loser = if ruling.precedent.verdict == :counts { lost.opponent } else { lost.bowler }
    if not ruling.is_in_force or loser != member { continue }
    match kind {
      :try_on => if not is_taken(cases, bare_case(ruling.precedent, none)) {
        return Challenge { member, target }
      }
      :loophole => if find_loophole(ruling.precedent, rulings, cases) is some(extra) {
        return Challenge { member, target, extra }
      }
    }
  }

  none
}

fn find_loophole(precedent: Precedent, rulings: [Ruling], cases: [Case]) -> Fact? {
  Fact.all.first_where(extra => {
    facts = bare_case(precedent, extra)
    extra.favours != precedent.verdict
      and not precedent.facts.has(extra)
      and not is_taken(cases, facts)
      and not rulings.any(ruling => ruling.is_in_force and ruling.precedent.binds(facts))
  })
}

fn Challenge.as_case(self, rulings: [Ruling], cases: [Case], season: Size) -> Case {
  ruling = rulings[@target]
  lost = cases[ruling.dispute]
  (bowler, opponent) = match @kind() {
    :try_on => (lost.opponent, lost.bowler)
    :loophole => (lost.bowler, lost.opponent)
  }

  Case { season, bowler, opponent, facts: bare_case(ruling.precedent, @extra), challenge: self }
}

// The deciding facts and those that were against them, with any `extra`, in the Final's order.
fn bare_case(precedent: Precedent, extra: Fact?) -> List<Fact> {
  Fact.all.filter(fact => {
    was_against = precedent.facts.has(fact) and fact.favours != precedent.verdict
    precedent.deciding.has(fact) or was_against or extra == fact
  })
}

fn is_taken(cases: [Case], facts: [Fact]) -> Bool {
  cases.any(case => Fact.all.all(fact => case.facts.has(fact) == facts.has(fact)))
}
