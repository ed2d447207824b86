// The disputes of a later season, which the members aim at the rulings that they lost.
import ./facts { Fact }
import ./members { Member }
import ./precedent { Precedent }
import ./rulings { Ruling }

pub table Kind | label: Str {
  try_on       | "try-on"
  loophole     | "loophole"
}

// `target` is the position of a ruling, and `extra` is the new opposing fact in a loophole.
pub data Challenge { member: Member, target: Size, extra: Fact? = none }

pub fn Challenge.kind(self) -> Kind {
  if @extra is none { :try_on } else { :loophole }
}

// All that the rules know of a dispute. The first season's have no challenge.
pub data Case {
  season: Size,
  bowler: Member,
  opponent: Member,
  facts: List<Fact>,
  challenge: Challenge? = none,
}

pub spec fn Case.is_contested(self) -> Bool {
  @bowler != @opponent
    and (any fact in @facts { fact.favours == :counts })
    and any fact in @facts { fact.favours == :dead }
}

spec fn are_same(one: [Fact], other: [Fact]) -> Bool {
  every fact: Fact { one.has(fact) == other.has(fact) }
}

pub spec fn are_all_different(cases: [Case]) -> Bool {
  every later in 0..cases.size {
    every earlier in 0..later { not are_same(cases[earlier].facts, cases[later].facts) }
  }
}

// A try-on is bound by its ruling, and its member now argues from that. A loophole is bound by no
// ruling in force, and its member is on the side that lost.
pub spec fn Case.is_well_aimed(self, rulings: [Ruling], cases: [Case]) -> Bool {
  challenge = @challenge else return false
  ruling = rulings.get(challenge.target) else return false
  lost = cases[ruling.dispute]
  on_its_side = if ruling.precedent.verdict == :counts { @bowler } else { @opponent }
  is_a_try_on = ruling.precedent.binds(@facts)
    and on_its_side == challenge.member
    and @bowler == lost.opponent
    and @opponent == lost.bowler
  is_a_loophole = is_unbound(@facts, rulings)
    and ruling.precedent.is_on_point(@facts)
    and @bowler == lost.bowler
    and @opponent == lost.opponent

  is_defeat_of(challenge.member, ruling, cases)
    and @facts == bare_case(ruling.precedent, challenge.extra)
    and if challenge.extra is none { is_a_try_on } else { is_a_loophole }
}

spec fn is_unbound(facts: [Fact], rulings: [Ruling]) -> Bool {
  every ruling in rulings { not (ruling.is_in_force and ruling.precedent.binds(facts)) }
}

spec fn is_defeat_of(member: Member, ruling: Ruling, cases: [Case]) -> Bool {
  lost = cases[ruling.dispute]
  ruling.is_in_force
    and ((ruling.precedent.verdict == :dead and lost.bowler == member)
      or (ruling.precedent.verdict == :counts and lost.opponent == member))
}

// Whether a member who came to this challenge in their search could take it.
spec fn Challenge.is_open(self, rulings: [Ruling], cases: [Case]) -> Bool {
  ruling = rulings.get(@target) else return false
  is_defeat_of(@member, ruling, cases)
    and if @extra is some(extra) {
      is_loophole(extra, ruling.precedent, rulings, cases)
    } else {
      are_new(bare_case(ruling.precedent, none), cases)
    }
}

spec fn is_loophole(extra: Fact, precedent: Precedent, rulings: [Ruling], cases: [Case]) -> Bool {
  facts = bare_case(precedent, extra)
  is_new_opposing = extra.favours != precedent.verdict and not precedent.facts.has(extra)
  is_new_opposing and are_new(facts, cases) and is_unbound(facts, rulings)
}

spec fn are_new(facts: [Fact], cases: [Case]) -> Bool {
  every case in cases { not are_same(case.facts, facts) }
}

// Within one kind, that's from the highest ruling down, and then in the Final's order.
spec fn Challenge.is_found_by(self, other: Challenge) -> Bool {
  @target > other.target
    or (@target == other.target and Int(@extra else :own_steam) <= Int(other.extra else :own_steam))
}

spec fn are_on(rulings: [Ruling], cases: [Case]) -> Bool {
  every ruling in rulings {
    ruling.dispute < cases.size
      and ruling.precedent.facts == cases[ruling.dispute].facts
      and ruling.precedent.is_reasoned()
  }
}

spec fn Case.turn(self) -> Int {
  challenge = @challenge else return -1
  Int(challenge.member)
}

spec fn has_brought(member: Member, cases: [Case], first: Size) -> Bool {
  any at in first..cases.size { cases[at].turn() == Int(member) }
}

spec fn is_chosen(at: Size, rulings: [Ruling], cases: [Case]) -> Bool {
  challenge = cases[at].challenge else return false
  are_on(rulings, cases[..at]) and choice_of(challenge.member, rulings, cases[..at]) == challenge
}

// Adds what the members would bring to `season`, in the order that it would be heard.
pub fn with_challenges(rulings: [Ruling], earlier: [Case], season: Size) -> List<Case> {
  proved require are_on(rulings, earlier) and are_all_different(earlier)
  proved require every case in earlier { case.is_contested() }
  claim result.size >= earlier.size and every at, case in earlier { result[at] == case }
  claim are_all_different(result) and every case in result { case.is_contested() }
  claim every at in earlier.size..result.size {
    result[at].season == season and result[at].is_well_aimed(rulings, earlier)
  }

  // Each member brings one at most, and they're heard in the members' order.
  claim every at in earlier.size + 1..result.size { result[at - 1].turn() < result[at].turn() }

  // Each is that member's choice, given the disputes that come before it.
  claim every at in earlier.size..result.size { is_chosen(at, rulings, result) }

  // Nobody is passed over. A member who has brought none could still find none.
  claim every other: Challenge {
    if other.is_open(rulings, result) { has_brought(other.member, result, earlier.size) }
  }

  var cases: List<Case> = earlier
  for turn, member in Member.all {
    invariant every at in earlier.size..cases.size {
      cases[at].season == season
        and cases[at].is_well_aimed(rulings, earlier)
        and cases[at].turn() < turn
    }

    invariant every other: Challenge {
      if Int(other.member) < turn and other.is_open(rulings, cases) {
        has_brought(other.member, cases, earlier.size)
      }
    }

    challenge = choice_of(member, rulings, cases) else continue
    cases.push(challenge.as_case(rulings, cases, season))
  }

  cases
}

fn choice_of(member: Member, rulings: [Ruling], cases: [Case]) -> Challenge? {
  proved require are_on(rulings, cases)
  claim if result is some(chosen) { chosen.member == member and chosen.is_open(rulings, cases) }

  // They bring one if they can, of the kind that they prefer if they can, and the first of its
  // kind.
  spec preferred = if Int(member) % 2 == 0 { Kind.try_on } else { Kind.loophole }
  claim every other: Challenge {
    if other.member == member and other.is_open(rulings, cases) {
      result is some(chosen)
        and if chosen.kind() == other.kind() {
          chosen.is_found_by(other)
        } else {
          chosen.kind() == preferred
        }
    }
  }

  try_on = search(member, :try_on, rulings, cases)
  loophole = search(member, :loophole, rulings, cases)
  prefers_try_on = member is :pargeter | :thrupp | :nair
  if loophole is none or (prefers_try_on and try_on is not none) { try_on } else { loophole }
}

fn search(member: Member, kind: Kind, rulings: [Ruling], cases: [Case]) -> Challenge? {
  proved require are_on(rulings, cases)
  claim if result is some(found) {
    found.member == member and found.kind() == kind and found.is_open(rulings, cases)
  }

  claim every other: Challenge {
    if other.member == member and other.kind() == kind and other.is_open(rulings, cases) {
      result is some(found) and found.is_found_by(other)
    }
  }

  for target in reverse 0..rulings.size {
    ruling = rulings[target]
    lost = cases[ruling.dispute]
    loser = if ruling.precedent.verdict == :counts { lost.opponent } else { lost.bowler }
    if not ruling.is_in_force or loser != member { continue }
    match kind {
      :try_on => if not is_taken(cases, bare_case(ruling.precedent, none)) {
        return Challenge { member, target }
      }
      :loophole => if find_loophole(ruling.precedent, rulings, cases) is some(extra) {
        return Challenge { member, target, extra }
      }
    }
  }

  none
}

fn find_loophole(precedent: Precedent, rulings: [Ruling], cases: [Case]) -> Fact? {
  claim if result is some(extra) { is_loophole(extra, precedent, rulings, cases) }
  claim every other: Fact {
    if is_loophole(other, precedent, rulings, cases) {
      result is some(extra) and Int(extra) <= Int(other)
    }
  }

  Fact.all.first_where(extra => {
    facts = bare_case(precedent, extra)
    extra.favours != precedent.verdict
      and not precedent.facts.has(extra)
      and not is_taken(cases, facts)
      and not rulings.any(ruling => ruling.is_in_force and ruling.precedent.binds(facts))
  })
}

fn Challenge.as_case(self, rulings: [Ruling], cases: [Case], season: Size) -> Case {
  proved require are_on(rulings, cases) and @is_open(rulings, cases)
  proved require every case in cases { case.is_contested() }
  claim result.season == season and result.challenge == self
  claim result.is_well_aimed(rulings, cases) and result.is_contested()
  claim are_new(result.facts, cases)

  ruling = rulings[@target]
  lost = cases[ruling.dispute]
  (bowler, opponent) = match @kind() {
    :try_on => (lost.opponent, lost.bowler)
    :loophole => (lost.bowler, lost.opponent)
  }

  facts = bare_case(ruling.precedent, @extra)

  // The ruling had a reason, which is still there.
  prove facts.has(ruling.precedent.deciding[0])

  // So is whatever was against it.
  prove any fact in lost.facts { fact.favours != ruling.precedent.verdict and facts.has(fact) }

  Case { season, bowler, opponent, facts, challenge: self }
}

// The deciding facts and those that were against them, with any `extra`, in the Final's order.
fn bare_case(precedent: Precedent, extra: Fact?) -> List<Fact> {
  claim every fact: Fact {
    result.has(fact)
      == (extra == fact
        or precedent.deciding.has(fact)
        or (fact.favours == precedent.verdict.opposite() and precedent.facts.has(fact)))
  }

  Fact.all.filter(fact => {
    was_against = precedent.facts.has(fact) and fact.favours != precedent.verdict
    precedent.deciding.has(fact) or was_against or extra == fact
  })
}

fn is_taken(cases: [Case], facts: [Fact]) -> Bool {
  claim result == not are_new(facts, cases)

  cases.any(case => Fact.all.all(fact => case.facts.has(fact) == facts.has(fact)))
}
