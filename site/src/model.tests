// A plain model of the seasons, from README.md's words, with a Secretary who rules at random. It
// uses the first disputes and the Decision record, and none of the rules' code.
import json
import random { Rng }
import ./argument { Decision }
import ./disputes { first_disputes }
import ./facts { Fact, Verdict }
import ./members { Member }

// `rests_on` has every ruling that this one relies on, however indirectly, and `felled` has
// those that it overturned or reopened.
pub data Entry {
  season: Size,
  dispute: Size,
  facts: List<Fact>,
  decision: Decision,
  followed: List<Size>,
  distinguished: List<Size>,
  rests_on: List<Size>,
  felled: List<Size>,
  stands: Bool = true,
}

// `aim` has who brought the dispute, its kind and the position of its ruling.
pub data Listing {
  season: Size,
  bowler: Member,
  opponent: Member,
  facts: List<Fact>,
  aim: (Member, Text, Size)? = none,
}

const first_listings: List<Listing> = first_disputes.map(it => Listing {
  season: 1,
  bowler: it.bowler,
  opponent: it.opponent,
  facts: it.facts,
})

// `steps` is what would be saved.
pub data Model {
  season: Size = 1,
  listings: List<Listing> = first_listings,
  entries: List<Entry> = [],
  steps: List<Decision?> = [],
}

pub fn Entry.gone(self, facts: [Fact]) -> List<Fact> {
  @decision.deciding.filter(fact => not facts.has(fact))
}

pub fn Entry.new_opposing(self, facts: [Fact]) -> List<Fact> {
  facts.filter(fact => fact.favours != @decision.verdict and not @facts.has(fact))
}

pub fn Entry.force(self, facts: [Fact]) -> Text {
  if not @gone(facts).is_empty() { return "A stretch" }
  if @new_opposing(facts).is_empty() { "Binding" } else { "Arguable" }
}

pub fn Model.save(self) -> Text { json.encode(@steps) }

pub fn Model.standing(self) -> List<Size> {
  var found = List<Size>()
  for position, entry in @entries {
    if entry.stands { found.push(position) }
  }

  found
}

pub fn Model.next_dispute(self) -> Size? { (@to_rehear() + @unheard()).first() }

// The disputes that have been heard, or else those that haven't, among those with no result.
fn Model.waiting(self, was_heard: Bool) -> List<Size> {
  var found = List<Size>()
  for dispute in 0..@listings.size {
    hearings = @entries.filter(entry => entry.dispute == dispute)
    if hearings.all(entry => not entry.stands) and hearings.is_empty() != was_heard {
      found.push(dispute)
    }
  }

  found
}

pub fn Model.unheard(self) -> List<Size> { @waiting(false) }

pub fn Model.to_rehear(self) -> List<Size> { @waiting(true) }

pub fn Model.reopened_with(self, target: Size) -> List<Size> {
  @standing().filter(position => @entries[position].rests_on.has(target))
}

pub fn Model.cited(self, facts: [Fact], side: Verdict) -> List<Size> {
  theirs = @standing().filter(position => @entries[position].decision.verdict == side)
  on_point = theirs.filter(position => @entries[position].gone(facts).is_empty())
  if not on_point.is_empty() { return on_point }
  for shared in reverse 1..=facts.size {
    for position in theirs {
      if facts.count(fact => @entries[position].decision.deciding.has(fact)) == shared {
        return [position]
      }
    }
  }

  []
}

// Any verdict, on any of its facts. The loser's citations are answered in any order, and some are
// overturned that could have been distinguished.
pub fn Model.draw_decision(self, facts: [Fact], edit rng: Rng) -> Decision {
  (verdict, loser) = if rng.chance(0.5) {
    (Verdict.counts, Verdict.dead)
  } else {
    (Verdict.dead, Verdict.counts)
  }

  reasons = facts.filter(fact => fact.favours == verdict)
  marks = 1 + rng.below(reasons.size)
  var decision = Decision { verdict, deciding: rng.sample(reasons, marks) }
  var against = @cited(facts, loser)
  rng.shuffle(edit against)
  for position in against {
    cited = @entries[position]
    if decision.overturns.any(target => cited.rests_on.has(target)) { continue }
    has_marked_difference = not cited.new_opposing(decision.deciding).is_empty()
    gone = rng.choice(cited.gone(facts))
    if rng.chance(0.1) or (gone is none and not has_marked_difference) {
      decision.overturns.push(position)
    } else if not has_marked_difference and gone is some(fact) {
      decision.missing.push(fact)
    }
  }

  decision
}

pub fn Model.decide(edit self, decision: Decision) {
  dispute = @next_dispute() else panic("the season is over")
  facts = @listings[dispute].facts
  followed = @standing().filter(position => {
    earlier = @entries[position]
    is_adopted = earlier.gone(decision.deciding).is_empty()
    earlier.decision.verdict == decision.verdict
      and (is_adopted or earlier.force(facts) == "Binding")
  })

  against = @cited(facts, if decision.verdict == :counts { :dead } else { :counts })
  felled = decision.overturns.flat_map(target => @reopened_with(target) + [target])
  for position in felled { @entries[position].stands = false }

  distinguished = against.filter(position => @entries[position].stands)
  rests_on = @standing()
    .filter(position => followed.any(it => it == position or @entries[it].rests_on.has(position)))
  @entries.push(Entry {
    season: @season,
    dispute,
    facts,
    decision,
    followed,
    distinguished,
    rests_on,
    felled,
  })

  @steps.push(decision)
}

// What the draft of the latest ruling should have said that it binds, out of every dispute that the
// signing left without a result.
pub fn Model.reach(self) -> Text {
  latest = @entries.last() else panic("a ruling has been signed")
  var parts = List<Text>()
  for (noun, waiting) in [("new dispute", @unheard()), ("rehearing", @to_rehear())] {
    if waiting.is_empty() { continue }
    bound = waiting.count(index => latest.force(@listings[index].facts) == "Binding")
    parts.push("{bound} of the {waiting.size} {noun}{if waiting.size == 1 { "" } else { "s" }}")
  }

  match parts {
    [only] => "As worded, this binds {only} still to come."
    [first, second] => "As worded, this binds {first} still to come, and {second}."
    else => "There are no new disputes left for this to bind."
  }
}

// Returns none, and changes nothing, unless the latest ruling was signed in this season.
pub fn Model.take_back(edit self) -> Decision? {
  if @entries.last()?.season != @season { return none }
  latest = try @entries.pop()
  for position in latest.felled { @entries[position].stands = true }
  _ = @steps.pop()
  latest.decision
}

// Every try-on or every loophole that a member could think of, in the order that they would.
fn Model.ideas(self, member: Member, kind: Str) -> List<Listing> {
  var ideas = List<Listing>()
  for position in @standing().reversed() {
    entry = @entries[position]
    Listing { bowler, opponent, .. } = @listings[entry.dispute]
    if member != (if entry.decision.verdict == :dead { bowler } else { opponent }) { continue }
    bare = entry.decision.deciding + entry.facts.filter(it => it.favours != entry.decision.verdict)
    idea = Listing {
      season: @season + 1,
      bowler,
      opponent,
      facts: bare,
      aim: (member, kind, position),
    }

    if kind == "try-on" {
      ideas.push(Listing { ..idea, bowler: opponent, opponent: bowler })
      continue
    }

    for extra in entry.new_opposing(first_disputes[11].facts) {
      if @standing().any(it => @entries[it].force(bare + [extra]) == "Binding") { continue }
      ideas.push(Listing { ..idea, facts: bare + [extra] })
    }
  }

  ideas.map(it => Listing {
    ..it,
    facts: first_disputes[11].facts.filter(fact => it.facts.has(fact)),
  })
}

// Returns false if the offer wouldn't be made.
pub fn Model.stand_again(edit self) -> Bool {
  if @next_dispute() is not none or @season == 5 { return false }
  for turn, member in [Member.pargeter, :blount, :thrupp, :okafor, :nair, :kevin] {
    kinds = if turn % 2 == 0 { ["try-on", "loophole"] } else { ["loophole", "try-on"] }
    ideas = kinds.flat_map(kind => @ideas(member, kind))
    fresh = ideas.first_where(idea => @listings.all(it => it.facts != idea.facts)) else continue
    @listings.push(fresh)
  }

  if @next_dispute() is none { return false }
  @season += 1
  @steps.push(none)
  true
}

// A season that's played for `length` rulings, or to its end. Some Secretaries think again when a
// decision would overturn anything, so that long chains can grow and seasons can finish.
pub fn draw_season(length: Int, edit rng: Rng) -> Model {
  var model = Model {}
  second_thoughts = rng.below(4)
  for _ in 0..length {
    facts = model.listings[model.next_dispute() else break].facts
    var decision = model.draw_decision(facts, edit rng)
    for _ in 0..second_thoughts {
      if not decision.overturns.is_empty() { decision = model.draw_decision(facts, edit rng) }
    }

    model.decide(decision)
  }

  model
}

// Up to `length` rulings, by a Secretary who stands again whenever they can. They overturn so
// seldom that most seasons end.
pub fn draw_seasons(length: Int, edit rng: Rng) -> Model {
  var model = Model {}
  for _ in 0..length {
    if model.next_dispute() is none and not model.stand_again() { break }
    facts = model.listings[model.next_dispute() else panic("a season has a dispute")].facts
    var decision = model.draw_decision(facts, edit rng)
    while not decision.overturns.is_empty() and rng.chance(0.85) {
      decision = model.draw_decision(facts, edit rng)
    }

    model.decide(decision)
  }

  model
}
