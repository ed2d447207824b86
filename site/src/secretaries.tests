// Ways for a test to play a season without the page.
import ./argument { Decision }
import ./disputes { first_disputes }
import ./facts { Fact, Verdict }
import ./season { Season }

// Marks every fact on the winning side, distinguishes what can be, and overturns the rest.
pub fn insist(edit season: Season, verdict: Verdict) {
  facts = season.cases[season.next_dispute() else return].facts
  deciding = facts.filter(fact => fact.favours == verdict)
  var decision = Decision { verdict, deciding, missing: Fact.all }
  while season.book.objection(facts, decision) is some(:unanswered(position)) {
    decision.overturns.push(position)
  }

  season.decide(decision)
}

pub fn season_of(verdicts: [Verdict]) -> Season {
  var season = Season()
  for verdict in verdicts { insist(edit season, verdict) }
  season
}

// Every bowl is dead for a single reason, so each ruling reaches as far as it can.
pub fn sweeping_rulings(count: Size) -> Season {
  var season = Season()
  for dispute in first_disputes[..count] {
    season.decide(Decision { verdict: :dead, deciding: dispute.facts_for(:dead)[..1] })
  }

  season
}

// The bowl counts, for the first reason that there is.
fn rule_leniently(edit season: Season) {
  facts = season.cases[season.next_dispute() else panic("the season is over")].facts
  deciding = facts.filter(fact => fact.favours == :counts)[..1]
  season.decide(Decision { verdict: :counts, deciding })
}

// Signs that many of the first season's rulings leniently.
pub fn lenient_rulings(count: Size) -> Season {
  var season = Season()
  for _ in 0..count { rule_leniently(edit season) }
  season
}

pub fn finish_leniently(edit season: Season) {
  while season.next_dispute() is not none { rule_leniently(edit season) }
}

// Plays that many seasons leniently, and stops at the last one's meeting.
pub fn lenient_seasons(count: Size) -> Season {
  var season = Season()
  finish_leniently(edit season)
  for _ in 1..count {
    season.stand_again()
    finish_leniently(edit season)
  }

  season
}

// The first two bowls count. The Drainpipe (No. 3) overturns both, and the reheard Tea Tent (No. 4)
// follows it. The reheard Spaniel (No. 5) overturns the Drainpipe in its turn, so the Tea Tent
// (No. 6) and the Drainpipe (No. 7) count after all. Then the Mole (No. 8) is distinguished from
// No. 6.
pub const eventful: List<Verdict> = [
  :counts, :counts, :dead, :dead, :counts, :counts, :counts, :dead,
]
