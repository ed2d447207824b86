// Ways for a test to play a season without the page.
import ./argument { Decision }
import ./disputes { disputes }
import ./facts { Fact, Verdict }
import ./season { Season }

// Marks every fact on the winning side, distinguishes what can be, and overturns the rest.
pub fn insist(edit season: Season, verdict: Verdict) {
  dispute = disputes[season.next_dispute() else return]
  var decision = Decision { verdict, deciding: dispute.facts_for(verdict), missing: Fact.all }
  while season.book.objection(dispute.facts, decision) is some(:unanswered(position)) {
    decision.overturns.push(position)
  }

  season.decide(decision)
}

pub fn season_of(verdicts: [Verdict]) -> Season {
  var season = Season()
  for verdict in verdicts { insist(edit season, verdict) }
  season
}
