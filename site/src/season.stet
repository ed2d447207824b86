// One season: the casebook, and which dispute is on the table.
import ./argument { Decision }
import ./book { Book }
import ./disputes { disputes }
import ./rulings { Ruling }

pub type Season { pub readonly book: Book, decisions: List<Decision> }
  // A dispute never has two results standing at once.
  claim every i, one in @book.rulings {
    every j, other in @book.rulings {
      i == j or not (one.is_in_force and other.is_in_force and one.dispute == other.dispute)
    }
  }

  // The decisions that are saved are those in the book, and each was made on its dispute's facts.
  claim @decisions.size == @book.rulings.size
  claim every position, ruling in @book.rulings { is_record_of(ruling, @decisions[position]) }

  // No dispute is skipped.
  claim every ruling in @book.rulings {
    every dispute in 0..ruling.dispute {
      any other in @book.rulings { other.dispute == dispute }
    }
  }

spec fn is_record_of(ruling: Ruling, decision: Decision) -> Bool {
  ruling.dispute < disputes.size
    and ruling.precedent.facts == disputes[ruling.dispute].facts
    and ruling.precedent.verdict == decision.verdict
    and ruling.precedent.deciding == decision.deciding
    and ruling.overturned.map(it => it.position) == decision.overturns
}

pub fn Season.new() -> Season { Season { book: Book(), decisions: [] } }

// The position of the ruling that settles a dispute. A reopened dispute has none.
pub fn Season.result_of(self, dispute: Size) -> Size? {
  claim every position, ruling in @book.rulings {
    (result == position) == (ruling.is_in_force and ruling.dispute == dispute)
  }

  claim if result is some(position) { position < @book.rulings.size }

  @book.rulings.find_where(ruling => ruling.is_in_force and ruling.dispute == dispute)
}

pub fn Season.has_heard(self, dispute: Size) -> Bool {
  // A ruling that has fallen was a hearing too.
  claim result == any ruling in @book.rulings { ruling.dispute == dispute }

  @book.rulings.any(ruling => ruling.dispute == dispute)
}

// The earliest dispute with no result, so reopened ones are heard before anything new.
pub fn Season.next_dispute(self) -> Size? {
  // The season isn't over until every dispute has a result that stands.
  claim (result is none) == every dispute in 0..disputes.size { @result_of(dispute) is not none }
  claim if result is some(dispute) { @result_of(dispute) is none }
  claim if result is some(dispute) {
    dispute < disputes.size and every earlier in 0..dispute { @result_of(earlier) is not none }
  }

  // Nobody whose result was reopened waits behind a new dispute.
  claim if result is some(dispute) and not @has_heard(dispute) {
    every ruling in @book.rulings { @result_of(ruling.dispute) is not none }
  }

  for dispute in 0..disputes.size {
    if @result_of(dispute) is none { return dispute }
  }

  none
}

pub data SeasonOver {}

pub fn Season.decide(edit self, decision: Decision) {
  spec before = old self

  // It refuses just what the book objects to, or anything once the season is over. A refusal
  // changes nothing.
  claim succeeds
    == (before.next_dispute() is some(next)
      and before.book.objection(disputes[next].facts, decision) is none)
  claim if fails { identical(self, before) }

  // It judges the next dispute on that dispute's facts, and saves the decision as it was made.
  claim if succeeds and before.next_dispute() is some(next) {
    @book.rulings.last() == before.book.draft(next, disputes[next].facts, decision)
  }

  claim if succeeds { @decisions == before.decisions + [decision] }

  // It takes the overturned rulings and their lists out of force, and changes no other ruling.
  claim if succeeds {
    every position, was in before.book.rulings {
      falls = before.book.falls(decision, position)
      @book.rulings[position] == Ruling { ..was, is_in_force: was.is_in_force and not falls }
    }
  }

  dispute = @next_dispute() else fail SeasonOver {}
  @book.enter(dispute, disputes[dispute].facts, decision)

  // No dispute has been skipped, since the old rulings are still there and this was the earliest.
  prove every position, was in before.book.rulings {
    @book.rulings[position].dispute == was.dispute
  }

  prove every earlier in 0..dispute {
    before.result_of(earlier) is some(at) and @book.rulings[at].dispute == earlier
  }

  prove every was in before.book.rulings {
    every earlier in 0..was.dispute {
      any other in @book.rulings { other.dispute == earlier }
    }
  }

  prove every earlier in 0..dispute {
    any other in @book.rulings { other.dispute == earlier }
  }

  @decisions.push(decision)
}

// A season is saved as its decisions. Loading makes them again, so it refuses any that break the
// rules.
pub Season is StandIn {
  fn stand_in(self) -> List<Decision> { @decisions }

  fn from_stand_in(take decisions: List<Decision>) -> Season? {
    claim result == replayed(old decisions)

    var season = Season()
    for decision in decisions {
      season.decide(decision) catch _ { return none }
    }

    season
  }
}

// `decide` on a copy, which is a form that a claim can call.
pub fn Season.after(self, decision: Decision) -> Season? {
  var next = self
  next.decide(decision) catch _ { return none }
  next
}

// The season that's reached by making these decisions in turn, if they're all accepted.
spec fn replayed(decisions: [Decision]) -> Season? {
  last = decisions.last() else return Season()
  earlier = replayed(decisions[..decisions.size - 1]) else return none
  earlier.after(last)
}

// Any season that can be played is saved as just the decisions that were made, and loads from them
// as it was.
pub proof fn loads_as_it_was_played(decisions: [Decision]) {
  claim if replayed(decisions) is some(season) {
    season.stand_in() == decisions and Season.from_stand_in(season.stand_in()) == season
  }

  if decisions.size > 0 { loads_as_it_was_played(decisions[..decisions.size - 1]) }
}
