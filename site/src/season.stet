// One season: the casebook, and which dispute is on the table.
import ./argument { Decision }
import ./book { Book }
import ./disputes { Dispute, disputes }

pub type Season { pub readonly book: Book, decisions: List<Decision> }
  // A dispute never has two results standing at once.
  claim every i, one in @book.rulings {
    every j, other in @book.rulings {
      i == j or not (one.is_in_force and other.is_in_force and one.dispute == other.dispute)
    }
  }

pub fn Season.new() -> Season { Season { book: Book(), decisions: [] } }

// The position of the ruling that settles a dispute. A reopened dispute has none.
pub fn Season.result_of(self, dispute: Size) -> Size? {
  @book.rulings.find_where(ruling => ruling.is_in_force and ruling.dispute == dispute)
}

pub fn Season.has_heard(self, dispute: Size) -> Bool {
  @book.rulings.any(ruling => ruling.dispute == dispute)
}

// The earliest dispute with no result, so reopened ones are heard before anything new.
pub fn Season.next_dispute(self) -> Size? {
  // The season isn't over until every dispute has a result that stands.
  claim (result is none) == every dispute in 0..disputes.size { @result_of(dispute) is not none }
  claim if result is some(dispute) { @result_of(dispute) is none }

  for dispute in 0..disputes.size {
    if @result_of(dispute) is none { return dispute }
  }

  none
}

// The disputes that are waiting behind `current`, and have never been heard.
pub fn Season.still_to_come(self, current: Size) -> List<Dispute> {
  var found = List<Dispute>()
  for index, dispute in disputes {
    if index != current and not @has_heard(index) { found.push(dispute) }
  }

  found
}

pub data SeasonOver {}

pub fn Season.decide(edit self, decision: Decision) {
  dispute = @next_dispute() else fail SeasonOver {}
  @book.enter(dispute, disputes[dispute].facts, decision)
  @decisions.push(decision)
}

// A season is saved as its decisions. Loading makes them again, so it refuses any that break the
// rules.
pub Season is StandIn {
  fn stand_in(self) -> List<Decision> { @decisions }

  fn from_stand_in(take decisions: List<Decision>) -> Season? {
    var season = Season()
    for decision in decisions {
      season.decide(decision) catch _ { return none }
    }

    season
  }
}
