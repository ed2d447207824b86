// How the club sums up a Secretary's season.
import ./book { Book }
import ./facts { Verdict }
import ./rulings { Ruling }

// The first two count the rulings that did so at all, and the last counts the rulings overturned.
pub data Record { followed: Int, distinguished: Int, overturned: Int }

pub fn record(rulings: [Ruling]) -> Record {
  Record {
    followed: rulings.count(ruling => not ruling.followed.is_empty()),
    distinguished: rulings.count(ruling => not ruling.distinguished.is_empty()),
    overturned: rulings.sum(ruling => ruling.overturned.size),
  }
}

pub type Reputation = weathervane | reformer | soft_touch | undertaker | hair_splitter | rock

pub fn earned(rulings: [Ruling]) -> Reputation {
  tally = record(rulings)
  if tally.overturned >= 4 { return :weathervane }
  if tally.overturned > 0 { return :reformer }
  if always_ruled(rulings, :counts) { return :soft_touch }
  if always_ruled(rulings, :dead) { return :undertaker }
  if tally.distinguished > tally.followed { :hair_splitter } else { :rock }
}

fn always_ruled(rulings: [Ruling], verdict: Verdict) -> Bool {
  rulings.all(ruling => ruling.precedent.verdict == verdict)
}

pub table Reputation.title(self) -> Str {
  :weathervane   => "The Weathervane"
  :reformer      => "The Reformer"
  :soft_touch    => "The Soft Touch"
  :undertaker    => "The Undertaker"
  :hair_splitter => "The Hair-Splitter"
  :rock          => "The Rock"
}

pub table Reputation.tribute(self) -> Str {
  :weathervane   => "You held every possible view, some of them twice. The engraver has bought a boat."
  :reformer      => "You had the courage to admit that you were wrong, and let others hand back the prizes."
  :soft_touch    => "You never met a bowl that didn’t count. Several members are now training ferrets."
  :undertaker    => "You pronounced every bowl dead. The tea has never been safer, or the bar so quiet."
  :hair_splitter => "You were never once wrong, because no two things were ever quite the same."
  :rock          => "You said a thing and stood by it. Nobody can remember this happening before."
}

// The ruling that the most standing results rely on, if any does.
pub fn leading_case(book: Book) -> Size? {
  var leader: Size? = none, most = 0
  for position in 0..book.rulings.size {
    relying = book.relying_on(position).size
    if relying > most {
      leader = position
      most = relying
    }
  }

  leader
}
