// The disputes and the rulings together. It takes both to name a ruling, or to say who won it.
import ./disputes { Dispute }
import ./members { Member }
import ./rulings { Ruling, fate }
import ./wording { listed, number }

pub data Annals { disputes: List<Dispute>, rulings: List<Ruling> }

// The positions of a season's first dispute, and of the one after its last.
pub fn Annals.dispute_span(self, season: Size) -> (Size, Size) {
  (@disputes.count(it => it.season < season), @disputes.count(it => it.season <= season))
}

pub fn Annals.winner(self, ruling: Ruling) -> Member {
  @disputes[ruling.dispute].member_for(ruling.precedent.verdict)
}

pub fn Annals.loser(self, ruling: Ruling) -> Member {
  @disputes[ruling.dispute].member_for(ruling.precedent.verdict.opposite())
}

pub fn Annals.title(self, position: Size) -> Text { @disputes[@rulings[position].dispute].title }

pub fn Annals.name(self, position: Size) -> Text { "{@title(position)} ({number(position)})" }

pub fn Annals.names(self, positions: [Size]) -> Text {
  listed(positions.map(position => @name(position)))
}

pub fn Annals.result(self, ruling: Ruling) -> Text {
  "{@winner(ruling).title}’s {@disputes[ruling.dispute].prize}"
}

pub fn Annals.standing(self, position: Size) -> Text {
  match fate(@rulings, position) {
    :standing => "In force."
    :overturned(by) => "Overturned by {@name(by)}."
    :reopened(by, cause) => "Reopened when {@name(by)} overturned {@name(cause)}."
  }
}

// A sentence for each way that a ruling dealt with earlier ones.
pub fn Annals.treatment(self, ruling: Ruling) -> List<Text> {
  var lines = List<Text>()
  if not ruling.followed.is_empty() { lines.push("Follows {@names(ruling.followed)}.") }

  if not ruling.distinguished.is_empty() {
    lines.push("Distinguishes {@names(ruling.distinguished)}.")
  }

  for it in ruling.overturned {
    reopened = it.reopened.map(position => @reopened_name(ruling, position))
    reopening = if reopened.is_empty() { "" } else { ", which reopens {listed(reopened)}" }
    lines.push("Overturns {@name(it.position)}{reopening}.")
  }

  lines
}

fn Annals.reopened_name(self, by: Ruling, position: Size) -> Text {
  if by.overturned.all(it => it.position != position) { return @name(position) }
  "{@title(position)} ({number(position)}, also overturned)"
}
