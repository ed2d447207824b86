// How rulings are put into words.
import ./disputes { Dispute }
import ./facts { Fact }
import ./honours { winner }
import ./precedent { Precedent }
import ./rulings { Ruling, fate }

pub fn number(position: Size) -> Text { "No. {position + 1}" }

pub fn numbers(positions: [Size]) -> Text {
  "{if positions.size == 1 { "No." } else { "Nos." }} {listed(positions.map(it => "{it + 1}"))}"
}

expect numbers([0]) == "No. 1"
expect numbers([8, 10, 12]) == "Nos. 9, 11 and 13"

const ordinals = ["first", "second", "third", "fourth", "fifth"]

pub fn season(ordinal: Size) -> Text { "{ordinals[ordinal - 1]} season" }

pub fn name(disputes: [Dispute], rulings: [Ruling], position: Size) -> Text {
  "{disputes[rulings[position].dispute].title} ({number(position)})"
}

pub fn names(disputes: [Dispute], rulings: [Ruling], positions: [Size]) -> Text {
  listed(positions.map(position => name(disputes, rulings, position)))
}

pub fn listed(items: [Text]) -> Text {
  if items.size < 2 { return items.join("") }
  "{items[..items.size - 1].join(", ")} and {items[items.size - 1]}"
}

expect listed([]) == ""
expect listed(["tea"]) == "tea"
expect listed(["tea", "jam", "scones"]) == "tea, jam and scones"

// This has all that a later case is measured against: the reasons, and what they outweighed.
pub fn holding(precedent: Precedent) -> Text {
  reasons = precedent.facts.filter(fact => precedent.deciding.has(fact))
  outweighed = precedent.facts.filter(fact => fact.favours != precedent.verdict)
  because = listed(reasons.map(fact => "{fact.clause}"))
  although = listed(outweighed.map(fact => "{fact.clause}"))
  "{precedent.verdict.wording} because {because}, even though {although}."
}

pub fn difference(fact: Fact, facts: [Fact]) -> Text {
  "this time {if facts.has(fact) { fact.clause } else { fact.denial }}"
}

pub fn result(disputes: [Dispute], ruling: Ruling) -> Text {
  "{winner(disputes, ruling).title}’s {disputes[ruling.dispute].prize}"
}

pub fn standing(disputes: [Dispute], rulings: [Ruling], position: Size) -> Text {
  match fate(rulings, position) {
    :standing => "In force."
    :overturned(by) => "Overturned by {name(disputes, rulings, by)}."
    :reopened(by, cause) =>
      "Reopened when {name(disputes, rulings, by)} overturned {name(disputes, rulings, cause)}."
  }
}

// A sentence for each way that a ruling dealt with earlier ones.
pub fn treatment(disputes: [Dispute], rulings: [Ruling], ruling: Ruling) -> List<Text> {
  var lines = List<Text>()
  if not ruling.followed.is_empty() {
    lines.push("Follows {names(disputes, rulings, ruling.followed)}.")
  }

  if not ruling.distinguished.is_empty() {
    lines.push("Distinguishes {names(disputes, rulings, ruling.distinguished)}.")
  }

  for it in ruling.overturned {
    reopened = it.reopened.map(position => reopened_name(disputes, rulings, ruling, position))
    reopening = if reopened.is_empty() { "" } else { ", which reopens {listed(reopened)}" }
    lines.push("Overturns {name(disputes, rulings, it.position)}{reopening}.")
  }

  lines
}

fn reopened_name(disputes: [Dispute], rulings: [Ruling], by: Ruling, position: Size) -> Text {
  if by.overturned.all(it => it.position != position) { return name(disputes, rulings, position) }
  "{disputes[rulings[position].dispute].title} ({number(position)}, also overturned)"
}
