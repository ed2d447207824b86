// Words for numbers, lists and holdings. Those that name a ruling are in annals.stet.
import ./facts { Fact }
import ./precedent { Precedent }

pub fn number(position: Size) -> Text { "No. {position + 1}" }

pub fn numbers(positions: [Size]) -> Text {
  "{if positions.size == 1 { "No." } else { "Nos." }} {listed(positions.map(it => "{it + 1}"))}"
}

expect numbers([0]) == "No. 1"
expect numbers([8, 10, 12]) == "Nos. 9, 11 and 13"

const ordinals = ["first", "second", "third", "fourth", "fifth"]

pub fn season(ordinal: Size) -> Text { "{ordinals[ordinal - 1]} season" }

pub fn listed(items: [Text]) -> Text {
  if items.size < 2 { return items.join("") }
  "{items[..items.size - 1].join(", ")} and {items[items.size - 1]}"
}

expect listed([]) == ""
expect listed(["tea"]) == "tea"
expect listed(["tea", "jam", "scones"]) == "tea, jam and scones"

// This has all that a later case is measured against: the reasons, and what they outweighed.
pub fn holding(precedent: Precedent) -> Text {
  reasons = precedent.facts.filter(fact => precedent.deciding.has(fact))
  outweighed = precedent.facts.filter(fact => fact.favours != precedent.verdict)
  because = listed(reasons.map(fact => "{fact.clause}"))
  although = listed(outweighed.map(fact => "{fact.clause}"))
  "{precedent.verdict.wording} because {because}, even though {although}."
}

pub fn difference(fact: Fact, facts: [Fact]) -> Text {
  "this time {if facts.has(fact) { fact.clause } else { fact.denial }}"
}
