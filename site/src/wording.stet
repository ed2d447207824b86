// How rulings are put into words.
import ./disputes { disputes }
import ./facts { Fact }
import ./precedent { Precedent }
import ./rulings { Ruling }

pub fn number(position: Size) -> Text { "No. {position + 1}" }

pub fn name(rulings: [Ruling], position: Size) -> Text {
  "{disputes[rulings[position].dispute].title} ({number(position)})"
}

pub fn names(rulings: [Ruling], positions: [Size]) -> Text {
  listed(positions.map(position => name(rulings, position)))
}

pub fn listed(items: [Text]) -> Text {
  if items.size < 2 { return items.join("") }
  "{items[..items.size - 1].join(", ")} and {items[items.size - 1]}"
}

expect listed([]) == ""
expect listed(["tea"]) == "tea"
expect listed(["tea", "jam", "scones"]) == "tea, jam and scones"

// This has all that a later case is measured against: the reasons, and what they outweighed.
pub fn holding(precedent: Precedent) -> Text {
  reasons = precedent.facts.filter(fact => precedent.deciding.has(fact))
  outweighed = precedent.facts.filter(fact => fact.favours != precedent.verdict)
  because = listed(reasons.map(fact => "{fact.clause}"))
  although = listed(outweighed.map(fact => "{fact.clause}"))
  "{precedent.verdict.wording} because {because}, even though {although}."
}

pub fn difference(fact: Fact, facts: [Fact]) -> Text {
  "this time {if facts.has(fact) { fact.clause } else { fact.denial }}"
}
