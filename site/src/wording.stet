// How rulings are put into words.
import ./disputes { disputes }
import ./facts { Fact }
import ./honours { winner }
import ./precedent { Precedent }
import ./rulings { Ruling, fate }

pub fn number(position: Size) -> Text { "No. {position + 1}" }

pub fn numbers(positions: [Size]) -> Text {
  "{if positions.size == 1 { "No." } else { "Nos." }} {listed(positions.map(it => "{it + 1}"))}"
}

expect numbers([0]) == "No. 1"
expect numbers([8, 10, 12]) == "Nos. 9, 11 and 13"

pub fn name(rulings: [Ruling], position: Size) -> Text {
  "{disputes[rulings[position].dispute].title} ({number(position)})"
}

pub fn names(rulings: [Ruling], positions: [Size]) -> Text {
  listed(positions.map(position => name(rulings, position)))
}

pub fn listed(items: [Text]) -> Text {
  if items.size < 2 { return items.join("") }
  "{items[..items.size - 1].join(", ")} and {items[items.size - 1]}"
}

expect listed([]) == ""
expect listed(["tea"]) == "tea"
expect listed(["tea", "jam", "scones"]) == "tea, jam and scones"

// This has all that a later case is measured against: the reasons, and what they outweighed.
pub fn holding(precedent: Precedent) -> Text {
  reasons = precedent.facts.filter(fact => precedent.deciding.has(fact))
  outweighed = precedent.facts.filter(fact => fact.favours != precedent.verdict)
  because = listed(reasons.map(fact => "{fact.clause}"))
  although = listed(outweighed.map(fact => "{fact.clause}"))
  "{precedent.verdict.wording} because {because}, even though {although}."
}

pub fn difference(fact: Fact, facts: [Fact]) -> Text {
  "this time {if facts.has(fact) { fact.clause } else { fact.denial }}"
}

pub fn result(ruling: Ruling) -> Text {
  "{winner(ruling).title}’s {disputes[ruling.dispute].prize}"
}

pub fn standing(rulings: [Ruling], position: Size) -> Text {
  match fate(rulings, position) {
    :standing => "In force."
    :overturned(by) => "Overturned by {name(rulings, by)}."
    :reopened(by, cause) => "Reopened when {name(rulings, by)} overturned {name(rulings, cause)}."
  }
}

// A sentence for each way that a ruling dealt with earlier ones.
pub fn treatment(rulings: [Ruling], ruling: Ruling) -> List<Text> {
  var lines = List<Text>()
  if not ruling.followed.is_empty() { lines.push("Follows {names(rulings, ruling.followed)}.") }
  if not ruling.distinguished.is_empty() {
    lines.push("Distinguishes {names(rulings, ruling.distinguished)}.")
  }

  for it in ruling.overturned {
    reopening = if it.reopened.is_empty() {
      ""
    } else {
      ", which reopens {names(rulings, it.reopened)}"
    }

    lines.push("Overturns {name(rulings, it.position)}{reopening}.")
  }

  lines
}
