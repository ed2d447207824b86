// Every dispute asks one question, which is whether the bowl counts. These are the two answers, and
// the facts that speak for each.
import json { Json }

pub table Verdict | wording: Str       | stamp: Str {
  counts          | "The bowl counts"  | "Counts"
  dead            | "The bowl is dead" | "Dead"
}

pub Verdict is Json

pub table Verdict.opposite(self) -> Verdict {
  :counts => :dead
  :dead   => :counts
}

// A label stands alone. A clause, and the denial that is its opposite, go inside a sentence.
pub table Fact | favours: Verdict | label: Str                       | clause: Str                      | denial: Str {
  own_steam    | :counts          | "It arrived under its own steam" | "it arrived under its own steam" | "it did not arrive under its own steam"
  vicar        | :counts          | "The Vicar saw it"               | "the Vicar saw it"               | "the Vicar did not see it"
  announced    | :counts          | "The shot was called"            | "the shot was called"            | "the shot was not called"
  applause     | :counts          | "The opponent clapped"           | "the opponent clapped"           | "the opponent did not clap"
  committee    | :counts          | "The committee was to blame"     | "the committee was to blame"     | "the committee was not to blame"
  left_green   | :dead            | "It left the green"              | "it left the green"              | "it never left the green"
  tea          | :dead            | "The tea suffered"               | "the tea suffered"               | "the tea did not suffer"
  animal       | :dead            | "An animal took part"            | "an animal took part"            | "no animal took part"
  slow         | :dead            | "It took over an hour"           | "it took over an hour"           | "it took less than an hour"
  dressed      | :dead            | "It ended up wearing something"  | "it ended up wearing something"  | "it was not wearing anything"
}

pub Fact is Json
