import ./challenges { Challenge }
import ./facts { Fact, Verdict }
import ./season { last_season }
import ./secretaries { lenient_seasons, season_of }
import ./yarns/yarn { Beast, Dish }

// A reader would take any of these words to mean that the fact is there.
fn signs_of(fact: Fact) -> List<Text> {
  match fact {
    :own_steam => ["by itself", "unaided", "of its own accord"]
    :vicar => ["Vicar"]
    :announced => ["“"]
    :applause => ["clapped"]
    :committee => ["committee"]
    :left_green => ["off the green"]
    :tea => Dish.all.map(dish => "the {dish.name}") + [" tea"]
    :animal => Beast.all.map(beast => " {beast.name}")
    :slow => ["hour"]
    :dressed => ["wearing"]
  }
}

fn facts_told(words: Str) -> List<Fact> {
  Fact.all.filter(fact => signs_of(fact).any(sign => words.contains(sign)))
}

fn told(season: Size, member: Member, facts: List<Fact>) -> Dispute {
  challenge = Challenge { member, target: 0 }
  tell([Case { season, bowler: :nair, opponent: :okafor, facts, challenge }])[12]
}

test "whatever the facts, each story has all of them and no others" {
  (season, member) = (each(2..=last_season), each(Member.all))
  for bits in 0..1024 {
    facts = Fact.all.filter(fact => (bits >> Int(fact)) % 2 == 1)
    dispute = told(season, member, facts)
    expect facts_told(dispute.story) == facts
    expect facts_told("{dispute.title} {dispute.prize} {dispute.plea} {dispute.protest}") == []
  }
}

test "a story names the bowler, whoever clapped, and just what its picture is given to draw" {
  (season, member) = (each(2..=last_season), each(Member.all))
  (story, yarn) = (told(season, member, Fact.all).story, yarn_for(season, member))
  expect story.contains("Dr Nair, and bowled") and story.contains("Mr Okafor clapped")
  expect Beast.all.filter(beast => story.contains(" {beast.name}")) == [yarn.beast]
  expect Dish.all.filter(dish => story.contains("the {dish.name}")) == [yarn.dish]
  expect yarn.worn.contains(yarn.outfit.name)
}

fn titles_with(words: Str, disputes: [Dispute]) -> List<Text> {
  disputes.filter(it => it.story.contains(words)).map(it => it.title)
}

test "each of the second season's stories brings the Vicar in at its own point" {
  var season = season_of(List.filled(12, Verdict.dead))
  season.stand_again()
  later = tell(season.cases)[12..]
  expect titles_with("in full view of the Vicar", later) == ["The Mangle", "The Tuba"]
  expect titles_with("saw what followed", later) == ["The Cannon", "The Telescope"]
  expect titles_with("saw it all", later) == ["The Armour", "The Trampoline"]
}

test "the Mangle names its rollers, since the Vicar can come in just before them" {
  expect told(2, :pargeter, [:vicar, :tea]).story
    .contains("come about his surplice. The rollers thought this over, and spat it")
}

test "no two disputes could have the same title or the same prize" {
  var all = copy first_disputes
  for season in 2..=last_season { all += Member.all.map(member => told(season, member, [])) }
  expect Set.of(all.map(it => it.title)).size == all.size
  expect Set.of(all.map(it => it.prize)).size == all.size
}

test "each dispute is told with its own season, members and facts" {
  cases = lenient_seasons(last_season).cases
  expect tell(cases).map(it => (it.season, it.bowler, it.opponent, it.facts))
    == cases.map(it => (it.season, it.bowler, it.opponent, it.facts))
}
