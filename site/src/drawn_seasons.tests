// The page against the plain model, on drawn seasons. Page tests are slow, so the seeds are fixed.
import random
import test_tabs { BrowserTab, css }
import ./argument { Decision }
import ./disputes { first_disputes }
import ./facts { Verdict }
import ./model { Listing, Model, draw_season, draw_seasons }
import ./playing { open_save, saved_text, take_back }
import ./stories { yarn_for }
import ./wording { listed }

with test_tabs

// A season that's saved just before a decision or two, which are then made on the page.
data Sitting { saved: Model, to_make: List<Decision> }

// Most decisions reopen nothing, so this draws until it finds one that does, and later in the
// season as the seed grows. For an odd seed, it has to reopen a result that only relied through
// another.
fn draw_sitting(seed: Int) -> Sitting {
  var rng = random.new(seed)
  loop {
    var model = Model {}
    decisions = draw_season(40, edit rng).entries.map(entry => entry.decision)
    for position, decision in decisions {
      is_wanted = decision.overturns.any(
        target => model.reopened_with(target)
          .any(later => seed % 2 == 0 or not model.entries[later].followed.has(target))
      )
      if is_wanted and position >= seed {
        return Sitting {
          saved: model,
          to_make: decisions[position..min(position + 2, decisions.size)],
        }
      }

      model.decide(decision)
    }
  }
}

// A decision in season `number` that reopens a result from an earlier season, and then a rehearing.
fn draw_later_sitting(number: Size, seed: Int) -> Sitting {
  var rng = random.new(seed)
  loop {
    var model = Model {}
    steps = draw_seasons(80, edit rng).steps
    for position, step in steps {
      decision = step else {
        expect model.stand_again()
        continue
      }

      falling = decision.overturns.flat_map(target => model.reopened_with(target))
      if model.season == number and falling.any(it => model.entries[it].season < number) {
        to_make = steps[position..min(position + 2, steps.size)].filter_map(it => it)
        return Sitting { saved: model, to_make }
      }

      model.decide(decision)
    }
  }
}

// This is the longest of a few, since a season with no rehearings has little to get wrong.
fn draw_long_season(seed: Int) -> Model {
  var rng = random.new(seed), longest = Model {}
  for _ in 0..=seed {
    model = draw_season(40, edit rng)
    if model.entries.size > longest.entries.size { longest = model }
  }

  longest
}

fn title(model: Model, dispute: Size) -> Text {
  (member, _, _) = model.listings[dispute].aim else return first_disputes[dispute].title
  yarn_for(model.listings[dispute].season, member).title
}

fn name(model: Model, position: Size) -> Text {
  "{title(model, model.entries[position].dispute)} (No. {position + 1})"
}

fn expect_citations(tab: BrowserTab, model: Model, dispute: Listing) {
  for side in Verdict.all {
    var names = List<Text>(), forces = List<Text>()
    for force in ["Binding", "Arguable", "A stretch"] {
      for position in model.cited(dispute.facts, side) {
        if model.entries[position].force(dispute.facts) != force { continue }
        names.push(name(model, position))
        forces.push(force)
      }
    }

    expect tab.texts(css(".party.for-{side.name} .citation h4")) == names
    expect tab.texts(css(".party.for-{side.name} .force")) == forces
  }
}

fn expect_aim(tab: BrowserTab, model: Model, dispute: Listing) {
  expect tab.texts(css(".party h3")) == [dispute.bowler.title, dispute.opponent.title]
  expect tab.texts(css(".facts li")) == dispute.facts.map(fact => "{fact.label}")
  if dispute.aim is some((member, kind, target)) {
    expect tab.has_text(
      css(".aim"),
      "{member.title} brings a {kind}, aimed at {name(model, target)}.",
    )
    expect tab.has_text(css(".aim"), "has since fallen") == not model.entries[target].stands
  } else {
    expect tab.count(css(".aim")) == 0
  }
}

// Returns the names that the dialog listed.
fn overturn(tab: BrowserTab, position: Size) -> List<Text> {
  tab.click("Overturn No. {position + 1}")
  listed = tab.texts(css(".reopened p")).map(line => "{line.cut_text(" followed ").0}")
  tab.click("Overturn it")
  listed
}

// Returns the names of all the rulings that the Secretary was told would fall.
fn draft(tab: BrowserTab, model: Model, decision: Decision) -> List<Text> {
  tab.click(decision.verdict.wording)
  for fact in decision.deciding { tab.click(fact.label) }
  var warned_of = List<Text>()
  for target in decision.overturns {
    listed = overturn(tab, target)
    expect listed == model.reopened_with(target).map(position => name(model, position))
    warned_of += listed + [name(model, target)]
  }

  for position in model.standing() {
    fact = model.entries[position].decision.deciding.first_where(it => decision.missing.has(it))
      else continue
    if tab.count(css("#citation-{position}.unanswered")) == 0 { continue }
    tab.click("Point to a difference from No. {position + 1}")
    tab.click("Then: {fact.label} decided it")
  }

  warned_of
}

test "the page cites what the model does, and signing reopens just what the dialogs listed" {
  set_time_limit(120s)
  expect_sitting(draw_sitting(each(0..30)))
}

test "across seasons, the page cites what the model does, and reopens what the dialogs listed" {
  set_time_limit(120s)
  expect_sitting(draw_later_sitting(each(2..=5), each(0..2)))
}

fn expect_sitting(sitting: Sitting) {
  var model = sitting.saved
  tab = open_save(model.save())
  for decision in sitting.to_make {
    index = model.next_dispute() else panic("it was drawn for a dispute")
    dispute = copy model.listings[index]
    expect tab.texts(css("h2")) == [title(model, index)]
    expect_aim(tab, model, dispute)
    expect_citations(tab, model, dispute)

    warned_of = draft(tab, model, decision)
    shown_as_followed = model.cited(dispute.facts, decision.verdict)
      .filter(position => tab.texts(css("#citation-{position} .answer")) == ["Followed."])

    advice = tab.texts(css(".advice"))
    tab.click("Sign the ruling")
    spared = model.standing().filter(position => not warned_of.has(name(model, position)))
    expect tab.texts(css(".knot:not(.cut) .numeral"))
      == (spared + [model.entries.size]).map(position => "{position + 1}")

    model.decide(decision)
    expect model.entries.last()?.followed == shown_as_followed
    expect advice == [model.reach()]
    tab.click("Next business")
  }
}

const long_seasons = 12

fn expect_casebook(tab: BrowserTab, model: Model) {
  tab.click("Casebook")
  expect tab.texts(css(".standing")).map(line => line == "In force.")
    == model.entries.map(entry => entry.stands)
  for season in 1..=model.season {
    expect tab.count(css(".chapter:nth-of-type({season}) .entry"))
      == model.entries.count(it => it.season == season)
  }

  for position, entry in model.entries {
    lines = tab.texts(css("#entry-{position} .treatment"))
    for earlier in 0..position {
      about = lines.filter(line => line.contains(name(model, earlier)))
      expect about.any(line => line.starts_with("Follows")) == entry.followed.has(earlier)
      expect about.any(line => line.starts_with("Distinguishes"))
        == entry.distinguished.has(earlier)
      expect about.any(line => line.starts_with("Overturns {name(model, earlier)}"))
        == entry.decision.overturns.has(earlier)
    }
  }

  expect tab.count(css(".scroller .thread.strand-followed"))
    == model.entries.sum(it => it.followed.size)
  expect tab.count(css(".scroller .thread.strand-distinguished"))
    == model.entries.sum(it => it.distinguished.size)
  expect tab.count(css(".scroller .thread.strand-overturned"))
    == model.entries.sum(it => it.decision.overturns.size)
}

fn expect_trophy(tab: BrowserTab, model: Model) {
  var held = List<Text>(), struck = List<Text>()
  for entry in model.entries.sorted_by(it => it.dispute) {
    dispute = model.listings[entry.dispute]
    winner = if entry.decision.verdict == :counts { dispute.bowler } else { dispute.opponent }
    engraved = "{winner.engraved}{if entry.distinguished.is_empty() { "" } else { "*" }}"
    if entry.stands { held.push(engraved) } else { struck.push(engraved) }
  }

  tab.click("Trophy")
  expect tab.texts(css(".engraved:not(.struck)")) == held
  expect tab.texts(css(".struck")) == struck
}

fn expect_meeting(tab: BrowserTab, model: Model) {
  signed = model.entries.filter(entry => entry.season == model.season)
  figures: List<Int> = if model.next_dispute() is not none {
    []
  } else {
    [
      signed.size,
      signed.count(it => it.followed.size > 0),
      signed.count(it => it.distinguished.size > 0),
      Set.of(signed.flat_map(it => it.decision.overturns)).size,
    ]
  }

  expect tab.texts(css(".record dd")) == figures.map(figure => "{figure}")
  var next = model
  expect tab.is_visible("Stand for another season") == next.stand_again()
}

test "the meeting, the casebook, the chart and the trophy show the model's season" {
  set_time_limit(120s)
  model = draw_long_season(each(0..long_seasons))
  tab = open_save(model.save())
  expect_meeting(tab, model)
  expect_casebook(tab, model)
  expect_trophy(tab, model)
}

// Stops at the meeting of season `number`, in which something was overturned.
fn draw_to_meeting(number: Size) -> Model {
  var rng = random.new(number)
  loop {
    model = draw_seasons(10 + 8 * number, edit rng)
    has_overturned = model.entries.any(it => it.season == number and it.decision.overturns.size > 0)
    if model.season == number and model.next_dispute() is none and has_overturned { return model }
  }
}

test "the meeting, the casebook, the chart and the trophy show the model's later seasons" {
  set_time_limit(120s)
  model = draw_to_meeting(each(2..=5))
  tab = open_save(model.save())
  expect_meeting(tab, model)
  expect_casebook(tab, model)
  expect_trophy(tab, model)
}

// All that the Casebook and the Trophy room say, and how much they draw.
fn look_round(tab: BrowserTab) -> List<(Text, Int)> {
  ["Casebook", "Trophy"].map(room => {
    tab.click(room)
    (tab.screen(), tab.count(css("main svg *")))
  })
}

test "taking back a ruling that reopened results puts every room back, and signing redoes it" {
  set_time_limit(120s)
  number = each(1..=5)
  sitting = if number == 1 { draw_sitting(9) } else { draw_later_sitting(number, 2) }
  var model = sitting.saved
  tab = open_save(model.save())
  before = look_round(tab)
  tab.click("Committee room")
  _ = draft(tab, model, sitting.to_make[0])
  drafted = tab.screen()
  tab.click("Sign the ruling")
  (signed, save) = (look_round(tab), saved_text(tab))
  model.decide(sitting.to_make[0])

  take_back(tab, model.entries.size)
  expect model.take_back() is not none and tab.screen() == drafted
  expect_citations(tab, model, model.listings[model.next_dispute() else panic("it's back")])
  expect look_round(tab) == before and before != signed
  expect_casebook(tab, model)
  expect_trophy(tab, model)

  for target in ["Committee room", "Sign the ruling"] { tab.click(target) }
  expect look_round(tab) == signed and saved_text(tab) == save
}

// What the tag on a printed knot should say, in rows of eight.
fn tag(model: Model, position: Size) -> List<Text> {
  var lines = List<Text>()
  for kind, (active, passive) in [
    ("Follows", "Followed by"), ("Distinguishes", "Distinguished by"),
    ("Overturns", "Overturned by"),
  ] {
    uses = model.entries.map(it => [it.followed, it.distinguished, it.decision.overturns][kind])
    var earlier = List<Text>(), later = List<Text>()
    for other in 0..uses.size {
      if other / 8 == position / 8 { continue }
      if uses[position].has(other) { earlier.push("{other + 1}") }
      if uses[other].has(position) { later.push("{other + 1}") }
    }

    for (words, numbers) in [(active, earlier), (passive, later)] {
      match numbers {
        [] => continue
        [only] => lines.push("{words} No. {only}")
        else => lines.push("{words} Nos. {listed(numbers)}")
      }
    }
  }

  lines
}

test "on paper, each of the model's threads is drawn within a row, or tagged at both ends" {
  set_time_limit(120s)
  model = draw_long_season(each(3, 7, 11))
  tab = open_save(model.save())
  tab.click("Casebook")
  tab.set_printing(true)
  var within_rows = 0
  for position, entry in model.entries {
    place = ".printed-row:nth-of-type({position / 8 + 2}) .tags > :nth-child({position % 8 + 1})"
    expect tab.texts(css("{place} p")) == tag(model, position)
    uses = entry.followed + entry.distinguished + entry.decision.overturns
    within_rows += uses.count(other => other / 8 == position / 8)
  }

  expect tab.count(css(".printed-row .thread")) == within_rows
}

test "the long seasons include some that end after many rehearings, and some that don't end" {
  seasons = List.filled_by(long_seasons, seed => draw_long_season(seed))
  expect seasons.count(it => it.next_dispute() is none and it.entries.size >= 20) >= 4
  expect seasons.any(it => it.next_dispute() is not none)
}
