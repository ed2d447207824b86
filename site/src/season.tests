import json
import random
import ./argument { citations }
import ./disputes { first_disputes }
import ./facts { Verdict }
import ./model { Listing, Model, draw_season, draw_seasons }
import ./secretaries { insist, lenient_seasons, season_of }

test "every dispute has two members, and something to be said for each" {
  dispute = first_disputes[each(0..first_disputes.size)]
  expect dispute.bowler != dispute.opponent
  expect Verdict.all.all(verdict => not dispute.facts_for(verdict).is_empty())
}

test "however narrowly the Tea Tent is decided, it binds one of the next two disputes" {
  expect season_of([:dead]).book.rulings[0].precedent.binds(first_disputes[1].facts)
  expect season_of([:counts]).book.rulings[0].precedent.binds(first_disputes[2].facts)
}

test "reopened disputes are heard again, oldest first, before anything new" {
  var season = season_of([:dead, :dead, :dead])
  expect season.next_dispute() == 3
  season = season_of([:dead, :counts])
  expect season.next_dispute() == 0
  insist(edit season, :counts)
  expect season.result_of(0) == 2
  expect season.next_dispute() == 2
}

test "nothing can be decided once the season is over" {
  var season = season_of(List.filled(12, Verdict.counts))
  expect season.next_dispute() is none
  expect season.decide(Decision { verdict: :counts, deciding: [:vicar] }) fails SeasonOver {}
}

// The verdict that the next dispute is bound to, or either if it's open.
fn verdict_by_the_book(season: Season, dispute: Size) -> Verdict {
  facts = first_disputes[dispute].facts
  binding = season.book.rulings.first_where(it => it.is_in_force and it.precedent.binds(facts))
  binding?.precedent.verdict else :counts
}

test "whatever has gone before, the season can be finished with no more overturning" (
  verdicts: [Verdict; 20],
) {
  var season = season_of(verdicts)
  for _ in first_disputes {
    insist(edit season, verdict_by_the_book(season, season.next_dispute() else break))
  }

  expect season.next_dispute() is none
}

test "a season reads back as it was saved" (verdicts: [Verdict; 20]) {
  season = season_of(verdicts)
  expect json.try_decode<Season>(json.encode(season)) == season
}

test "a saved season that defies a binding ruling isn't loaded" {
  tea_tent = Decision { verdict: :dead, deciding: [:tea] }
  spaniel = Decision { verdict: :counts, deciding: [:vicar] }
  expect Season.from_stand_in([tea_tent, spaniel]) is none
  expect Season.from_stand_in([tea_tent, Decision { ..spaniel, overturns: [0] }]) is not none
}

test "a saved decision that overturns a ruling twice, or marks a fact twice, isn't loaded" {
  tea_tent = Decision { verdict: :dead, deciding: [:tea] }
  spaniel = Decision { verdict: :counts, deciding: [:vicar], overturns: [0] }
  repeated = each(
    Decision { ..spaniel, overturns: [0, 0] },
    Decision { ..spaniel, deciding: [:vicar, :vicar] },
  )
  expect Season.from_stand_in([tea_tent, repeated]) is none
}

// This is how the first release saves a season. A round trip wouldn't notice a change to the rules
// that made it load as a different one.
const first_release_save =
  `[{"verdict":"counts","deciding":["vicar","own_steam"],"missing":[],"overturns":[]},`
    + `{"verdict":"dead","deciding":["tea"],"missing":["own_steam"],"overturns":[]},`
    + `{"verdict":"counts","deciding":["own_steam"],"missing":[],"overturns":[]},`
    + `{"verdict":"counts","deciding":["own_steam"],"missing":[],"overturns":[]},`
    + `{"verdict":"dead","deciding":["tea"],"missing":[],"overturns":[2]}]`

test "a season that the first release saved loads as the season that it was" {
  season = json.decode<Season>(first_release_save)
  rulings = season.book.rulings
  expect rulings.map(ruling => ruling.followed) == [[], [], [0], [2], [1]]
  expect rulings.map(ruling => ruling.distinguished) == [[], [0], [], [], []]
  expect rulings.map(ruling => ruling.is_in_force) == [true, true, false, false, true]
  expect season.next_dispute() == 2
  expect json.encode(season) == first_release_save
}

fn as_listing(case: Case) -> Listing {
  aim = case.challenge.map(it => (it.member, "{it.kind().label}", it.target))
  Listing {
    season: case.season,
    bowler: case.bowler,
    opponent: case.opponent,
    facts: case.facts,
    aim,
  }
}

fn expect_to_go_as(drawn: Model) {
  var season = Season(), model = Model {}
  for position, entry in drawn.entries {
    if entry.season > model.season {
      season.stand_again()
      expect model.stand_again()
    }

    for side in Verdict.all {
      expect citations(season.book.rulings, entry.facts, side) == model.cited(entry.facts, side)
    }

    for target in model.standing() {
      expect season.book.relying_on(target) == model.reopened_with(target)
    }

    season.decide(entry.decision)
    model.decide(entry.decision)
    ruling = season.book.rulings[position]
    expect (ruling.followed, ruling.distinguished) == (entry.followed, entry.distinguished)
    expect season.book.rulings.map(it => it.is_in_force) == model.entries.map(it => it.stands)
    expect season.next_dispute() == model.next_dispute()
    expect season.cases.map(as_listing) == model.listings
  }

  expect json.encode(season) == json.encode(model.steps)
  expect json.try_decode<Season>(json.encode(season)) == season
  expect (season.bar() is none) == model.stand_again()
}

test "a drawn season goes as it does in a plain model, and reads back the same" (seed: u32) {
  var rng = random.new(seed)
  expect_to_go_as(draw_season(60, edit rng))
}

test "a drawn run of seasons goes as it does in a plain model, with the same disputes" (seed: u32) {
  set_time_limit(120s)
  var rng = random.new(seed)
  expect_to_go_as(draw_seasons(80, edit rng))
}

// Each season that a drawn run passes through, with the step that was taken from it.
fn history_of(drawn: Model) -> List<(Season, Step)> {
  var season = Season(), history = List<(Season, Step)>()
  for step in drawn.steps {
    history.push((season, step))
    season.repeat(step)
  }

  history
}

test "taking back retraces a drawn run as far as its season's opening, and no further" (seed: u32) {
  set_time_limit(120s)
  var rng = random.new(seed)
  var drawn = draw_seasons(1 + rng.below(50), edit rng)
  var season = Season.from_stand_in(drawn.steps) else panic("it was played by the rules")
  for (before, step) in history_of(drawn).reversed() {
    signed = step else break
    expect season.can_take_back() and season.take_back() == signed
    expect season == before
    expect drawn.take_back() == signed
    expect season.book.rulings.map(it => it.is_in_force) == drawn.entries.map(it => it.stands)
  }

  opened = copy season
  expect drawn.take_back() is none and not season.can_take_back()
  expect season.take_back() fails NothingToTakeBack {}
  expect season == opened
}

test "a season's last ruling can be taken back at its meeting, but not after standing again" {
  var season = lenient_seasons(each(1..5))
  last = season.take_back()
  expect season.bar() == :unfinished
  season.decide(last)
  season.stand_again()
  expect season.take_back() fails NothingToTakeBack {}
}

test "the drawn runs reach the fifth season, and reopen results from earlier ones" {
  var rng = random.new(1)
  runs = List.filled_by(20, _ => draw_seasons(80, edit rng))
  expect runs.count(run => run.season == 5) >= 10
  expect runs.count(run => run.entries.any(it => it.season > run.listings[it.dispute].season)) >= 10
}

test "lenient play goes on for five seasons, and no more" {
  var season = lenient_seasons(5)
  expect [1, 2, 3, 4, 5].map(number => season.cases.count(it => it.season == number))
    == [12, 6, 6, 4, 3]
  expect season.span(5) == (28, 31)
  expect season.stand_again() fails :served_in_full
}

test "the Secretary can't stand again in the middle of a season" {
  var season = lenient_seasons(1)
  season.stand_again()
  expect season.stand_again() fails :unfinished
  expect season.number() == 2 and season.span(2) == (12, 12)
}

test "standing again is saved before anything more is signed, and is only loaded where it's allowed" {
  var season = lenient_seasons(1)
  finished = json.encode(season)
  season.stand_again()
  expect json.encode(season) == finished.replace("}]", "},null]")
  expect json.try_decode<Season>(json.encode(season)) == season
  expect json.try_decode<Season>(finished.replace("}]", "},null,null]")) is none
  expect json.try_decode<Season>("[null]") is none
}
