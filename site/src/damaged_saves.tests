// Opening a save that can't be read.
import json
import random { Rng }
import test_tabs { TabStorageArea, css, open_tab, role }
import ./model { draw_season }
import ./notices { notices, unreadable, unsaved }
import ./playing { expect_book, open_save, open_season, pulp, rule, saved_text, steam }
import ./secretaries { eventful, lenient_rulings, season_of }

with test_tabs

test "a damaged save gives a fresh season that can be played" {
  tab = open_save(each("jam", `[{"verdict":"dead","deciding":["tea"],"overturns":[7]}]`))
  rule(tab, "The bowl counts", ["The Vicar saw it"])
  expect tab.texts(css("h2")) == ["The Spaniel"]
}

test "a player whose save was cut short is told that it couldn't be read" {
  tab = open_season(season_of(eventful))
  expect not tab.is_visible(role(:alert))
  tab.store(:unsent, "season", json.encode(season_of(eventful)).first_bytes(200))
  tab.reload()
  expect notices(tab) == [unreadable]
}

test "the first release's game doesn't come back when a later save is damaged" {
  tab = open_save(json.encode(lenient_rulings(3)), area: :local)
  expect tab.texts(css("h2")) == ["The Mole"] and notices(tab) == []
  pulp(tab)
  rule(tab, "The bowl counts", [steam])
  tab.store(:unsent, "season", "jam")
  tab.reload()
  expect_book(tab, 0, "The Tea Tent")
  expect notices(tab) == [unreadable]

  rule(tab, "The bowl counts", [steam])
  tab.reload()
  expect_book(tab, 1, "The Spaniel")
  expect notices(tab) == [] and tab.stored(:unsent, "season.unread") == "jam"
}

test "a damaged save isn't written over until there's room for its text, beside any others" {
  tab = open_tab("/")
  for damaged in ["jam", "scones", "jam"] {
    tab.store(:unsent, "season", damaged)
    tab.set_storage_full(true)
    rule(tab, "The bowl counts", [steam])
    expect notices(tab) == [unsaved, unreadable] and saved_text(tab) == damaged
    tab.set_storage_full(false)
    rule(tab, "The bowl counts", ["The Vicar saw it"])
    expect notices(tab) == [] and saved_text(tab) == json.encode(lenient_rulings(2))
  }

  expect tab.stored_keys(:unsent)
      .filter(key => key.starts_with("season."))
      .map(key => tab.stored(:unsent, key))
    == ["jam", "scones"]
}

type Damage = cut_short | byte_lost | decision_lost | decision_repeated | fact_renamed

// Returns the damaged text, and the number of decisions that were meant to be in it.
fn damaged_save(damage: Damage, edit rng: Rng) -> (Text, Int) {
  var decisions = draw_season(12, edit rng).entries.map(entry => entry.decision)
  position = rng.below(decisions.size)
  if damage == :decision_lost { _ = decisions.remove(position) }
  if damage == :decision_repeated { decisions.insert(position, copy decisions[position]) }

  text = json.encode(decisions)
  at = 1 + rng.below(text.size - 1)
  damaged: Text = match damage {
    :cut_short => text[..at]
    :byte_lost => text[..at] + text[at + 1..]
    :fact_renamed => text.replace("vicar", "bishop")
    else => text
  }

  (damaged, decisions.size)
}

test "whatever befalls a save, it loads whole, or the player is told and its text is kept" {
  set_time_limit(120s)
  var rng = random.new(each(0..4))
  (save, rulings) = damaged_save(each(Damage.all), edit rng)
  tab = open_tab("/")

  // The first release saved in :local, which is never written over.
  area = each(TabStorageArea.unsent, :local)
  tab.store(area, "season", save)

  // Without the reload, it's another tab that has written it.
  if each(true, false) { tab.reload() }
  tab.click("Casebook")
  is_whole = tab.count(css(".entry")) == rulings
  expect tab.has_text(css("main"), "Your saved season couldn’t be read") == not is_whole
  if is_whole { return }

  tab.click("Committee room")
  rule(tab, "The bowl counts", ["The Vicar saw it"])
  expect not tab.is_visible(role(:alert))
  expect tab.stored(area, if area == :local { "season" } else { "season.unread" }) == save
}
