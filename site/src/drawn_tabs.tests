// Two tabs against a plain model of saving, from README.md's words, while the storage fills and
// empties at random.
import random { Rng }
import test_tabs { BrowserTab, css, open_tab }
import ./argument { Decision }
import ./model { Model }
import ./notices { dropped, not_pulped, not_taken_back, notices, unsaved }
import ./playing { marked_facts, open_save, saved_text }

with test_tabs

// `known` is the saved game as this tab last heard of it. `asked` has a question that's still open,
// and the game that it was about.
data Seat {
  tab: BrowserTab,
  game: Model,
  known: Model,
  has_dropped: Bool = false,
  asked: (Question, Model)? = none,
}

data Club { saved: Model, seats: List<Seat>, is_full: Bool = false, is_damaged: Bool = false }

type Question = take_back | pulp

type Move =
  | sign
  | stand_again
  | ask(Question)
  | accept
  | reload
  | fill_or_empty
  | save_unheard
  | damage

// Every bowl counts, so there's never a citation to answer.
fn draw_ruling(game: Model, edit rng: Rng) -> Decision {
  facts = game.listings[game.next_dispute() else panic("the season is over")].facts
  Decision { verdict: :counts, deciding: rng.sample(facts.filter(it => it.favours == :counts), 1) }
}

fn draw_game(length: Int, edit rng: Rng) -> Model {
  var game = Model {}
  for _ in 0..length { game.decide(draw_ruling(game, edit rng)) }
  game
}

fn Seat.draw_move(self, edit rng: Rng) -> Move {
  if rng.chance(0.2) { return :fill_or_empty }
  if rng.chance(0.05) { return :reload }
  if rng.chance(0.08) { return :save_unheard }
  if rng.chance(0.04) { return :damage }
  if @asked is not none { return :accept }
  if rng.chance(0.1) and not @game.entries.is_empty() { return :ask(:pulp) }
  if rng.chance(0.35) and @game.entries.last()?.season == @game.season { return :ask(:take_back) }
  if @game.next_dispute() is none { :stand_again } else { :sign }
}

fn Seat.hear(edit self, saved: Model) {
  if saved == @known { return }
  if @game != @known and @game != saved { @has_dropped = true }
  (@game, @known) = (saved, saved)
}

// The tab at `at` goes from the game `seen` to `next`, unless another has saved first.
fn Club.change(edit self, at: Size, seen: Model, next: Model) {
  @seats[at].hear(@saved)
  if @seats[at].game != seen { return }
  (@seats[at].game, @seats[at].has_dropped) = (next, false)
  if @is_full { return }
  @is_damaged = false
  if next == @saved { return }
  @saved = next
  for edit seat in @seats { seat.hear(next) }
}

// A yes acts on the game that the question was about, or else does nothing and says why.
fn Club.accept(edit self, at: Size) {
  (question, seen) = @seats[at].asked.take() else panic("there's a question to answer")
  tab = copy @seats[at].tab
  @seats[at].hear(@saved)
  is_stale = @seats[at].game != seen
  if question == :pulp {
    tab.click("Pulp it")
    @change(at, seen, Model {})
    expect notices(tab).has(not_pulped) == is_stale
    return
  }

  var next = copy seen
  tab.click("Take it back")
  _ = next.take_back()
  @change(at, seen, next)
  expect notices(tab).has(not_taken_back(seen.entries.size)) == is_stale
  expect tab.is_visible("Sign the ruling") == not is_stale
}

// Makes the move both on the page and in the model.
fn Club.make(edit self, at: Size, move: Move, edit rng: Rng) {
  (tab, seen) = (copy @seats[at].tab, copy @seats[at].game)
  var next = copy seen
  match move {
    :sign => {
      decision = draw_ruling(seen, edit rng)
      tab.click("The bowl counts")
      for marked in marked_facts(tab) { tab.click(marked) }
      tab.click(decision.deciding[0].label)
      tab.click("Sign the ruling")
      if tab.is_visible("Next business") { tab.click("Next business") }
      next.decide(decision)
      @change(at, seen, next)
    }
    :ask(question) => {
      tab.click(if question == :pulp { css(".pulp") } else { css(".take-back") })
      @seats[at].asked = (question, seen)
    }
    :accept => @accept(at)
    :stand_again => {
      tab.click("Stand for another season")
      expect next.stand_again()
      @change(at, seen, next)
    }
    :reload => {
      tab.reload()
      @seats[at] = Seat { tab, game: @saved, known: @saved }
    }
    :fill_or_empty => {
      @is_full = not @is_full
      for seat in @seats { seat.tab.set_storage_full(@is_full) }
    }
    :save_unheard => {
      (@saved, @is_damaged) = (draw_game(rng.below(13), edit rng), false)
      tab.store(:unsent, "season", @saved.save(), is_heard: false)
      @seats[1 - at].hear(@saved)
    }
    :damage => {
      if @is_damaged { return }
      (@saved, @is_damaged) = (Model {}, true)
      tab.store(:unsent, "season", "jam")
      for edit seat in @seats { seat.hear(Model {}) }
    }
  }
}

fn Seat.expect_shown(self) {
  if @asked is not none { return }
  shown = notices(@tab)
  expect shown.has(unsaved) == (@game != @known) and shown.has(dropped) == @has_dropped

  @tab.click("Casebook")
  reasons = @tab.texts(css(".entry .held")).map(it => "{it.cut(',').0}")
  expect reasons
    == @game.entries.map(it => "The bowl counts because {it.decision.deciding[0].clause}")
  if not reasons.is_empty() { expect @tab.count(css(".chapter")) == @game.season }
  @tab.click("Committee room")
}

test "nothing is unsaved or dropped without a word, and a yes acts only on the game in question" {
  set_time_limit(120s)
  seed = each(0..12)
  var rng = random.new(seed)
  saved = draw_game([0, 2, 11, 12][seed % 4], edit rng)
  tabs = [open_save(saved.save()), open_tab("/")]

  // The first release's game is never seen, since there's always a newer save.
  tabs[0].store(:local, "season", draw_game(3, edit rng).save())
  var club = Club { saved, seats: tabs.map(tab => Seat { tab, game: saved, known: saved }) }
  for _ in 0..40 {
    at = rng.below(2)
    club.make(at, club.seats[at].draw_move(edit rng), edit rng)
    text = if club.is_damaged { "jam" } else { club.saved.save() }
    expect saved_text(tabs[0]) == text
    for seat in club.seats { seat.expect_shown() }
  }
}
