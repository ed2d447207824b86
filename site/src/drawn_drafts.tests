// The page against a plain model of the desk, with a Secretary who dithers between the two sides.
import json
import random { Rng }
import test_tabs { BrowserTab, css }
import ./argument { Decision }
import ./disputes { first_disputes }
import ./facts { Fact, Verdict }
import ./model { Model, draw_season }
import ./playing {
  marked_facts, open_save, overturn, pulp, saved_text, sign_and_move_on, take_back,
}

with test_tabs

data Desk { model: Model, drafts: Map<Verdict, Decision> = Map(), shown: Verdict? = none }

type Move =
  | choose(Verdict)
  | toggle(Fact)
  | follow(Size)
  | point_out_missing(Size, Fact)
  | point_out_new(Size, Fact)
  | overturn(Size)
  | let_stand(Size)
  | sign
  | take_back
  | pulp
  | rule_in_another_tab

fn Desk.facts(self) -> List<Fact> {
  first_disputes[@model.next_dispute() else panic("the season is over")].facts
}

fn Desk.draft(self) -> Decision? { @drafts.get(try @shown) }

fn Desk.turn_to(edit self, verdict: Verdict) -> edit Decision {
  @shown = verdict
  @drafts.get_or_insert(verdict, Decision { verdict })
}

fn Desk.cards(self) -> List<Size> { Verdict.all.flat_map(side => @model.cited(@facts(), side)) }

// The first word of what a card says, or nothing before a verdict has been chosen.
fn Desk.answer(self, position: Size) -> Text {
  draft = @draft() else return ""
  cited = @model.entries[position]
  if cited.decision.verdict == draft.verdict {
    is_followed = cited.gone(draft.deciding).is_empty() or cited.force(@facts()) == "Binding"
    return if is_followed { "Followed." } else { "Not" }
  }

  if draft.overturns.has(position) { return "Overturned" }
  if draft.overturns.any(target => cited.rests_on.has(target)) { return "Reopened" }
  differs = not cited.new_opposing(draft.deciding).is_empty()
    or cited.gone(@facts()).any(fact => draft.missing.has(fact))
  if differs { "Distinguished:" } else { "Your" }
}

fn Desk.can_sign(self) -> Bool {
  draft = @draft() else return false
  not draft.deciding.is_empty() and @cards().all(position => @answer(position) != "Your")
}

fn Desk.card_moves(self, position: Size) -> List<Move> {
  (cited, answer) = (@model.entries[position], @answer(position))
  is_open = answer == "" or answer == "Your"
  var moves = List<Move>()
  if (is_open or answer == "Not") and cited.gone(@facts()).is_empty() {
    moves.push(:follow(position))
  }

  if is_open {
    for fact in cited.gone(@facts()) { moves.push(:point_out_missing(position, fact)) }
    for fact in cited.new_opposing(@facts()) { moves.push(:point_out_new(position, fact)) }
  }

  if is_open or answer == "Distinguished:" { moves.push(:overturn(position)) }
  if answer == "Overturned" { moves.push(:let_stand(position)) }
  moves
}

// The moves that end a hearing are rare, so that both drafts have time to grow.
fn Desk.draw_move(self, edit rng: Rng) -> Move {
  if rng.chance(0.01) { return :rule_in_another_tab }
  if rng.chance(0.01) and not @model.entries.is_empty() { return :pulp }
  if rng.chance(0.04) and not @model.entries.is_empty() { return :take_back }
  if rng.chance(0.08) and @can_sign() { return :sign }
  on_cards = @cards().flat_map(position => @card_moves(position))
  if rng.chance(0.5) and rng.choice(on_cards) is some(move) { return move }
  to_mark = @facts().filter(fact => @shown == fact.favours)
  if rng.chance(0.5) and rng.choice(to_mark) is some(fact) { return :toggle(fact) }
  :choose(Verdict.all[rng.below(2)])
}

fn add_marks(edit draft: Decision, facts: [Fact]) {
  for fact in facts {
    if not draft.deciding.has(fact) { draft.deciding.push(fact) }
  }
}

fn Desk.against(self, position: Size) -> Verdict {
  if @model.entries[position].decision.verdict == :counts { :dead } else { :counts }
}

fn Desk.decisions(self) -> List<Decision> { @model.entries.map(entry => entry.decision) }

// The order of the marks means nothing.
fn with_marks_sorted(decisions: [Decision]) -> List<Decision> {
  decisions.map(it => Decision { ..it, deciding: it.deciding.sorted_by(fact => Int(fact)) })
}

// Makes the move both on the page and in the model.
fn Desk.make(edit self, move: Move, tab: BrowserTab, edit rng: Rng) {
  match move {
    :choose(verdict) => {
      tab.click(verdict.wording)
      _ = @turn_to(verdict)
    }
    :toggle(fact) => {
      tab.click(fact.label)
      edit marks = @turn_to(fact.favours).deciding
      if marks.find(fact) is some(at) { _ = marks.remove(at) } else { marks.push(fact) }
    }
    :follow(position) => {
      tab.click("Follow No. {position + 1}")
      cited = copy @model.entries[position].decision
      add_marks(edit @turn_to(cited.verdict), cited.deciding)
    }
    :point_out_missing(position, fact) => {
      tab.click("Point to a difference from No. {position + 1}")
      tab.click("Then: {fact.label} decided it")
      @turn_to(@against(position)).missing.push(fact)
    }
    :point_out_new(position, fact) => {
      tab.click("Point to a difference from No. {position + 1}")
      tab.click("Now: {fact.label}")
      add_marks(edit @turn_to(fact.favours), [fact])
    }
    :overturn(position) => {
      overturn(tab, position + 1)
      @turn_to(@against(position)).overturns.push(position)
    }
    :let_stand(position) => {
      tab.click("Let No. {position + 1} stand")
      @turn_to(@against(position)).overturns.retain(other => other != position)
    }
    :sign => {
      sign_and_move_on(tab)
      @model.decide(@draft() else panic("there's a draft to sign"))
      saved = json.decode<List<Decision>>(saved_text(tab) else panic("it's saved"))
      expect with_marks_sorted(saved) == with_marks_sorted(@decisions())
      self = Desk { model: @model }
    }
    :take_back => {
      take_back(tab, @model.entries.size)
      returned = @model.take_back() else panic("there's a ruling to take back")
      self = Desk { model: @model }
      edit draft = @turn_to(returned.verdict)
      draft = returned
    }
    :pulp => {
      pulp(tab)
      self = Desk { model: Model {} }
    }
    :rule_in_another_tab => {
      @model.decide(@model.draw_decision(@facts(), edit rng))
      tab.store(:unsent, "season", json.encode(@decisions()))
      self = Desk { model: @model }
    }
  }
}

fn Desk.expect_shown(self, tab: BrowserTab) {
  marked = @facts().filter(fact => @draft()?.deciding.has(fact) else false)
  expect tab.texts(css(".chosen .verdict")).first() == @shown?.wording
  expect marked_facts(tab) == marked.map(fact => "{fact.label}")
  for position in @cards() {
    expect tab.texts(css("#citation-{position} .answer")).join("").cut(' ').0 == @answer(position)
  }

  expect (tab.count(css(".sign:enabled")) == 1) == @can_sign()
  if @draft() is some(draft) and @can_sign() {
    var signed = @model
    signed.decide(draft)
    expect tab.texts(css(".advice")) == [signed.reach()]
  }
}

test "each side keeps its own draft for one hearing, and only the one on show counts" {
  set_time_limit(120s)
  seed = each(0..16)
  var rng = random.new(seed)
  var desk = Desk { model: draw_season(2 + seed % 10, edit rng) }
  tab = open_save(desk.model.save())
  for _ in 0..40 {
    desk.make(desk.draw_move(edit rng), tab, edit rng)
    if desk.model.next_dispute() is none { break }
    desk.expect_shown(tab)
  }
}
