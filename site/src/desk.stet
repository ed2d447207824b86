// The Secretary's desk: the saved season, and the decisions that are being drafted.
import storage
import ./argument { Decision }
import ./facts { Fact, Verdict }
import ./game { Game }
import ./precedent { Precedent }
import ./saves
import ./season { Season }
import ./stories { tell }

// The first release saved the season here, and it's only read. This slot is also what has Stet
// check that old seasons still load.
live first_release = storage.slot("season", Season(), on.outside_change: catch_up())
live inherited = if @first_release.is_unreadable { none } else { some(@first_release.value) }

live other_tabs = storage.watch(saves.key, on.outside_change: catch_up())

pub var game = Game(saves.open(saves.read(), @inherited))

pub live season = @game.season
pub live rulings = @season.book.rulings
pub live disputes = tell(@season.cases)

// The draft on show. There's none until a verdict has been chosen.
pub var draft: Decision? = none

// The other side's draft, as it was left. Nothing but `choose` reads it.
var set_aside: Decision? = none

// Whether the latest ruling is being read out, in place of the next dispute.
pub var is_announcing = false

pub type Hindrance = changed_elsewhere | season_opened
pub type Refusal = take_back(position: Size, why: Hindrance) | pulp

// What the Secretary has just tried to do, and couldn't.
pub var refusal: Refusal? = none

fn clear() {
  (@draft, @set_aside, @is_announcing, @refusal) = (none, none, false, none)
}

// Follows whatever another tab has saved. A draft belongs to one dispute, so it goes if the season
// has moved on.
fn catch_up() {
  text = saves.read()
  if text is not none and text == @game.save.text { return }
  if @game.follow(saves.open(text, @inherited)) { clear() }
}

// Another tab may have changed the game a moment ago, and this one not have heard yet.
pub fn is_still(seen: Season) -> Bool {
  claim if succeeds { result == (@game.season == seen) }

  catch_up()
  @game.season == seen
}

// Shows the season, and saves it if the browser allows.
pub fn keep(take next: Season) {
  written = saves.write(@game.save, next)
  @game.change(next, written)
}

pub fn choose(verdict: Verdict) {
  // Choosing never loses the draft that was on show, and going back to a side shows its own.
  claim if old @draft is some(was) { @draft == was or @set_aside == was }
  claim if old @draft?.verdict != verdict and old @set_aside?.verdict == verdict {
    @draft == old @set_aside
  }

  if @draft?.verdict == verdict { return }
  (@draft, @set_aside) = (@set_aside else Decision { verdict }, @draft)
}

pub fn mark(fact: Fact, has_mattered: Bool) {
  if edit @draft is some(draft) {
    draft.deciding.retain(other => other != fact)
    if has_mattered { draft.deciding.push(fact) }
  }
}

pub fn follow(cited: Precedent) {
  choose(cited.verdict)
  for fact in cited.deciding { mark(fact, true) }
}

// `difference` is either a fact that decided the cited ruling, or a new one that speaks against it.
pub fn distinguish(cited: Precedent, difference: Fact) {
  choose(cited.verdict.opposite())
  if difference.favours != cited.verdict {
    mark(difference, true)
  } else if edit @draft is some(draft) {
    draft.missing.push(difference)
  }
}

// Nothing is struck out until the draft is signed.
pub fn overturn(position: Size) {
  choose(@rulings[position].precedent.verdict.opposite())
  if edit @draft is some(draft) and not draft.overturns.has(position) {
    draft.overturns.push(position)
  }
}

pub fn let_stand(position: Size) {
  // It withdraws that overturning, and changes nothing else in either draft.
  claim @set_aside == old @set_aside
  claim if old @draft is some(was) {
    @draft == Decision { ..was, overturns: was.overturns.filter(it => it != position) }
  }

  if edit @draft is some(draft) { draft.overturns.retain(other => other != position) }
}

pub fn sign() {
  // Neither draft outlasts its hearing.
  claim if succeeds and old @draft is not none { @draft is none and @set_aside is none }

  decision = @draft else return
  var next = @season
  was_entered = is_still(next)
  if was_entered {
    next.decide(decision)
    keep(next)
  }

  go_to_top()
  clear()
  @is_announcing = was_entered
}

// `seen` is the season as it was when the Secretary was asked. Returns false if it has changed.
pub fn take_back(seen: Season) -> Bool {
  // The returned draft is the only one, and it's on show.
  claim if succeeds and result {
    @draft is not none and @set_aside is none and not @is_announcing
  }

  // It goes by the game in question, and a refusal is never silent.
  claim before keep(_) { is_still(seen) returned true }
  claim if succeeds { result == (@refusal is none) }

  if not is_still(seen) {
    refuse(:take_back(seen.book.rulings.size - 1, :changed_elsewhere))
    return false
  }

  var earlier = seen
  decision = earlier.take_back()
  keep(earlier)
  clear()
  @draft = decision
  true
}

pub fn refuse(take refused: Refusal) {
  go_to_top()
  @refusal = refused
}

pub fn stand_again() {
  var next = @season

  // The offer may have been taken up already, by a first press or in another tab.
  if is_still(next) and next.bar() is none {
    next.stand_again()
    keep(next)
  }

  move_on()
}

pub fn move_on() {
  clear()
  go_to_top()
}

// `seen` is the season as it was when the Secretary was asked. Returns false if it has changed.
pub fn start_again(seen: Season) -> Bool {
  // It goes by the game in question, and a refusal is never silent.
  claim before keep(_) { is_still(seen) returned true }
  claim if succeeds { result == (@refusal is none) }

  if not is_still(seen) {
    refuse(:pulp)
    return false
  }

  keep(Season())
  clear()
  true
}

pub fn go_to_top() {
  Window.focus("business")
  Window.scroll_to("top")
}
