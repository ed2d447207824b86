// The Secretary's desk: the game on show, and the four changes that can be made to it.
import storage
import ./annals { Annals }
import ./argument { Decision }
import ./drafts
import ./game { Game }
import ./refusals { refuse }
import ./saves
import ./scrolling { go_to_top }
import ./season { Season }
import ./stories { tell }

// The first release saved the season here, and it's only read. This slot is also what has Stet
// check that old seasons still load.
live first_release = storage.slot("season", Season(), on.outside_change: follow_other_tabs())
live inherited = if @first_release.is_unreadable { none } else { some(@first_release.value) }

live other_tabs = storage.watch(saves.key, on.outside_change: follow_other_tabs())

pub var game = Game(saves.open(saves.read(), @inherited))

pub live season = @game.season
pub live rulings = @season.book.rulings
pub live disputes = tell(@season.cases)
pub live annals = Annals { disputes: @disputes, rulings: @rulings }

// Whether the latest ruling is being read out, in place of the next dispute.
pub var is_announcing = false

// The drafts, a refusal and an announcement all belong to one moment of the game.
fn clear() {
  drafts.reset(none)
  refusals.forget()
  @is_announcing = false
}

pub fn move_on() {
  go_to_top()
  clear()
}

fn follow_other_tabs() {
  text = saves.read()
  if text is not none and text == @game.save.text { return }
  if @game.follow(saves.open(text, @inherited)) { clear() }
}

// This and `show_and_save` are public only for the claims in app.stet.
pub fn is_on_show(seen: Season) -> Bool {
  claim if succeeds { result == (@game.season == seen) }

  @game.season == seen
}

// Play goes on if the browser refuses the save.
pub fn show_and_save(take next: Season) {
  written = saves.write(@game.save, next)
  @game.change(next, written)
}

// Every change is made here, to the season that the Secretary has `seen`. It returns false, and
// makes none, if another tab has changed the game since. This one may not have heard of that yet.
fn change<E>(take seen: Season, step: fn(edit Season) fails E) -> Bool {
  follow_other_tabs()
  if not is_on_show(seen) { return false }
  var next = seen
  step(edit next)
  show_and_save(next)
  clear()
  true
}

pub fn sign() {
  // Neither draft outlasts its hearing.
  claim if succeeds and old drafts.on_show is not none {
    drafts.on_show is none and drafts.other_side is none
  }

  decision = drafts.on_show else return
  is_done = change(@season, it => it.decide(decision))
  move_on()
  @is_announcing = is_done
}

pub fn stand_again() {
  // A first press may have taken up the offer already.
  if @season.bar() is none { _ = change(@season, it => it.stand_again()) }
  move_on()
}

// `seen` is the season as it was when the Secretary was asked. Returns false if it has changed.
pub fn take_back(seen: Season) -> Bool {
  // The returned draft is the only one, and it's on show.
  claim if succeeds and result {
    drafts.on_show is not none and drafts.other_side is none and not @is_announcing
  }

  // It goes by the game in question, and a refusal is never silent.
  claim before show_and_save(_) { is_on_show(seen) returned true }
  claim if succeeds { result == (refusals.latest is none) }

  var returned: Decision? = none
  if not change(seen, it => returned = it.take_back()) {
    refuse(:take_back(seen.book.rulings.size - 1), :changed_elsewhere)
    return false
  }

  drafts.reset(returned)
  true
}

// `seen` is the season as it was when the Secretary was asked. Returns false if it has changed.
pub fn pulp(seen: Season) -> Bool {
  // It goes by the game in question, and a refusal is never silent.
  claim before show_and_save(_) { is_on_show(seen) returned true }
  claim if succeeds { result == (refusals.latest is none) }

  if not change(seen, it => it = Season()) {
    refuse(:pulp, :changed_elsewhere)
    return false
  }

  true
}
