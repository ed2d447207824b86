// The Secretary's desk: the game on show, and the four changes that can be made to it.
import storage
import ./drafts
import ./game { Game }
import ./refusals { refuse }
import ./saves
import ./scrolling { go_to_top }
import ./season { Season }
import ./stories { tell }

// The first release saved the season here, and it's only read. This slot is also what has Stet
// check that old seasons still load.
live first_release = storage.slot("season", Season(), on.outside_change: catch_up())
live inherited = if @first_release.is_unreadable { none } else { some(@first_release.value) }

live other_tabs = storage.watch(saves.key, on.outside_change: catch_up())

pub var game = Game(saves.open(saves.read(), @inherited))

pub live season = @game.season
pub live rulings = @season.book.rulings
pub live disputes = tell(@season.cases)

// Whether the latest ruling is being read out, in place of the next dispute.
pub var is_announcing = false

fn clear() {
  drafts.reset(none)
  refusals.forget()
  @is_announcing = false
}

// Follows whatever another tab has saved. A draft belongs to one dispute, so it goes if the season
// has moved on.
fn catch_up() {
  text = saves.read()
  if text is not none and text == @game.save.text { return }
  if @game.follow(saves.open(text, @inherited)) { clear() }
}

// Another tab may have changed the game a moment ago, and this one not have heard yet.
pub fn is_still(seen: Season) -> Bool {
  claim if succeeds { result == (@game.season == seen) }

  catch_up()
  @game.season == seen
}

// Shows the season, and saves it if the browser allows.
pub fn keep(take next: Season) {
  written = saves.write(@game.save, next)
  @game.change(next, written)
}

pub fn sign() {
  // Neither draft outlasts its hearing.
  claim if succeeds and old drafts.on_show is not none {
    drafts.on_show is none and drafts.other_side is none
  }

  decision = drafts.on_show else return
  var next = @season
  was_entered = is_still(next)
  if was_entered {
    next.decide(decision)
    keep(next)
  }

  go_to_top()
  clear()
  @is_announcing = was_entered
}

// `seen` is the season as it was when the Secretary was asked. Returns false if it has changed.
pub fn take_back(seen: Season) -> Bool {
  // The returned draft is the only one, and it's on show.
  claim if succeeds and result {
    drafts.on_show is not none and drafts.other_side is none and not @is_announcing
  }

  // It goes by the game in question, and a refusal is never silent.
  claim before keep(_) { is_still(seen) returned true }
  claim if succeeds { result == (refusals.latest is none) }

  if not is_still(seen) {
    refuse(:take_back(seen.book.rulings.size - 1), :changed_elsewhere)
    return false
  }

  var earlier = seen
  decision = earlier.take_back()
  keep(earlier)
  clear()
  drafts.reset(decision)
  true
}

pub fn stand_again() {
  var next = @season

  // The offer may have been taken up already, by a first press or in another tab.
  if is_still(next) and next.bar() is none {
    next.stand_again()
    keep(next)
  }

  move_on()
}

pub fn move_on() {
  clear()
  go_to_top()
}

// `seen` is the season as it was when the Secretary was asked. Returns false if it has changed.
pub fn start_again(seen: Season) -> Bool {
  // It goes by the game in question, and a refusal is never silent.
  claim before keep(_) { is_still(seen) returned true }
  claim if succeeds { result == (refusals.latest is none) }

  if not is_still(seen) {
    refuse(:pulp, :changed_elsewhere)
    return false
  }

  keep(Season())
  clear()
  true
}
