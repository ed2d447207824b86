// The game that one tab shows, and how it stands to the saved one.
import ./saves { Save }
import ./season { Season }

// `has_dropped` is whether unsaved changes have given way to another tab's, since this tab's own
// latest change.
pub type Game {
  pub readonly season: Season,
  pub readonly save: Save,
  pub readonly has_dropped: Bool,
}

pub fn Game.new(take save: Save) -> Game { Game { season: save.season, save, has_dropped: false } }

pub fn Game.is_saved(self) -> Bool { @season == @save.season }

// Takes in what the browser now holds. Returns true if that has changed the season on show.
pub fn Game.follow(edit self, take save: Save) -> Bool {
  spec was = old self

  // A game that another tab has saved wins. Until there is one, unsaved changes stay on show.
  claim @save == old save
  claim @season == if @save.season == was.save.season { was.season } else { @save.season }
  claim result == (@season != was.season)

  // Unsaved changes never go without a word, and no later save takes that word away.
  claim @has_dropped == (was.has_dropped or (was.season != was.save.season and result))

  is_overtaken = save.season != @save.season and save.season != @season
  if is_overtaken {
    if not @is_saved() { @has_dropped = true }
    @season = save.season
  }

  @save = save
  is_overtaken
}

// A change that's made in this tab. `written` is none if it couldn't be saved.
pub fn Game.change(edit self, take season: Season, take written: Save?) {
  claim @season == old season and not @has_dropped
  claim @save == (old written else old @save)

  (@season, @has_dropped) = (season, false)
  if written is some(save) { @save = save }
}
