// The saved game's text, in the browser's storage. This can't be a `storage.slot`, since one whose
// save has failed holds on to its value, and stops following other tabs.
import json
import ./season { Season }

pub const key = "season"

// What the browser holds, and the season that a reload would open.
pub data Save { text: Text?, season: Season, is_unreadable: Bool = false }

// Only this area outlasts a browser that's killed.
pub fn read() -> Text? { Storage.get(:unsent, key) }

// `inherited` is what the first release left, or none if that can't be read.
pub fn open(take text: Text?, inherited: Season?) -> Save {
  // The first release's game is opened only when there's no newer save at all.
  claim if old text is some(newer) {
    result.season == (json.try_decode<Season>(newer) else Season())
      and result.is_unreadable == (json.try_decode<Season>(newer) is none)
  } else {
    result.season == (inherited else Season()) and result.is_unreadable == (inherited is none)
  }

  found = if text is some(newer) { json.try_decode<Season>(newer) } else { inherited }
  Save { text, season: found else Season(), is_unreadable: found is none }
}

// Pulping leaves the first release's save where it is. So nothing in that may show through a newer
// one, whatever has become of its text.
pub proof fn hides_what_was_pulped(text: Text, pulped: Season) {
  claim open(text, pulped) == open(text, Season())
}

// Returns the new save, or none if the browser has refused it or no longer holds `was`.
pub fn write(was: Save, season: Season) -> Save? {
  // Nothing counts as saved until the browser has taken all of it.
  claim if result is some(save) {
    save.season == season
      and any Storage.set_if_unchanged(_, _, _, value) returned is_stored {
        is_stored and save.text == value and value == json.encode(season)
      }
  }

  // A text that can't be read is never written over until there's a copy.
  claim before Storage.set_if_unchanged(_, _, _, _) {
    if was.is_unreadable and was.text is some(damaged) { set_aside(damaged) returned true }
  }

  if was.is_unreadable and was.text is some(damaged) and not set_aside(damaged) { return none }
  text = json.encode(season)
  if not Storage.set_if_unchanged(:unsent, key, was.text, text) { return none }

  // A later release may have saved more than this one reads. That's kept if there's room.
  if not was.is_unreadable and was.text is some(replaced) and replaced != json.encode(was.season) {
    _ = Storage.set(:unsent, "{key}.replaced", replaced)
  }

  Save { text, season }
}

// Keeps a text that can't be read, beside any earlier ones. Returns false if there's no room.
fn set_aside(damaged: Str) -> Bool {
  var place = "{key}.unread", count = 1
  while Storage.get(:unsent, place) is some(kept) {
    if kept == damaged { return true }
    count += 1
    place = "{key}.unread.{count}"
  }

  Storage.set(:unsent, place, damaged)
}
