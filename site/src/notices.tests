// The notices at the top of the page, as the page tests expect to read them.
import test_tabs { BrowserTab, role }

pub const unsaved = "This game isn’t saved. The browser’s storage is full or blocked, so a reload "
  + "would lose your latest changes. Once there’s room, your next change will save everything."

pub const dropped = "This tab’s unsaved changes were dropped, since another tab saved first."

pub const unreadable = "Your saved season couldn’t be read, and has been set aside."

const changed = "The game has changed in another tab since you were asked."

pub const not_pulped = "Nothing was pulped. {changed}"

pub fn not_taken_back(number: Int) -> Text { "No. {number} couldn’t be taken back. {changed}" }

pub fn notices(tab: BrowserTab) -> List<Text> { tab.texts(role(:alert)) }
