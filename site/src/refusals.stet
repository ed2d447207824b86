// What the Secretary has just tried to do and couldn't, and why not.
import ./scrolling { go_to_top }
import ./wording

pub type Attempt = take_back(position: Size) | pulp
pub type Hindrance = changed_elsewhere | season_opened
pub data Refusal { attempt: Attempt, why: Hindrance }

pub var latest: Refusal? = none

pub fn refuse(attempt: Attempt, why: Hindrance) {
  go_to_top()
  @latest = Refusal { attempt, why }
}

pub fn forget() { @latest = none }

pub fn Refusal.explanation(self) -> Text {
  match @attempt {
    :take_back(position) => "{wording.number(position)} couldn’t be taken back. {excuse(@why)}"
    :pulp => "Nothing was pulped. {excuse(@why)}"
  }
}

table excuse(why: Hindrance) -> Str {
  :changed_elsewhere => "The game has changed in another tab since you were asked."
  :season_opened     => "A new season has opened since it was signed, and its disputes are fixed."
}
