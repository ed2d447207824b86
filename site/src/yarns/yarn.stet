// A yarn is one misadventure, with the words for whichever facts its dispute turns out to have.
import ../challenges { Case }
import ../facts { Fact }
import ../members { Member }

// What the bowl runs into. None of these is a fact, or suggests one.
pub type Obstacle =
  | mangle
  | cannon
  | armour
  | tuba
  | telescope
  | trampoline
  | piano
  | bathtub
  | fountain
  | pillar_box
  | volcano
  | pram
  | vacuum
  | roller
  | clock
  | deed_box
  | rocket
  | marrow
  | scarecrow
  | maypole
  | wardrobe
  | seesaw
  | magnet
  | snowman

pub type Beast = spaniel | goose | mole | tortoise | goat | ferret
pub type Dish = urn | sandwiches | scones | cake | trifle
pub type Outfit = bonnet | wig | helmet | scarf | crown | sock | moustache | boater

// Where a story brings the Vicar in. It varies, so that the stories don't all read alike.
pub type Entrance = before_the_shot | with_the_shot | at_the_end

// The fields are in the order that they're told. Where a fact has two, the second is for a dispute
// that lacks it. `beast`, `dish` and `outfit` are what the picture draws for the words beside them.
pub data Yarn {
  obstacle: Obstacle,
  title: Text,
  prize: Text,
  blunder: Text,
  mischance: Text,
  call: Text,
  entry: Text,
  beast: Beast,
  by_beast: Text,
  by_chance: Text,
  away: Text,
  about: Text,
  dish: Dish,
  spill: Text,
  wait: Text,
  unaided: Text,
  aided: Text,
  outfit: Outfit,
  worn: Text,
  vicar: Text,
  vicar_enters: Entrance,
  clap: Text,
  plea: Text,
  protest: Text,
}

pub fn Yarn.story(self, case: Case) -> Text {
  setting = if case.facts.has(:committee) { @blunder } else { @mischance }
  (shot, journey) = (@shot(case, setting), "{@flight(case.facts)}. {@arrival(case.facts)}.")
  clap = "{case.opponent.title} clapped, {@clap}."
  ending = if case.facts.has(:applause) { " {clap}" } else { "" }
  if not case.facts.has(:vicar) { return "{setting} {shot}. {journey}{ending}" }

  match @vicar_enters {
    :with_the_shot => "{setting} {shot}, in full view of the Vicar, who {@vicar}. {journey}{ending}"
    :before_the_shot =>
      "{setting} The Vicar, who {@vicar}, saw what followed. {shot}. {journey}{ending}"
    :at_the_end => {
      joined = if case.facts.has(:applause) { ", and {clap}" } else { "." }
      "{setting} {shot}. {journey} The Vicar, who {@vicar}, saw it all{joined}"
    }
  }
}

// A member's two pronouns, and how they call a shot.
table manner(member: Member) -> (Str, Str, Str) {
  :pargeter => ("she", "Her", "trilled")
  :blount   => ("he", "His", "barked")
  :thrupp   => ("she", "Her", "commanded")
  :okafor   => ("he", "His", "declared")
  :nair     => ("she", "Her", "predicted")
  :kevin    => ("he", "His", "squeaked")
}

// The bowler isn't named again if the setting began with them, and nobody has come in between.
fn Yarn.shot(self, case: Case, setting: Str) -> Text {
  (they, their, cried) = manner(case.bowler)
  name = case.bowler.title
  is_known = setting.starts_with(name) and not case.facts.has(:vicar)
  match (case.facts.has(:announced), is_known) {
    (true, true) => "“{@call}” {they} {cried}, and bowled {@entry}"
    (true, false) => "“{@call}” {cried} {name}, and bowled {@entry}"
    (false, true) => "{their} own bowl went {@entry}"
    (false, false) => "{name}’s bowl went {@entry}"
  }
}

fn Yarn.flight(self, facts: [Fact]) -> Text {
  launch = if facts.has(:animal) { @by_beast } else { @by_chance }
  course = if facts.has(:left_green) { @away } else { @about }
  if facts.has(:tea) { "{launch} {course}, {@spill}" } else { "{launch} {course}" }
}

fn Yarn.arrival(self, facts: [Fact]) -> Text {
  when: Text = if facts.has(:slow) { @wait } else { "A moment later" }
  match (facts.has(:own_steam), facts.has(:dressed)) {
    (true, true) => "{when} {@unaided}, wearing {@worn}"
    (true, false) => "{when} {@unaided}"
    (false, true) => "{when} {@aided}, where it was found to be wearing {@worn}"
    (false, false) => "{when} {@aided}"
  }
}
