// The first season's twelve disputes, in the order that they come up. Each of the later ones
// remixes the facts of earlier ones, so that whichever way those went, something comes back to
// bite.
import ./challenges { Case, Challenge }
import ./facts { Fact, Verdict }
import ./members { Member }

pub type Incident =
  | tea_tent
  | spaniel
  | drainpipe
  | mole
  | trifle
  | goose
  | bus
  | tortoise
  | sprinkler
  | balloons
  | brook
  | final

// Only the first season's disputes happen by chance.
pub type Origin = incident(Incident) | challenge(Challenge)

// The bowler takes the prize if the bowl counts, and the opponent does if it's dead.
pub data Dispute {
  season: Size = 1,
  origin: Origin,
  title: Text,
  date: Text,
  prize: Text,
  bowler: Member,
  opponent: Member,
  facts: List<Fact>,
  story: Text,
  plea: Text,
  protest: Text,
}

pub fn Dispute.member_for(self, verdict: Verdict) -> Member {
  if verdict == :counts { @bowler } else { @opponent }
}

pub fn Dispute.speech_for(self, verdict: Verdict) -> Text {
  if verdict == :counts { @plea } else { @protest }
}

pub fn Dispute.facts_for(self, verdict: Verdict) -> List<Fact> {
  @facts.filter(fact => fact.favours == verdict)
}

pub const first_disputes: List<Dispute> = [
  Dispute {
    origin: :incident(:tea_tent),
    title: "The Tea Tent",
    date: "24 April",
    prize: "Opening Singles",
    bowler: :pargeter,
    opponent: :blount,
    facts: [:own_steam, :vicar, :left_green, :tea],
    story: "Mrs Pargeter’s last bowl left the green at speed, entered the tea tent and felled "
      + "the urn. It came out of the other flap, returned unaided and stopped against the "
      + "jack. The Vicar saw everything. The club’s rules say nothing.",
    plea: "It’s nearest the jack, dear. I don’t see that it matters where it’s been.",
    protest: "That bowl has been through the refreshments.",
  },
  Dispute {
    origin: :incident(:spaniel),
    title: "The Spaniel",
    date: "8 May",
    prize: "Spring Open",
    bowler: :thrupp,
    opponent: :pargeter,
    facts: [:vicar, :left_green, :tea, :animal],
    story: "Lady Thrupp’s bowl was going nowhere until her spaniel, Asquith, picked it up. He "
      + "took it off the green, across the sandwiches and back, and laid it by the jack. The "
      + "Vicar saw it, and was heard to say “Good boy.”",
    plea: "Asquith is not a member, and so cannot have cheated.",
    protest: "There are paw prints in the egg and cress.",
  },
  Dispute {
    origin: :incident(:drainpipe),
    title: "The Drainpipe",
    date: "22 May",
    prize: "Veterans’ Match",
    bowler: :blount,
    opponent: :okafor,
    facts: [:own_steam, :vicar, :announced, :left_green],
    story: "“Off the roof!” cried Major Blount, in front of the Vicar. His bowl struck the bank, "
      + "climbed the mower shed, ran the length of the gutter and came down the drainpipe, "
      + "from which it rolled on to the jack.",
    plea: "Indirect fire. Perfectly standard procedure.",
    protest: "I had understood this to be a lawn game.",
  },
  Dispute {
    origin: :incident(:mole),
    title: "The Mole",
    date: "5 June",
    prize: "Whitsun Stakes",
    bowler: :kevin,
    opponent: :nair,
    facts: [:own_steam, :committee, :animal],
    story: "Young Kevin’s bowl vanished down a molehill that the committee has been meaning to "
      + "see to since 1994. It met the mole, who stood aside, and came up by itself next to "
      + "the jack. It was under the green, but at no time off it.",
    plea: "I’ve never won anything before. Mum’s outside in the car.",
    protest: "I can’t measure a shot that I can’t see, and the mole won’t say.",
  },
  Dispute {
    origin: :incident(:trifle),
    title: "The Trifle",
    date: "19 June",
    prize: "Midsummer Open",
    bowler: :okafor,
    opponent: :thrupp,
    facts: [:own_steam, :applause, :tea, :dressed],
    story: "The trifle had been set down on the green for only a moment. Mr Okafor’s bowl went "
      + "in at the sponge, came out at the custard and rolled on to the jack wearing cream "
      + "and a cherry. Lady Thrupp clapped before she could stop herself.",
    plea: "Applause, I submit, is acceptance by conduct.",
    protest: "That is no longer a bowl. It is a pudding.",
  },
  Dispute {
    origin: :incident(:goose),
    title: "The Goose",
    date: "3 July",
    prize: "Captain’s Prize",
    bowler: :nair,
    opponent: :kevin,
    facts: [:committee, :animal, :slow],
    story: "A goose came in by the gate that the committee had left open, and sat on Dr Nair’s "
      + "bowl for three hours. When it failed to hatch, she kicked it away in disgust. It "
      + "finished an inch from the jack.",
    plea: "I allowed for the goose.",
    protest: "It was three yards short when she sat down!",
  },
  Dispute {
    origin: :incident(:bus),
    title: "The Number 14 Bus",
    date: "17 July",
    prize: "Jubilee Match",
    bowler: :pargeter,
    opponent: :okafor,
    facts: [:announced, :applause, :left_green, :slow],
    story: "“Back at ten past eight,” said Mrs Pargeter, and bowled through the hedge on to the "
      + "Number 14. Two hours later the conductor tossed it back, and it landed on the jack "
      + "at nine minutes past. Mr Okafor, who admires punctuality, clapped.",
    plea: "It travelled on my pass, dear. It was all above board.",
    protest: "The bowl has been to Kettering.",
  },
  Dispute {
    origin: :incident(:tortoise),
    title: "The Tortoise",
    date: "31 July",
    prize: "Club Handicap",
    bowler: :kevin,
    opponent: :blount,
    facts: [:vicar, :announced, :committee, :animal, :slow],
    story: "“Tortoise, then jack,” said Young Kevin. His bowl lodged on the back of Gladstone, "
      + "whom the committee keeps on the green to save on weeding, and was delivered at dusk. "
      + "The Vicar watched throughout, and missed evensong.",
    plea: "I called it! I actually called one!",
    protest: "This is bowls, sir, not the cavalry.",
  },
  Dispute {
    origin: :incident(:sprinkler),
    title: "The Sprinkler",
    date: "14 August",
    prize: "August Singles",
    bowler: :thrupp,
    opponent: :nair,
    facts: [:own_steam, :applause, :committee, :tea],
    story: "The committee had set the sprinkler for three in the afternoon instead of three in "
      + "the morning. Lady Thrupp’s bowl glanced off it, turning the jet on the scones, and "
      + "skated on to the jack. Dr Nair clapped, for the hydraulics.",
    plea: "One plays the conditions.",
    protest: "The scones are now nine parts water.",
  },
  Dispute {
    origin: :incident(:balloons),
    title: "The Balloons",
    date: "28 August",
    prize: "Gala Challenge",
    bowler: :okafor,
    opponent: :kevin,
    facts: [:applause, :left_green, :tea, :slow, :dressed],
    story: "Mr Okafor’s bowl fouled the gala balloons and rose, taking the top off the cake. It "
      + "spent the afternoon over the allotments, until a boy with a catapult brought it down "
      + "on the jack, still in its ribbons. Young Kevin clapped for ages.",
    plea: "Nothing in the rules specifies an altitude.",
    protest: "I only clapped because it was pretty.",
  },
  Dispute {
    origin: :incident(:brook),
    title: "The Brook",
    date: "11 September",
    prize: "Harvest Stakes",
    bowler: :nair,
    opponent: :thrupp,
    facts: [:own_steam, :announced, :applause, :committee, :left_green, :slow],
    story: "“By water,” said Dr Nair, consulting a chart. Her bowl dropped into the ditch that "
      + "the committee never drained, joined the brook, toured the parish and washed up at "
      + "the jack ninety minutes later. Lady Thrupp clapped, as she does at any launch.",
    plea: "I have shown my working.",
    protest: "If I had wanted a regatta, I should have gone to Henley.",
  },
  Dispute {
    origin: :incident(:final),
    title: "The Final",
    date: "25 September",
    prize: "Championship",
    bowler: :blount,
    opponent: :pargeter,
    facts: [
      :own_steam, :vicar, :announced, :applause, :committee, :left_green, :tea, :animal, :slow,
      :dressed,
    ],
    story: "“The lot!” called Major Blount. His bowl left by the committee’s broken gate, sank "
      + "the urn, was chased by the goose for two hours and came home by itself in the tea "
      + "cosy. The Vicar saw it. Mrs Pargeter clapped. Everyone has brought their notes.",
    plea: "I rely on everything you have ever said.",
    protest: "So do I, dear.",
  },
]

pub const first_cases: List<Case> = first_disputes.map(it => Case {
  season: it.season,
  bowler: it.bowler,
  opponent: it.opponent,
  facts: it.facts,
})
