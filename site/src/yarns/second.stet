// The second season's yarns, in the order of the members who bring them.
import ./yarn { Yarn }

pub const second_season: List<Yarn> = [
  Yarn {
    obstacle: :mangle,
    title: "The Mangle",
    prize: "Primrose Singles",
    blunder: "The committee had let the middle of the green to a laundry.",
    mischance: "Mrs Pargeter had brought her mangle along, it being a Monday.",
    call: "Through the wringer!",
    entry: "straight between the rollers of the mangle",
    beast: :goat,
    by_beast: "A goat gave the handle a brisk turn, and shot it",
    by_chance: "The rollers thought this over, and spat it",
    away: "off the green and through the Post Office window",
    about: "three times round the green",
    dish: :scones,
    spill: "on a wave of suds that did for the scones",
    wait: "After two hours’ drying out,",
    unaided: "it wobbled up to the jack by itself",
    aided: "the laundryman folded it in a sheet and delivered it to the jack",
    outfit: :sock,
    worn: "somebody’s sock",
    vicar: "had come about his surplice",
    vicar_enters: :with_the_shot,
    clap: "never having seen a bowl so well pressed",
    plea: "There is no rule against a clean shot.",
    protest: "A bowl is meant to be round. That is a plate.",
  },
  Yarn {
    obstacle: :cannon,
    title: "The Cannon",
    prize: "Waterloo Stakes",
    blunder: "The committee had signed for a cannon, under the impression that it was a mower.",
    mischance: "Major Blount had parked a cannon on the green, for sentimental reasons.",
    call: "Fire one!",
    entry: "down the barrel",
    beast: :ferret,
    by_beast: "A ferret, who had been sleeping in the breech, set it off and sent the bowl",
    by_chance: "The gun, loaded since 1815, took this as an order and sent it",
    away: "off the green and over the county boundary",
    about: "straight up, and then straight down again",
    dish: :urn,
    spill: "with a bang that burst the urn",
    wait: "Three hours later, when it had cooled,",
    unaided: "it rolled up to the jack of its own accord",
    aided: "a man from Bomb Disposal carried it on tiptoe to the jack",
    outfit: :helmet,
    worn: "a tin helmet",
    vicar: "had just been speaking on peace",
    vicar_enters: :before_the_shot,
    clap: "though nobody could hear it",
    plea: "The rules say nothing about muzzle velocity.",
    protest: "I came for a game of bowls, and have been shelled.",
  },
  Yarn {
    obstacle: :armour,
    title: "The Armour",
    prize: "Freehold Open",
    blunder: "The committee had bought a suit of armour to save on an umpire.",
    mischance: "Lady Thrupp had stood an ancestor’s armour on the green to air.",
    call: "Up Sir Roger!",
    entry: "in at the armour’s left foot",
    beast: :mole,
    by_beast: "A mole, who had been renting the knee, heaved it out through the visor and",
    by_chance: "It rattled up to the visor, and Sir Roger appeared to sneeze it",
    away: "off the green and into the moat at the Hall",
    about: "the whole length of the green",
    dish: :cake,
    spill: "whereupon the axe fell and beheaded the cake",
    wait: "After a siege of four hours,",
    unaided: "it advanced on the jack unaided",
    aided: "a footman bore it to the jack on a cushion",
    outfit: :crown,
    worn: "a small crown",
    vicar: "was taking a rubbing",
    vicar_enters: :at_the_end,
    clap: "feeling that it was expected of the peasantry",
    plea: "It has been through one of the oldest families in England.",
    protest: "That is a substitute, and he has been dead since Bosworth.",
  },
  Yarn {
    obstacle: :tuba,
    title: "The Tuba",
    prize: "Assizes Match",
    blunder: "The committee had booked the silver band and the match for the same patch of grass.",
    mischance: "The silver band had marched on to the green by mistake, and would not stop.",
    call: "B flat!",
    entry: "into the bell of the tuba",
    beast: :goose,
    by_beast: "A goose seized the mouthpiece and honked it",
    by_chance: "The next oompah blew it",
    away: "off the green and up the High Street",
    about: "round the green in waltz time",
    dish: :trifle,
    spill: "on a note so low that the trifle collapsed",
    wait: "After two hours of Gilbert and Sullivan,",
    unaided: "it hummed up to the jack by itself",
    aided: "the bandmaster conducted it to the jack with the end of his baton",
    outfit: :moustache,
    worn: "the second cornet’s moustache",
    vicar: "had been beating time",
    vicar_enters: :with_the_shot,
    clap: "thinking that it was the end of the piece",
    plea: "It was played exactly as written.",
    protest: "It was flat, and it came in a bar early.",
  },
  Yarn {
    obstacle: :telescope,
    title: "The Telescope",
    prize: "Lammas Handicap",
    blunder: "The committee had put up a telescope to look for new members.",
    mischance: "Dr Nair had set up her telescope on the green, to check the position of the jack.",
    call: "Towards Jupiter!",
    entry: "up the thin end of the telescope",
    beast: :tortoise,
    by_beast: "A tortoise leaned on the tripod and tipped it out, greatly magnified,",
    by_chance: "It came out of the thick end, greatly magnified, and swung",
    away: "off the green and into a low orbit of the gasworks",
    about: "round the green in an ellipse",
    dish: :sandwiches,
    spill: "while the lens set fire to the sandwiches",
    wait: "Five hours later, as forecast,",
    unaided: "it returned to the jack unaided",
    aided: "a man from the Observatory named it after himself and put it by the jack",
    outfit: :scarf,
    worn: "a long scarf, like any other comet",
    vicar: "takes a professional interest in the heavens",
    vicar_enters: :before_the_shot,
    clap: "and made a wish",
    plea: "It is nearest the jack from either end of the instrument.",
    protest: "It only looks close.",
  },
  Yarn {
    obstacle: :trampoline,
    title: "The Trampoline",
    prize: "Junior Open",
    blunder: "The committee had patched a hole in the green with a trampoline.",
    mischance: "Young Kevin’s birthday trampoline had blown on to the green in the night.",
    call: "Triple somersault!",
    entry: "on to the trampoline",
    beast: :spaniel,
    by_beast: "Asquith the spaniel landed on the other side, and catapulted it",
    by_chance: "It bounced a little higher each time, and finally went",
    away: "off the green and over the church",
    about: "from one corner of the green to the other",
    dish: :cake,
    spill: "shedding a spring that went through the cake",
    wait: "After an hour and a half of bouncing,",
    unaided: "it reached the jack of its own accord",
    aided: "a passing window cleaner caught it in his bucket and emptied it at the jack",
    outfit: :bonnet,
    worn: "a bonnet that nobody has claimed",
    vicar: "was waiting for his turn",
    vicar_enters: :at_the_end,
    clap: "and held up a card marked 9.5",
    plea: "It touched the grass on several occasions.",
    protest: "There are no marks in this game for artistic impression.",
  },
]
