// The fourth season's yarns, in the order of the members who bring them.
import ./yarn { Yarn }

pub const fourth_season: List<Yarn> = [
  Yarn {
    obstacle: :vacuum,
    title: "The Vacuum",
    prize: "Grudge Match",
    blunder: "The committee had sold the mower, and was making do with a vacuum cleaner.",
    mischance: "Mrs Pargeter had thought that the green looked dusty, and left her vacuum running.",
    call: "Up the nozzle!",
    entry: "straight up the hose",
    beast: :spaniel,
    by_beast: "Asquith the spaniel, an old enemy, bit the switch to Blow and fired it",
    by_chance: "The bag swelled, groaned and burst, firing it",
    away: "off the green and through the library’s letter box",
    about: "into all four corners of the green",
    dish: :sandwiches,
    spill: "in a grey cloud that settled on the sandwiches",
    wait: "When the dust cleared, two hours later,",
    unaided: "it coughed its way to the jack by itself",
    aided: "a salesman demonstrated the crevice tool by nudging it to the jack",
    outfit: :wig,
    worn: "a wig that went missing in 1987",
    vicar: "abhors a vacuum",
    vicar_enters: :with_the_shot,
    clap: "having recognised a lost earring",
    plea: "It beats, as it sweeps, as it wins.",
    protest: "I object to being tidied out of a prize.",
  },
  Yarn {
    obstacle: :roller,
    title: "The Heavy Roller",
    prize: "Return Match",
    blunder: "The committee had chocked the heavy roller with a copy of its own minutes.",
    mischance: "Major Blount had been practising tank manoeuvres with the heavy roller.",
    call: "Hold your ground!",
    entry: "right under the roller",
    beast: :tortoise,
    by_beast: "A tortoise, the only one to stand firm, jammed the drum and pinged it",
    by_chance: "Two tons of iron squeezed it like an orange pip, and it flew",
    away: "off the green and on to the golf course",
    about: "from end to end of the green",
    dish: :cake,
    spill: "as the roller went on to make the cake nine feet wide",
    wait: "Three hours later, when it had got its shape back,",
    unaided: "it limped up to the jack unaided",
    aided: "the groundsman peeled it up and frisbeed it to the jack",
    outfit: :boater,
    worn: "a very flat boater",
    vicar: "had been preaching on making the rough places plain",
    vicar_enters: :before_the_shot,
    clap: "from the top of a tree",
    plea: "The object of the game is to roll, and it has been rolled.",
    protest: "There is a dent in the county.",
  },
  Yarn {
    obstacle: :clock,
    title: "The Clock",
    prize: "Patron’s Prize",
    blunder: "The committee had bought a grandfather clock, and found that it wouldn’t go indoors.",
    mischance: "Lady Thrupp had had her grandfather clock carried out, a watch being common.",
    call: "On the stroke!",
    entry: "in at the door of the clock",
    beast: :ferret,
    by_beast: "A ferret ran up the clock. The clock struck one, namely the bowl, which went",
    by_chance: "The pendulum caught it on the backswing and drove it",
    away: "off the green and into the belfry",
    about: "round the green, clockwise",
    dish: :trifle,
    spill: "while a flying cog got into the trifle",
    wait: "Eleven hours later, or thirteen by the clock,",
    unaided: "it ticked up to the jack of its own accord",
    aided: "a clockmaker wound it up and carried it to the jack",
    outfit: :moustache,
    worn: "the two hands as a moustache",
    vicar: "had been timing a sermon",
    vicar_enters: :at_the_end,
    clap: "twelve times, slowly",
    plea: "It was all a matter of timing.",
    protest: "It was struck, and not by the player.",
  },
  Yarn {
    obstacle: :deed_box,
    title: "The Deed Box",
    prize: "Annual Friendly",
    blunder: "The committee had left its files on the green, in a box marked Urgent.",
    mischance: "Mr Okafor had opened his deed box on the green, to check a right of way.",
    call: "Without prejudice!",
    entry: "into the deed box",
    beast: :goat,
    by_beast: "A goat ate the red tape, and the pent-up paperwork blasted it",
    by_chance: "The lid snapped shut and, on appeal, ejected it",
    away: "off the green and into Chancery",
    about: "along an ancient footpath across the green",
    dish: :scones,
    spill: "together with a writ that flattened the scones",
    wait: "After an adjournment of five hours,",
    unaided: "it took vacant possession of the jack by itself",
    aided: "a bailiff seized it and served it on the jack",
    outfit: :wig,
    worn: "a judge’s wig",
    vicar: "was asked to sign as a witness",
    vicar_enters: :with_the_shot,
    clap: "while reserving the right not to have",
    plea: "It has good title to the spot, going back to 1066.",
    protest: "I should like to see the small print.",
  },
  Yarn {
    obstacle: :rocket,
    title: "The Rocket",
    prize: "Blackberry Stakes",
    blunder: "The committee had left one rocket over from Bonfire Night, and left it lit.",
    mischance: "Dr Nair had built a weather rocket, and the green was the only level place for it.",
    call: "We have lift-off!",
    entry: "into the nose cone",
    beast: :goose,
    by_beast: "A goose pecked the big red button, and the rocket took it",
    by_chance: "The countdown skipped from nine to nought, and the rocket took it",
    away: "off the green and briefly out of the atmosphere",
    about: "round the green at a height of one foot",
    dish: :urn,
    spill: "dropping its first stage in the urn",
    wait: "After a mission of nine hours,",
    unaided: "it touched down at the jack unaided",
    aided: "a frogman recovered it and escorted it to the jack",
    outfit: :helmet,
    worn: "a space helmet",
    vicar: "likes to know what is going up there",
    vicar_enters: :before_the_shot,
    clap: "and had to be stopped from planting a flag",
    plea: "It is one small roll for a bowl.",
    protest: "This is not supposed to be rocket science.",
  },
  Yarn {
    obstacle: :marrow,
    title: "The Marrow",
    prize: "Consolation Prize",
    blunder: "The committee had fed the green with the wrong thing, and a marrow had come up.",
    mischance: "Young Kevin’s prize marrow had crept on to the green while nobody was looking.",
    call: "Best in show!",
    entry: "right into the marrow",
    beast: :mole,
    by_beast: "A mole came up underneath and set the thing off, and it spat the bowl",
    by_chance: "The marrow, already under great pressure, went off and spat it",
    away: "off the green and across six allotments",
    about: "twice round the green, among the pips",
    dish: :sandwiches,
    spill: "filling the sandwiches with something that nobody had asked for",
    wait: "When it had ripened for three hours,",
    unaided: "it sprouted a runner and reached the jack by itself",
    aided: "a judge from the flower show weighed it and placed it first, by the jack",
    outfit: :boater,
    worn: "a boater with a rosette on",
    vicar: "had been measuring up for Harvest Festival",
    vicar_enters: :at_the_end,
    clap: "being sick of chutney",
    plea: "It is all home grown.",
    protest: "I have been beaten by a vegetable.",
  },
]
