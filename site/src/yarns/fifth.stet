// The fifth season's yarns, in the order of the members who bring them.
import ./yarn { Yarn }

pub const fifth_season: List<Yarn> = [
  Yarn {
    obstacle: :scarecrow,
    title: "The Scarecrow",
    prize: "Evergreen Open",
    blunder: "The committee had co-opted a scarecrow, and asked it to keep an eye on the green.",
    mischance: "Mrs Pargeter had put up a scarecrow, modelled on her late husband.",
    call: "Catch, Arthur!",
    entry: "up the scarecrow’s trouser leg",
    beast: :ferret,
    by_beast: "A ferret, coming down the same leg, drove it out by the sleeve and",
    by_chance: "The wind spun the thing round, and it bowled a lovely overarm ball",
    away: "off the green and into Ten Acre Field",
    about: "right across the green",
    dish: :cake,
    spill: "with a follow-through that took the top off the cake",
    wait: "When it had lain fallow for two hours,",
    unaided: "it rustled up to the jack by itself",
    aided: "a farmer told it to get off his land and booted it to the jack",
    outfit: :boater,
    worn: "the scarecrow’s boater",
    vicar: "had been chatting to it for some time",
    vicar_enters: :with_the_shot,
    clap: "and asked if it was free for the pairs",
    plea: "It was outstanding in its field.",
    protest: "That man has not paid a subscription.",
  },
  Yarn {
    obstacle: :maypole,
    title: "The Maypole",
    prize: "Last Post Stakes",
    blunder: "The committee had put up a maypole in 2011, and set it in concrete.",
    mischance: "Major Blount had put up a maypole, to drill the infants.",
    call: "By the left, skip!",
    entry: "into the ribbons of the maypole",
    beast: :goat,
    by_beast: "A goat who was tethered to it ran rings round everyone, and slung the bowl",
    by_chance: "They wound it to the top, unwound it rather faster and slung it",
    away: "off the green and into the saloon bar of the Plough",
    about: "round the green in a figure of eight",
    dish: :trifle,
    spill: "and a loose ribbon whipped the trifle",
    wait: "After four hours of folk dancing,",
    unaided: "it skipped up to the jack unaided",
    aided: "a Morris man hit it with his stick, and it ended at the jack",
    outfit: :crown,
    worn: "the May Queen’s crown",
    vicar: "regards the whole thing as pagan",
    vicar_enters: :before_the_shot,
    clap: "on the off beat",
    plea: "It is a very old custom, as of this afternoon.",
    protest: "Hey nonny no.",
  },
  Yarn {
    obstacle: :wardrobe,
    title: "The Wardrobe",
    prize: "Heirloom Singles",
    blunder: "The committee had got a wardrobe half way to the jumble sale, and given up.",
    mischance: "Lady Thrupp had brought a wardrobe, in case the weather changed.",
    call: "Narnia!",
    entry: "in among the fur coats",
    beast: :spaniel,
    by_beast: "Asquith the spaniel, who had been passing as a muff, bundled it out of the back and",
    by_chance: "A coat hanger twanged it out of the back and",
    away: "off the green and into a snowy wood with a lamp post",
    about: "on to the other half of the green",
    dish: :scones,
    spill: "releasing enough mothballs to be mistaken for the scones",
    wait: "Three hours later by our time, and fifteen years by its own,",
    unaided: "it came home to the jack of its own accord",
    aided: "a valet brushed it down and laid it out by the jack",
    outfit: :scarf,
    worn: "a scarf that smelt of camphor",
    vicar: "suspected an allegory",
    vicar_enters: :at_the_end,
    clap: "and was told that it wasn’t a pantomime",
    plea: "It has merely been through the changing room.",
    protest: "There is no back to that wardrobe, and no end to this.",
  },
  Yarn {
    obstacle: :seesaw,
    title: "The Seesaw",
    prize: "Appeal Stakes",
    blunder: "The committee had installed a seesaw, in order to take a balanced view.",
    mischance: "Mr Okafor had set up a seesaw, to illustrate the balance of probabilities.",
    call: "On the other hand!",
    entry: "on to the low end",
    beast: :tortoise,
    by_beast: "A tortoise fell on the high end, nobody knows from where, and tossed it",
    by_chance: "A volume of case law slid on to the high end, and tossed it",
    away: "off the green and over the police station",
    about: "back and forth across the green",
    dish: :urn,
    spill: "and the plank came down on the urn",
    wait: "After two hours of weighing things up,",
    unaided: "it came down in favour of the jack by itself",
    aided: "the park keeper said that it was too big for the swings, and marched it to the jack",
    outfit: :moustache,
    worn: "a false moustache",
    vicar: "can see both sides",
    vicar_enters: :with_the_shot,
    clap: "and then, on reflection, regretted it",
    plea: "On balance, it is in.",
    protest: "On the same balance, it is out.",
  },
  Yarn {
    obstacle: :magnet,
    title: "The Magnet",
    prize: "Equinox Open",
    blunder: "The committee had hired a scrapyard magnet, to look for the key to the pavilion.",
    mischance: "Dr Nair had plugged in a large magnet, just to see.",
    call: "Due north!",
    entry: "between the magnet’s poles",
    beast: :mole,
    by_beast: "A mole dug through the cable, and the surge repelled it",
    by_chance: "It was strongly attracted and then, on closer acquaintance, repelled",
    away: "off the green and along the railway line",
    about: "round the green along the lines of force",
    dish: :urn,
    spill: "as the urn flew past the other way",
    wait: "When it had pointed north for six hours,",
    unaided: "it was drawn to the jack, unaided",
    aided: "a scrap dealer offered a pound for it, was refused, and dropped it at the jack",
    outfit: :helmet,
    worn: "a colander as a helmet",
    vicar: "was stuck to the magnet by his bicycle clips",
    vicar_enters: :before_the_shot,
    clap: "and was stuck like that, by the watch strap",
    plea: "Every bowl has a bias.",
    protest: "It is made of wood. I should like that looked into.",
  },
  Yarn {
    obstacle: :snowman,
    title: "The Snowman",
    prize: "Farewell Match",
    blunder: "The committee had scraped out the freezer, and made a snowman of the proceeds.",
    mischance: "Young Kevin had got his snowman out of the freezer, to give it a day out.",
    call: "Mind his carrot!",
    entry: "through the snowman’s middle",
    beast: :goose,
    by_beast: "A goose made a grab for the carrot, and the avalanche swept it",
    by_chance: "His head came off, and the avalanche swept it",
    away: "off the green and down to the bypass",
    about: "down the green, getting bigger all the way",
    dish: :trifle,
    spill: "and the trifle froze solid",
    wait: "After a thaw of three hours,",
    unaided: "it slid out beside the jack by itself",
    aided: "a man from the council gritted it and shovelled it to the jack",
    outfit: :sock,
    worn: "a Christmas sock",
    vicar: "had started on a carol",
    vicar_enters: :at_the_end,
    clap: "though it may have been to keep warm",
    plea: "Play continues in all weathers.",
    protest: "It was the wrong kind of snow.",
  },
]
