// The third season's yarns, in the order of the members who bring them.
import ./yarn { Yarn }

pub const third_season: List<Yarn> = [
  Yarn {
    obstacle: :piano,
    title: "The Piano",
    prize: "Daffodil Stakes",
    blunder: "The committee had ordered a piano for the pavilion, and given the wrong door.",
    mischance: "Mrs Pargeter’s piano had got as far as the green when the removal men knocked off.",
    call: "Middle C!",
    entry: "in under the piano’s lid",
    beast: :mole,
    by_beast: "A mole, feeling his way along the keys, struck a chord that flung it",
    by_chance: "The hammers went at it like Rachmaninov, and flung it",
    away: "off the green and into the Methodist Hall",
    about: "up the green and down again, in scales",
    dish: :sandwiches,
    spill: "as a castor gave way and the piano sat on the sandwiches",
    wait: "After a slow movement lasting two hours,",
    unaided: "it tinkled up to the jack by itself",
    aided: "the tuner gave it a tap with his fork and knocked it to the jack",
    outfit: :wig,
    worn: "a wig like Mozart’s",
    vicar: "was turning the pages",
    vicar_enters: :with_the_shot,
    clap: "between movements, which is not done",
    plea: "It hit all the right notes, and then the jack.",
    protest: "This is a bowls match, and not a recital.",
  },
  Yarn {
    obstacle: :bathtub,
    title: "The Bathtub",
    prize: "Colonel’s Prize",
    blunder: "The committee had been storing a full bath on the green since the drought of 1976.",
    mischance: "Major Blount had left his campaign bath on the green, and full.",
    call: "Dive, dive, dive!",
    entry: "into the deep end",
    beast: :goose,
    by_beast: "A goose, who was in it at the time, took offence and swatted it",
    by_chance: "It trod on the soap, and shot",
    away: "off the green and down to the sewage works",
    about: "across the green on a small tidal wave",
    dish: :urn,
    spill: "displacing enough bathwater to ruin the urn",
    wait: "When it had soaked for three hours,",
    unaided: "it slithered up to the jack of its own accord",
    aided: "a plumber charged eighty pounds to move it to the jack",
    outfit: :bonnet,
    worn: "a rubber bathing bonnet",
    vicar: "does baptisms himself",
    vicar_enters: :before_the_shot,
    clap: "and shouted something in Greek",
    plea: "Nobody has ever objected to a bowl for being clean.",
    protest: "It has left a ring round the rink.",
  },
  Yarn {
    obstacle: :fountain,
    title: "The Fountain",
    prize: "Rose Open",
    blunder: "The committee had spent the roof fund on a fountain, and wanted it noticed.",
    mischance: "Lady Thrupp had given the club a fountain, without asking where to put it.",
    call: "Versailles!",
    entry: "up the fountain’s inlet pipe",
    beast: :spaniel,
    by_beast: "Asquith the spaniel, who was paddling, trod on the tap and squirted it",
    by_chance: "It balanced on top of the jet until a gust took it",
    away: "off the green and into the ha-ha",
    about: "round the green in a graceful arc",
    dish: :trifle,
    spill: "and the spray turned the trifle to soup",
    wait: "Two hours and a rainbow later,",
    unaided: "it trickled up to the jack unaided",
    aided: "a man who was fishing for pennies threw it back to the jack",
    outfit: :crown,
    worn: "a crown of water lilies",
    vicar: "had been averting his eyes from the statuary",
    vicar_enters: :at_the_end,
    clap: "and threw in a coin",
    plea: "It is called a water feature, and it featured.",
    protest: "One cannot play against the mains.",
  },
  Yarn {
    obstacle: :pillar_box,
    title: "The Pillar Box",
    prize: "Notaries’ Match",
    blunder: "The committee had agreed to a pillar box on the green, without reading the letter.",
    mischance: "The Post Office had put a pillar box on the green, holding the map upside down.",
    call: "First class!",
    entry: "clean through the slot",
    beast: :tortoise,
    by_beast: "A tortoise, on trial with the Royal Mail, collected it and took it",
    by_chance: "It was found to have no stamp, and was forwarded",
    away: "off the green and on to a Mrs Jack in Swindon",
    about: "to every wrong address on the green",
    dish: :cake,
    spill: "being franked on the way so hard that the cake fell in",
    wait: "Six hours later, which is good for these days,",
    unaided: "it dropped through to the jack by itself",
    aided: "the postman got the jack to sign for it and left it on the grass",
    outfit: :scarf,
    worn: "a scarf meant for somebody’s nephew",
    vicar: "was posting the parish magazine",
    vicar_enters: :with_the_shot,
    clap: "not having had a parcel in years",
    plea: "It was correctly addressed, and it has arrived.",
    protest: "I asked for a bowl, and have been sent correspondence.",
  },
  Yarn {
    obstacle: :volcano,
    title: "The Volcano",
    prize: "Heatwave Singles",
    blunder: "The committee had assured everyone that the bulge in the green was extinct.",
    mischance: "Dr Nair had brought along her working model of Vesuvius.",
    call: "Pompeii!",
    entry: "up the side and into the crater",
    beast: :goat,
    by_beast: "A goat butted the lower slopes, and the eruption hurled it",
    by_chance: "There was a rumble, a smell of vinegar and an eruption, which hurled it",
    away: "off the green and into Upper Quibbling",
    about: "to the far end of the green",
    dish: :scones,
    spill: "leaving the scones preserved for ever under ash",
    wait: "After four hours of aftershocks,",
    unaided: "it crept up to the jack of its own accord",
    aided: "an archaeologist dug it up, labelled it and exhibited it by the jack",
    outfit: :helmet,
    worn: "a Roman helmet",
    vicar: "has always said that this would happen",
    vicar_enters: :before_the_shot,
    clap: "from underneath a bench",
    plea: "One must allow for the lie of the land.",
    protest: "The land was not lying there when we started.",
  },
  Yarn {
    obstacle: :pram,
    title: "The Pram",
    prize: "Michaelmas Match",
    blunder: "The committee had judged Bonny Babies on the green, and had a pram left over.",
    mischance: "Young Kevin’s old pram, which Mum keeps in case, had been left with its brake off.",
    call: "Upsy-daisy!",
    entry: "up the wheel and into the pram",
    beast: :ferret,
    by_beast: "A ferret who had been tucked up in it kicked out, and trundled the whole thing",
    by_chance: "The springs gave a lurch, and off it went with its passenger,",
    away: "off the green and down all the steps of the war memorial",
    about: "rocking gently round the green",
    dish: :urn,
    spill: "and mowed down the urn",
    wait: "When it had napped for two hours,",
    unaided: "it took its first steps to the jack, unaided",
    aided: "somebody’s grandfather winded it and put it down by the jack",
    outfit: :bonnet,
    worn: "a frilly bonnet",
    vicar: "very nearly christened it",
    vicar_enters: :at_the_end,
    clap: "and asked who was a clever boy",
    plea: "It has its bowler’s eyes.",
    protest: "It is plainly too young to be a member.",
  },
]
