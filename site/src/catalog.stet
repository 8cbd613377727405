// The made-up catalog. Reading this file will spoil every series in it.
//
// A blurb is shown to everyone, so it keeps to the opening episodes, and may not foreshadow.
// A story about the dead is tagged with Death, but a ghost alone doesn't count.
import ./series { Episode, Listing, Series, Tag }
import ./themes { Theme }

fn tagged(take listing: Listing, tags: [(Theme, Episode)]) -> Series {
  Series(listing, tags.map(((theme, from)) => Tag { theme, from }))
}

// This is a function so that package.stet can limit who calls it, which it can't do for a constant.
pub fn all() -> [Series] { everything }

const everything: List<Series> = [
  tagged(
    Listing {
      id: "midnight-pojangmacha",
      title: "Midnight Pojangmacha",
      creator: "Han Seo-yun",
      blurb: "A tent bar under Mapo Bridge serves the newly dead one last dish. The new part-timer starts tonight.",
      episodes: 86,
      free_episodes: 20,
    },
    [
      (:food, 1), (:ghosts, 1), (:death, 1), (:workplace, 2), (:found_family, 9),
      (:mystery, 24), (:dementia, 41), (:secret_identity, 63),
    ],
  ),
  tagged(
    Listing {
      id: "ninth-tail",
      title: "The Ninth Tail",
      creator: "Moon Ha-rin",
      blurb: "One more year without falling in love, and a 999-year-old fox becomes human. Then she's seated next to the new hire.",
      episodes: 112,
      free_episodes: 15,
    },
    [
      (:gumiho, 1), (:comedy, 1), (:office_romance, 2), (:slow_burn, 8),
      (:shamans, 27), (:love_triangle, 44), (:betrayal, 78),
    ],
  ),
  tagged(
    Listing {
      id: "rank-f-janitor",
      title: "Rank F Janitor",
      creator: "Studio Ppang",
      blurb: "Somebody has to mop the dungeon after the heroes leave. He has done it for ten years, and he knows every shortcut.",
      episodes: 148,
      free_episodes: 40,
    },
    [
      (:dungeons, 1), (:comedy, 1), (:workplace, 3), (:mentorship, 12),
      (:gore, 33), (:conspiracy, 58), (:betrayal, 97), (:war, 120),
    ],
  ),
  tagged(
    Listing {
      id: "royal-taster",
      title: "The King's Taster",
      creator: "Yoon Chae-won",
      blurb: "A kitchen maid with a perfect palate notices that someone has been changing the king's soup, a little every day.",
      episodes: 94,
      free_episodes: 12,
    },
    [
      (:joseon, 1), (:food, 1), (:court_intrigue, 2), (:mystery, 3),
      (:slow_burn, 14), (:murder, 29), (:torture, 52), (:betrayal, 71),
    ],
  ),
  tagged(
    Listing {
      id: "last-train",
      title: "Last Train on Line 2",
      creator: "Kang Do-hyun",
      blurb: "The 11:58 goes round Seoul and arrives at 11:58. Six passengers have started to notice.",
      episodes: 60,
      free_episodes: 10,
    },
    [
      (:time_loop, 1), (:mystery, 1), (:survival, 3), (:friendship, 11),
      (:murder, 22), (:suicide, 38), (:death_of_a_lead, 57),
    ],
  ),
  tagged(
    Listing {
      id: "haenyeo-summer",
      title: "Haenyeo Summer",
      creator: "Ko Mi-ok",
      blurb: "Burned out at thirty, Da-eun goes home to Jeju, where her grandmother's diving crew is one woman short.",
      episodes: 48,
      free_episodes: 24,
    },
    [
      (:mentorship, 1), (:food, 2), (:found_family, 3), (:slow_burn, 15),
      (:pets, 18), (:dementia, 31),
    ],
  ),
  tagged(
    Listing {
      id: "villainess-audit",
      title: "The Villainess Files an Audit",
      creator: "Lady Abacus",
      blurb: "A tax accountant wakes up as the doomed duchess of a romance novel, and asks to see the empire's books.",
      episodes: 104,
      free_episodes: 30,
    },
    [
      (:inside_a_novel, 1), (:comedy, 1), (:court_intrigue, 2), (:enemies_to_lovers, 3),
      (:fake_dating, 21), (:conspiracy, 47), (:war, 83),
    ],
  ),
  tagged(
    Listing {
      id: "plum-blossom-blade",
      title: "Plum Blossom Blade",
      creator: "Baek Mu-jin",
      blurb: "The last swordsman of a fallen school opens his eyes forty years earlier, as its worst pupil.",
      episodes: 176,
      free_episodes: 35,
    },
    [
      (:martial_arts, 1), (:regression, 1), (:revenge, 2), (:rivalry, 7),
      (:found_family, 26), (:gore, 45), (:betrayal, 88), (:animal_death, 109), (:war, 140),
    ],
  ),
  tagged(
    Listing {
      id: "dokkaebi-realty",
      title: "Dokkaebi Realty",
      creator: "Oh Bom",
      blurb: "Every cheap flat in Seoul is cheap for a reason. A goblin and a failed shaman will introduce you to the reason.",
      episodes: 72,
      free_episodes: 25,
    },
    [
      (:dokkaebi, 1), (:comedy, 1), (:shamans, 2), (:ghosts, 3),
      (:friendship, 10), (:trickery, 19), (:found_family, 40),
    ],
  ),
  tagged(
    Listing {
      id: "encore",
      title: "Encore, Again",
      creator: "Jin Ari",
      blurb: "Cut from the debut lineup for the third time, a trainee starts a band with the people who came last.",
      episodes: 90,
      free_episodes: 18,
    },
    [
      (:music, 1), (:rivalry, 2), (:friendship, 3), (:bullying, 13),
      (:slow_burn, 25), (:stalking, 49), (:addiction, 66),
    ],
  ),
  tagged(
    Listing {
      id: "orbit-kimchi",
      title: "Kimchi in Orbit",
      creator: "Nam Woo-ju",
      blurb: "Five astronauts, one cook, and a jar of cabbage that has begun to ferment in ways that nobody can explain.",
      episodes: 54,
      free_episodes: 27,
    },
    [(:space, 1), (:food, 1), (:comedy, 2), (:androids, 8), (:found_family, 17), (:survival, 36)],
  ),
  tagged(
    Listing {
      id: "apartment-404",
      title: "Apartment 404",
      creator: "Seo Geu-neul",
      blurb: "The building has no fourth floor. The noise complaints come from there anyway.",
      episodes: 66,
      free_episodes: 7,
    },
    [
      (:horror, 1), (:ghosts, 2), (:mystery, 2), (:stalking, 16),
      (:gore, 28), (:murder, 34), (:animal_death, 43), (:secret_identity, 60),
    ],
  ),
  tagged(
    Listing {
      id: "contract-spring",
      title: "A Contract for Spring",
      creator: "Lee Dan-bi",
      blurb: "Two rival florists agree to date until their mothers stop asking. The contract runs out with the cherry blossoms.",
      episodes: 78,
      free_episodes: 14,
    },
    [
      (:fake_dating, 1), (:rivalry, 1), (:enemies_to_lovers, 2), (:comedy, 5),
      (:love_triangle, 30), (:infidelity, 46), (:terminal_illness, 61),
    ],
  ),
  tagged(
    Listing {
      id: "ten-ring",
      title: "Ten Ring",
      creator: "Pyo Seung-ah",
      blurb: "The worst archery club in the country gets a transfer student who has never missed, and refuses to shoot.",
      episodes: 120,
      free_episodes: 32,
    },
    [
      (:sports, 1), (:school, 1), (:friendship, 2), (:rivalry, 6),
      (:bullying, 23), (:mentorship, 35), (:slow_burn, 70),
    ],
  ),
  tagged(
    Listing {
      id: "cat-landlord",
      title: "My Landlord Is a Cat",
      creator: "Nabi",
      blurb: "The old lady left the house to her cat. The rent is two sardines, and the rules are not negotiable.",
      episodes: 64,
      free_episodes: 64,
    },
    [
      (:pets, 1), (:comedy, 1), (:found_family, 3), (:food, 12),
      (:slow_burn, 33), (:animal_death, 62),
    ],
  ),
  tagged(
    Listing {
      id: "museum-job",
      title: "The Celadon Job",
      creator: "Ma Tae-o",
      blurb: "Four retired thieves set out to steal eleven national treasures from abroad, and mail them home.",
      episodes: 58,
      free_episodes: 9,
    },
    [
      (:heist, 1), (:comedy, 2), (:friendship, 2), (:trickery, 5),
      (:secret_identity, 26), (:betrayal, 44), (:terminal_illness, 50),
    ],
  ),
  tagged(
    Listing {
      id: "dear-unit",
      title: "Dear Unit 7",
      creator: "Cha Eun-sol",
      blurb: "A care robot that's due for recycling has one errand left: a letter, and an address that no longer exists.",
      episodes: 42,
      free_episodes: 16,
    },
    [
      (:androids, 1), (:adventure, 2), (:friendship, 3), (:pets, 9),
      (:dementia, 20), (:death_of_a_lead, 41),
    ],
  ),
  tagged(
    Listing {
      id: "hanyang-dead",
      title: "The Dead of Hanyang",
      creator: "Gu Cheol",
      blurb: "The gates of the capital close at dusk. Tonight the night watch is on the wrong side of them.",
      episodes: 98,
      free_episodes: 11,
    },
    [
      (:zombies, 1), (:joseon, 1), (:death, 1), (:gore, 2), (:survival, 2),
      (:court_intrigue, 18), (:conspiracy, 39), (:betrayal, 55), (:death_of_a_lead, 74),
    ],
  ),
  tagged(
    Listing {
      id: "shaman-intern",
      title: "Shaman by Correspondence",
      creator: "Bang Ul",
      blurb: "The spirits have chosen a high school senior. She has asked whether they could wait until after the exams.",
      episodes: 80,
      free_episodes: 22,
    },
    [
      (:shamans, 1), (:school, 1), (:comedy, 2), (:ghosts, 4),
      (:friendship, 7), (:dokkaebi, 21), (:horror, 45), (:love_triangle, 52),
    ],
  ),
  tagged(
    Listing {
      id: "winter-letters",
      title: "Letters from Gangneung",
      creator: "Seol Hwa",
      blurb: "A bookseller finds notes in the margins of her secondhand stock, and begins to write back.",
      episodes: 36,
      free_episodes: 8,
    },
    [
      (:slow_burn, 1), (:mystery, 2), (:workplace, 3), (:pets, 6),
      (:secret_identity, 19), (:ghosts, 30),
    ],
  ),
  tagged(
    Listing {
      id: "tower-delivery",
      title: "Tower Delivery",
      creator: "Kim Ppalli",
      blurb: "A hundred floors of monsters, and someone at the top has ordered fried chicken. Thirty minutes or it's free.",
      episodes: 132,
      free_episodes: 45,
    },
    [
      (:dungeons, 1), (:food, 1), (:comedy, 2), (:rivalry, 14),
      (:found_family, 37), (:time_loop, 76), (:conspiracy, 101),
    ],
  ),
  tagged(
    Listing {
      id: "glass-heiress",
      title: "The Glass Heiress",
      creator: "Do Yu-ri",
      blurb: "She spent twelve years becoming the perfect secretary to the family that ruined hers.",
      episodes: 88,
      free_episodes: 5,
    },
    [
      (:revenge, 1), (:secret_identity, 1), (:workplace, 2), (:office_romance, 17),
      (:infidelity, 28), (:murder, 53), (:betrayal, 69), (:suicide, 80),
    ],
  ),
  tagged(
    Listing {
      id: "tiger-post",
      title: "The Tiger's Postman",
      creator: "San Gun",
      blurb: "Back when tigers smoked pipes, one of them hired a boy to carry his apologies to everyone he had frightened.",
      episodes: 70,
      free_episodes: 28,
    },
    [
      (:folklore, 1), (:joseon, 1), (:adventure, 2), (:mentorship, 3),
      (:dokkaebi, 11), (:gumiho, 24), (:trickery, 32), (:animal_death, 68),
    ],
  ),
  tagged(
    Listing {
      id: "rooftop-radio",
      title: "Rooftop Radio",
      creator: "Byeol",
      blurb: "Every night at two, a pirate station plays one song for one person. Tonight it says her name.",
      episodes: 52,
      free_episodes: 19,
    },
    [
      (:music, 1), (:school, 2), (:slow_burn, 3), (:mystery, 3),
      (:friendship, 8), (:time_loop, 27), (:terminal_illness, 39),
    ],
  ),
]
