// What everyone packed, and what comes of it.
import icons { Drawing }
import ../rules/cast { Character }

// `if_right` is the ending for the item's owner, and `if_wrong` is for anyone else who unpacks it.
pub data Story { errand: Text, item: Text, icon: Drawing, if_right: Text, if_wrong: Text }

pub table story_of(character: Character) -> Story {
  :ada   => Story {
    errand: "to watch the eclipse",
    item: "telescope",
    icon: icons.telescope,
    if_right: "Both minutes of it were perfect.",
    if_wrong: "The neighbors have drawn their curtains.",
  }
  :bruno => Story {
    errand: "to cater a wedding",
    item: "three-tier cake",
    icon: icons.cake,
    if_right: "Not one sugar rose was out of place.",
    if_wrong: "It is now a two-tier cake.",
  }
  :cleo  => Story {
    errand: "to do a magic show",
    item: "two rabbits",
    icon: icons.rabbit,
    if_right: "The hat has never had such applause.",
    if_wrong: "By Tuesday there were eleven.",
  }
  :dev   => Story {
    errand: "to play Hamlet",
    item: "spare skull",
    icon: icons.skull,
    if_right: "The skull got the best reviews.",
    if_wrong: "The police have been very understanding.",
  }
  :edith => Story {
    errand: "to be crowned",
    item: "crown",
    icon: icons.crown,
    if_right: "Long may she reign.",
    if_wrong: "People keep asking for knighthoods.",
  }
  :femi  => Story {
    errand: "to headline a festival",
    item: "guitar",
    icon: icons.guitar,
    if_right: "There were four encores.",
    if_wrong: "Three chords have been learned, loudly.",
  }
  :gus   => Story {
    errand: "to open a fish stall",
    item: "enormous haddock",
    icon: icons.fish,
    if_right: "It sold before breakfast.",
    if_wrong: "It had been a long, warm journey.",
  }
  :hana  => Story {
    errand: "to fight a duel",
    item: "pair of swords",
    icon: icons.swords,
    if_right: "The other party has apologized.",
    if_wrong: "The bread has never been so well sliced.",
  }
  :ivo   => Story {
    errand: "to win a vegetable show",
    item: "prize carrot",
    icon: icons.carrot,
    if_right: "The judges wept.",
    if_wrong: "It made a very fine soup.",
  }
  :juno  => Story {
    errand: "to climb a mountain",
    item: "tent",
    icon: icons.tent,
    if_right: "The view was worth it.",
    if_wrong: "It will not go back in its bag.",
  }
  :kofi  => Story {
    errand: "to defend a weightlifting title",
    item: "dumbbells",
    icon: icons.dumbbell,
    if_right: "A new county record.",
    if_wrong: "That explains the walk from the station.",
  }
  :lola  => Story {
    errand: "to paint the sunset",
    item: "oil paints",
    icon: icons.palette,
    if_right: "The sunset held quite still.",
    if_wrong: "Everything else is now ultramarine.",
  }
  :milo  => Story {
    errand: "to enter a very slow race",
    item: "tortoise",
    icon: icons.turtle,
    if_right: "It is expected to finish in May.",
    if_wrong: "It has made a break for the door. No rush.",
  }
  :nell  => Story {
    errand: "to meet another spy",
    item: "secret plans",
    icon: icons.scroll_text,
    if_right: "She was never there.",
    if_wrong: "A man in a raincoat waits across the road.",
  }
  :otto  => Story {
    errand: "to join a marching band",
    item: "bass drum",
    icon: icons.drum,
    if_right: "They could hear him in the next town.",
    if_wrong: "The hotel has suggested another hotel.",
  }
  :priya => Story {
    errand: "to launch a satellite",
    item: "small rocket",
    icon: icons.rocket,
    if_right: "It passes over every evening at six.",
    if_wrong: "The room now has a skylight.",
  }
  :quinn => Story {
    errand: "to become a pirate",
    item: "parrot",
    icon: icons.bird,
    if_right: "The parrot handled the interview.",
    if_wrong: "It has taught the children several words.",
  }
  :rosa  => Story {
    errand: "to plant a garden",
    item: "magic beanstalk",
    icon: icons.sprout,
    if_right: "It is already above the clouds.",
    if_wrong: "A giant has called about the noise.",
  }
  :sven  => Story {
    errand: "to moor a ship",
    item: "anchor",
    icon: icons.anchor,
    if_right: "The ship is just where he left it.",
    if_wrong: "Nobody is going anywhere for a while.",
  }
  :tariq => Story {
    errand: "to relight a lighthouse",
    item: "giant light bulb",
    icon: icons.lightbulb,
    if_right: "The ships send their thanks.",
    if_wrong: "Every moth in the county has come.",
  }
  :una   => Story {
    errand: "to finish a dinosaur",
    item: "missing bone",
    icon: icons.bone,
    if_right: "It finally stands up.",
    if_wrong: "Nine dogs are waiting in the lobby.",
  }
  :vera  => Story {
    errand: "to lie low for a while",
    item: "stolen diamond",
    icon: icons.gem,
    if_right: "Nobody suspects a thing.",
    if_wrong: "The same one is on all the front pages.",
  }
  :wen   => Story {
    errand: "to open a haunted hotel",
    item: "family ghost",
    icon: icons.ghost,
    if_right: "It's booked solid until spring.",
    if_wrong: "It is no trouble, apart from the wailing.",
  }
  :xavi  => Story {
    errand: "to enter a pet show",
    item: "champion cat",
    icon: icons.cat,
    if_right: "Best in show, and it knows.",
    if_wrong: "It has taken the bed.",
  }
}

expect Set.of(Character.all.map(character => story_of(character).item)).size == Character.all.size
