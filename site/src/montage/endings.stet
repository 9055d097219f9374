// How a finished shift turned out, for each traveler and for the player.
import ../rules/cast { Character }
import ../rules/station { Station }
import ../rules/timetable { Platform }
import ./stories { story_of }

pub data Ending { key traveler: Character, bag_owner: Character, platform: Platform }

// These are in order of platform, and there are none until the shift is over.
pub fn of(station: Station) -> List<Ending> {
  claim result.size == if station.is_over() { station.bags().size } else { 0 }
  claim if station.is_over() {
    every who, bag in station.bags() {
      any ending in result {
        ending.traveler == station.cast[who] and ending.bag_owner == station.cast[bag]
      }
    }
  }

  var all = List<Ending>()
  for who, owner in station.unpacked() {
    platform = station.walker(who).platform
    all.push(Ending { traveler: station.cast[who], bag_owner: station.cast[owner], platform })
  }

  all.sorted_by(ending => ending.platform.number())
}

pub fn Ending.is_right(self) -> Bool { @traveler == @bag_owner }

pub fn Ending.setup(self) -> Text {
  "{@traveler.first_name} went to {@platform.destination} {story_of(@traveler).errand}, and unpacked…"
}

pub fn Ending.contents(self) -> Text {
  item = story_of(@bag_owner).item
  if @is_right() { "the {item}" } else { "{@bag_owner.first_name}'s {item}" }
}

pub fn Ending.punchline(self) -> Text {
  story = story_of(@bag_owner)
  if @is_right() { story.if_right } else { story.if_wrong }
}

pub fn score(all: [Ending]) -> Int { all.count(ending => ending.is_right()) }

// Half of the bags earn one star, three quarters earn two, and only all of them earn three.
pub fn stars(right: Int, total: Int) -> Int {
  [2, 3, 4].count(quarters => right * 4 >= total * quarters)
}
