// What the player can see of the floor around one traveler. Routes are judged by this alone, so
// they can't give away a tag or anyone who's hidden.
import ./contact { hair, walk_until_contact }
import ./steam { Vent }
import ./vector { Vector }

pub data Bystander { who: Int, feet: Vector }

pub data Scene { bystanders: List<Bystander>, vents: List<Vent> }

// The first person that a walk runs into, and any steam that it's in before then.
pub data Encounter { who: Int? = none, steam: Vent? = none }

pub fn Scene.walk(self, line: [Vector]) -> Encounter {
  claim if result.who is some(who) {
    any other in @bystanders { other.who == who }
  }

  var found = Encounter {}
  for i in 1..line.size {
    (from, to) = (line[i - 1], line[i])
    var nearest = from.distance_to(to)
    for other in @bystanders {
      walk = walk_until_contact(from, to, other.feet) else continue
      if walk < nearest - hair { (found.who, nearest) = (other.who, walk) }
    }

    if found.steam is none {
      stop = from + (to - from).limited_to(nearest)
      found.steam =
        @vents.first_where(vent => vent.threatens(vent.center.nearest_between(from, stop)))
    }

    if found.who is not none { break }
  }

  found
}

// Tidying may take a line clear of a bystander or the steam, but never into one.
pub fn Scene.is_harmless(self, tidied: [Vector], drawn: [Vector], target: Int? = none) -> Bool {
  (after, before) = (@walk(tidied), @walk(drawn))
  was_blocked = before.who is not none and before.who != target
  (after.who == before.who or (was_blocked and (after.who is none or after.who == target)))
    and (after.steam is none or before.steam is not none)
}
