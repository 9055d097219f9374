// What the player can see of the floor around one traveler. Routes are judged by this alone, so
// they can't give away a tag or anyone who's hidden.
import ./crowd { hair, walk_until_contact }
import ./vector { Vector }

pub data Bystander { who: Int, feet: Vector }

pub data Scene { bystanders: List<Bystander> }

// The first person that someone would run into by walking from point to point.
pub fn Scene.first_met(self, line: [Vector]) -> Int? {
  for i in 1..line.size {
    (from, to) = (line[i - 1], line[i])
    var first: Int? = none, nearest = from.distance_to(to)
    for other in @bystanders {
      walk = walk_until_contact(from, to, other.feet) else continue
      if walk < nearest - hair { (first, nearest) = (other.who, walk) }
    }

    if first is not none { return first }
  }

  none
}
