// Posing a crowd for a test. That needs a station's private fields, which this file may use though
// no build includes it. `pose` does it, and the three functions after that write common parts.

// One traveler in a scene, who has left if they have no spot. `holds` is the owner of their bag.
pub data Part { at: (F64, F64)?, holds: Int, is_read: Bool = false, platform: Platform = :two }

// Ada, Bruno, Cleo and so on stand still in these parts, and nobody else is here or due. Nobody
// who's hidden has a thread. The trains at platforms 1 and 4 leave in two minutes. At noon, the
// vent at (270, 410) hisses when the clock reaches 2 seconds, and billows from 6 to 10.
pub fn pose(
  parts: [Part],
  shift: Shift = :noon,
  clock: Duration = 0s,
  two_leaves_in: Duration = 40s,
  three_leaves_in: Duration = 35s,
  peeks: Int = most_peeks,
  seed: Int = 1,
) -> Station {
  var luggage = Luggage(:in_order), walkers = List<Walker>()
  luggage.admit([parts.size])
  for who, part in parts {
    for other in who + 1..parts.size {
      if luggage.unpack(other) == part.holds { luggage.bump(who, other) }
    }

    expect luggage.unpack(who) == part.holds
    walkers.push(match part.at {
      some((x, y)) => Walker { position: Vector { x, y }, platform: part.platform, plan: :rest(1h) }
      none => Walker { position: hall.top_left, platform: part.platform, plan: :gone }
    })

    if part.is_read and not is_hidden(walkers[who], shift, clock) { luggage.peek(who) }
  }

  Station {
    shift,
    cast: Character.all,
    crowd: Crowd { walkers, rng: random.new(seed) },
    timetable: Timetable([2m, two_leaves_in, three_leaves_in, 2m]),
    clock,
    waves_due: [],
    luggage,
    nerve: peek_recovery * peeks,
  }
}

// Each has the next one's bag, and the last has Ada's. With under three spots, the rest have left.
pub fn tags_unread(spots: [(F64, F64)]) -> List<Part> {
  count = max(spots.size, 3)
  List.filled_by(count, who => Part { at: spots.get(who), holds: (who + 1) % count })
}

// Ada and Cleo have each other's bags, and the others make a second loop. Cleo is for platform 3,
// so she leaves first. With under four spots, the rest have left.
pub fn tags_read(spots: [(F64, F64)]) -> List<Part> {
  count = max(spots.size, 4)
  List.filled_by(count, who => Part {
    at: spots.get(who),
    holds: match who {
      0 => 2
      1 => 3
      2 => 0
      else => if who + 1 < count { who + 1 } else { 1 }
    },
    is_read: true,
    platform: if who == 2 { :three } else { :two },
  })
}

// Ada is known to have her own bag, and the others have each other's. With under three spots, the
// rest have left.
pub fn ada_has_her_own(spots: [(F64, F64)]) -> List<Part> {
  count = max(spots.size, 3)
  List.filled_by(count, who => Part {
    at: spots.get(who),
    holds: if who == 0 { 0 } else { 1 + who % (count - 1) },
    is_read: who == 0,
  })
}

// Gives someone a plan that the player couldn't.
pub fn set_plan(edit station: Station, who: Int, plan: walker.Plan) {
  station.crowd.walkers[who].plan = plan
}

// The owner of the bag that each traveler holds, which the player can't see.
pub fn real_bags(station: Station) -> List<Int> {
  List.filled_by(station.threads().size, who => station.luggage.unpack(who))
}

// Exchanges two bags without a bump.
pub fn swap_in_secret(edit station: Station, a: Int, b: Int) { station.luggage.bump(a, b) }
