// Where new passengers appear, and which trains they're for.
import ./crowd { Crowd }
import ./hall
import ./shift { Wave }
import ./strolling
import ./timetable { Platform }
import ./vector { Vector }
import ./walker { Walker }

const lane_width = 110.0
const fanning_out = 1.6

// The first wave is already standing about, and later ones walk in from the street side by side.
pub fn bring_in(edit crowd: Crowd, wave: Wave, platforms: [Platform]) {
  claim crowd.walkers.size == (old crowd.walkers.size) + wave.parties.sum()
  claim every who, walker in old crowd.walkers { identical(crowd.walkers[who], walker) }

  count = wave.parties.sum()

  // A lane decides the platform and the newspaper too, and they go to the newcomers in any order.
  var lanes = List.filled_by(count, lane => Int(lane))
  crowd.rng.shuffle(edit lanes)
  for lane in lanes {
    var walker = Walker {
      position: strolling.quiet_spot(edit crowd),
      platform: platforms[lane % platforms.size],
      is_reading: lane >= count - wave.readers,
      plan: :rest(1ms * crowd.rng.between(500, 4000)),
    }

    if wave.at > 0s {
      (middle, offset) = (hall.width / 2.0, (F64(lane) - F64(count - 1) / 2.0) * lane_width)
      depth = F64(crowd.rng.between(330, 550))
      walker.position = Vector { x: middle + offset, y: hall.street_y }
      walker.plan = :enter(Vector { x: middle + offset * fanning_out, y: depth })
    }

    crowd.walkers.push(walker)
  }
}
