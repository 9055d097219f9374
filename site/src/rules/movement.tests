import random
import ./helpers { straight }
import ./vector { Vector }
import ./walker { Plan, Walker }

fn at(x: F64, y: F64, plan: Plan = :rest(1h)) -> Walker {
  Walker { position: Vector { x, y }, platform: :one, plan }
}

fn crowd_of(take walkers: List<Walker>) -> Crowd { Crowd { walkers, rng: random.new(1) } }

fn run_for(edit crowd: Crowd, time: Duration) -> List<(Int, Int)> {
  var pairs = List<(Int, Int)>()
  for _ in 0..time / 20ms {
    for collision in advance(edit crowd, 20ms, []) {
      pairs.push((collision.mover, collision.other))
    }
  }

  pairs
}

test "two who walk into each other collide once, and step apart" {
  var crowd = crowd_of([
    at(200.0, 300.0, :nudged(straight(:person(1)))),
    at(400.0, 300.0, :nudged(straight(:person(0)))),
  ])
  expect run_for(edit crowd, 2s).size == 1
  expect crowd.walkers[0].position.distance_to(crowd.walkers[1].position) > 80.0
}

test "a nudged traveler hits whoever is in the way, and goes no farther" {
  var crowd =
    crowd_of([at(200.0, 300.0, :nudged(straight(:person(2)))), at(400.0, 330.0), at(600.0, 300.0)])
  expect run_for(edit crowd, 4s) == [(0, 1)]
}

test "a reader walks into someone whom a stroller goes round" {
  beyond = Vector { x: 400.0, y: 300.0 }
  var reading = crowd_of([at(200.0, 300.0, :drift(beyond)), at(300.0, 300.0)])
  expect run_for(edit reading, 3s) == [(0, 1)]

  var strolling = crowd_of([at(200.0, 300.0, :stroll(beyond)), at(300.0, 300.0)])
  expect run_for(edit strolling, 9s).is_empty()
  expect strolling.walkers[0].position.distance_to(beyond) < 1.0
}

test "someone who has gone through their door can't be hit" {
  var crowd = crowd_of([at(120.0, 200.0, :board), at(700.0, 150.0, :nudged(straight(:person(0))))])
  expect run_for(edit crowd, 4s).is_empty()
  expect not crowd.walkers[0].is_here()
  expect crowd.walkers[1].plan is :rest(_)
}

test "nobody overlaps another, and only those who are about to can collide" (seed: u16) {
  var crowd = Crowd { rng: random.new(seed) }
  for who in 0..4 {
    position = strolling.quiet_spot(edit crowd)
    crowd.walkers.push(Walker {
      position,
      platform: :two,
      plan: :nudged(straight(:person((who + 1) % 4))),
    })
  }

  var collision_count = 0
  for _ in 0..150 {
    pairs = run_for(edit crowd, 20ms)
    collision_count += pairs.size
    for a, walker in crowd.walkers {
      for b in 0..a {
        gap = walker.position.distance_to(crowd.walkers[b].position)
        expect gap >= 40.0

        // A stride is under 4, and a step back is under 2.
        expect pairs.count(pair => pair == (a, b) or pair == (b, a))
          <= if gap < 46.0 { 1 } else { 0 }
      }
    }
  }

  expect collision_count > 0
}

test "strollers go on using the whole hall, and don't gather in the middle" {
  var crowd = crowd_of(List.filled_by(10, i => at(210.0 + 60.0 * F64(i), 400.0, :rest(0s))))
  expect run_for(edit crowd, 1m).is_empty()
  xs = crowd.walkers.map(walker => walker.position.x)
  expect xs.count(x => x < 300.0) >= 2 and xs.count(x => x > 660.0) >= 2
}
