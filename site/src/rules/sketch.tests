import math { pi }
import random
import ./aim { forecast, line_of }
import ./helpers { bumps, first_bumped, point, row, scattered, straight, via }
import ./station { Station, pose, tags_read }
import ./walker { Route, Target }

fn trace_out(station: Station, hand: [Vector]) -> Sketch {
  var line = Sketch(hand[0])
  for i in 1..hand.size {
    end = aim.target_at(station, :over(hand[i - 1], none))
    lane = if end == :person(0) {
      []
    } else {
      line_of(station, 0, aim.as_drawn(station, 0, line, end).route)
    }

    line.extend(hand[i], lane, aim.scene_around(station, 0))
  }

  line
}

// The route that Ada gets if the pointer passes through these points and is let go at the last.
fn drawn(station: Station, hand: [Vector]) -> Route {
  end = aim.target_at(station, :over(hand[hand.size - 1], none))
  aim.as_drawn(station, 0, trace_out(station, hand), end).route
}

// A hand's way from corner to corner, in moves no longer than `stride`.
fn strokes(corners: [(F64, F64)], stride: F64) -> List<Vector> {
  var hand: List<Vector> = [point(corners[0].0, corners[0].1)]
  for (x, y) in corners[1..] {
    (from, to) = (hand[hand.size - 1], point(x, y))
    count = (from.distance_to(to) / stride).ceil().to_int_clamped(1, 10_000)
    for i in 1..=count { hand.push(from + (to - from) * F64(i) / F64(count)) }
  }

  hand
}

fn shaken(hand: [Vector], by: F64, edit rng: random.Rng) -> List<Vector> {
  hand.map(at => at + point(rng.float() - 0.5, rng.float() - 0.5) * 2.0 * by)
}

fn length(line: [Vector]) -> F64 {
  List.filled_by(line.size - 1, i => line[i].distance_to(line[i + 1])).sum()
}

test "a straight drag meets the one in the middle, and an arc passes them" {
  var station = pose(tags_read(row))
  direct = drawn(station, strokes([(280.0, 238.0), (680.0, 238.0)], each(3.0, 400.0)))
  expect direct == straight(:person(2)) and forecast(station, 0, direct).meeting == :blocked(1)
  var blocked = copy station
  blocked.nudge(0, direct)
  expect bumps(blocked.advance(3s)) == [:bump(0, 1, :joins, [])]
  expect blocked.threads()[..3] == [3, 2, 0]

  side = each(-100.0, 100.0)
  arc = List.filled_by(
    41,
    i => point(280.0 + 10.0 * F64(i), 260.0 + side * (pi * F64(i) / 40.0).sin()),
  )
  route = drawn(station, arc)
  expect forecast(station, 0, route).meeting == :bump(2, :splits)
  station.nudge(0, route)
  expect bumps(station.advance(3s)) == [:bump(0, 2, :splits, [0, 2])]
  expect station.threads()[..3] == [0, 3, 2]
}

test "dragging back rubs the line out, at any speed, a little to one side or through someone" {
  station = pose(tags_read([(200.0, 260.0), (each(440.0, 800.0), 260.0)]))
  (stride, aside) = (each(1.0, 7.0, 40.0, 300.0), each(0.0, 15.0))
  hand = strokes(
    [(200.0, 260.0), (500.0, 260.0), (500.0, 260.0 + aside), (350.0, 260.0 + aside)],
    stride,
  )
  expect drawn(station, hand) == straight(:spot(point(350.0, 260.0 + aside)))
}

test "rubbing out goes back round a corner, and drawing can start again from there" {
  station = pose(tags_read([(200.0, 260.0)]))
  out: List<(F64, F64)> = [(200.0, 260.0), (500.0, 260.0), (500.0, 500.0)]
  hand = strokes(out + [(500.0, 260.0), (350.0, 260.0), (350.0, 450.0)], each(2.0, 25.0, 300.0))
  expect drawn(station, hand) is Route { bends: [corner], .. }
    and corner.distance_to(point(350.0, 260.0)) < 15.0
}

test "a line that crosses itself, or turns back beside itself, isn't rubbed out" {
  station = pose(tags_read([(200.0, 260.0)]))
  turns: List<(F64, F64)> = if each(true, false) {
    [(500.0, 360.0), (400.0, 360.0), (400.0, 160.0)]
  } else {
    [(500.0, 300.0), (300.0, 300.0)]
  }

  hand = strokes([(200.0, 260.0), (500.0, 260.0)] + turns, each(2.0, 25.0))
  expect length(line_of(station, 0, drawn(station, hand))) > 0.93 * length(hand)
}

test "a sharp turn is kept, though it heads back toward the walker" {
  station = pose(tags_read([(200.0, 260.0)]))
  (press_y, angle) = (each(211.0, 260.0), each(30.0, 45.0, 70.0) * pi / 180.0)
  end = (800.0 - 350.0 * angle.cos(), 240.0 + 350.0 * angle.sin())
  hand = strokes([(200.0, press_y), (800.0, 240.0), end], each(1.0, 7.0, 25.0, 60.0))
  expect drawn(station, hand) is Route { bends: [corner, ..], .. } and corner.x > 740.0
}

// Ada and a few others, and a drag that begins anywhere from her mark to the end of her name plate.
// It has up to three stretches, and may end with a small hook or on someone's face.
fn any_drag(edit rng: random.Rng, stride: F64) -> (Station, List<Vector>) {
  spots = scattered(edit rng, rng.between(1, 5), 1).map(((x, y)) => (2.0 * x - 700.0, y - 100.0))
  (x, y) = spots[0]
  var corners: List<(F64, F64)> = [(x + F64(rng.between(-60, 60)), y + F64(rng.between(-90, 40)))]
  for _ in 0..rng.between(1, 3) {
    corners.push((F64(rng.between(80, 880)), F64(rng.between(190, 540))))
  }

  (last, other) = (corners[corners.size - 1], spots[spots.size - 1])
  match rng.below(3) {
    0 => corners.push((last.0 + F64(rng.between(-30, 30)), last.1 + F64(rng.between(-30, 30))))
    1 => corners.push((other.0, other.1 - 49.0))
    else => {}
  }

  (pose(tags_read(spots)), strokes(corners, stride))
}

// How far Ada is sent if the pointer is let go at its last point, as a spot.
fn length_walked(station: Station, hand: [Vector]) -> F64 {
  end = Target.spot(hand[hand.size - 1])
  length(line_of(station, 0, aim.as_drawn(station, 0, trace_out(station, hand), end).route))
}

// A hand that's back within this of where it had been has left no return trip.
const sidestep = 45.0

test "wherever a drag began, coming back along the lane that's shown rubs it out" (seed: u16) {
  var rng = random.new(seed)
  stride = 2.0 + 40.0 * rng.float()
  (station, out) = any_drag(edit rng, stride)
  route = drawn(station, out)
  if route.end == :person(0) { return }  // That shows no lane.

  lane = strokes(line_of(station, 0, route).map(at => (at.x, at.y)), stride)
  kept = 1 + rng.below(lane.size)
  if length(lane[kept - 1..]) < 100.0 { return }
  back = shaken(lane[kept - 1..lane.size - 1].reversed(), 3.0 * rng.float(), edit rng)
  expect length_walked(station, out + back) < length(lane[..kept]) + sidestep
}

test "so does retracing the stroke" (seed: u16) {
  var rng = random.new(seed)
  stride = 2.0 + 40.0 * rng.float()
  (station, out) = any_drag(edit rng, stride)

  // A stroke that has already rubbed out some of itself isn't all there to retrace.
  line = trace_out(station, out)
  if length(line.stroke) < length(out) - sidestep { return }
  kept = 1 + rng.below(out.size)
  back = shaken(out[kept - 1..].reversed(), 3.0 * rng.float(), edit rng)
  expect length_walked(station, out + back) < length([station.seen_at(0)] + out[..kept]) + sidestep
}

test "a shaky hand draws a straight line" (seed: u16) {
  var rng = random.new(seed)
  hand = strokes([(200.0, 260.0), (600.0, 330.0)], 2.0 + 20.0 * rng.float())
  expect drawn(pose(tags_read([(200.0, 280.0)])), shaken(hand, 4.0, edit rng)).bends.is_empty()
}

test "a swerve that's no larger than a wobble is kept if it misses someone, or the steam" {
  swerve = strokes([(100.0, 319.0), (270.0, 311.0), (450.0, 319.0)], 5.0)
  expect drawn(pose(tags_read([(100.0, 319.0)])), swerve).bends.is_empty()
  for station in [
    pose(tags_read([(100.0, 319.0), (270.0, 355.0)])),
    pose(tags_read([(100.0, 319.0)]), clock: 3s),
  ] {
    expect forecast(station, 0, drawn(station, swerve))
      == aim.Forecast { meeting: :clear, steam: none }
  }
}

test "however closely a clear line brushes past people, its route hits none of them" (seed: u16) {
  var rng = random.new(seed)
  corners = scattered(edit rng, 4, 1).map(((x, y)) => (x, y - 150.0))
  hand = shaken(strokes(corners, 3.0 + 30.0 * rng.float()), 8.0 * rng.float(), edit rng)

  // Bystanders stand as near to the line as they can. Bruno may be at its end.
  var spots: List<(F64, F64)> = [(hand[0].x, hand[0].y)]
  last = hand[hand.size - 1]
  if rng.chance(0.5) and last.distance_to(hand[0]) > 80.0 { spots.push((last.x, last.y + 22.0)) }
  has_target = spots.size == 2
  for _ in 0..60 {
    angle = rng.float() * 2.0 * pi
    feet = hand[rng.below(hand.size)] + point(angle.cos(), angle.sin()) * 41.0
    gaps = List.filled_by(
      hand.size - 1,
      i => feet.distance_to(feet.nearest_between(hand[i], hand[i + 1])),
    )
    if gaps.all(gap => gap > 40.0) and spots.all(((x, y)) => feet.distance_to(point(x, y)) > 40.0) {
      spots.push((feet.x, feet.y))
    }
  }

  station = pose(tags_read(spots))
  end: Target = if has_target { :person(1) } else { :spot(last) }
  route = aim.as_drawn(station, 0, trace_out(station, hand), end).route
  expect first_bumped(station, route, 20ms) == if has_target { some(1) } else { none }
}

test "a route starts from where the traveler now stands, and doesn't go back for the line" {
  hand = strokes([(200.0, 240.0), (280.0, 240.0), (380.0, 340.0), (380.0, 500.0)], 100.0)
  line = trace_out(pose(tags_read([(200.0, 260.0)])), hand)
  end = Target.spot(point(380.0, 500.0))
  expect aim.as_drawn(pose(tags_read([(320.0, 290.0)])), 0, line, end).route
    == via([(380.0, 340.0)], end)
  expect aim.as_drawn(pose(tags_read([(100.0, 260.0)])), 0, line, end).route
    == via([(280.0, 240.0), (380.0, 340.0)], end)
}

test "whatever strays off the floor is pulled onto it" {
  station = pose(tags_read([(200.0, 260.0)]))
  hand = strokes([(200.0, 260.0), (200.0, -50.0), (1200.0, -50.0), (1200.0, 900.0)], 2000.0)
  expect drawn(station, hand) == via([(200.0, 150.0), (915.0, 150.0)], :spot(point(915.0, 580.0)))
}

test "a minute of scribbling keeps few points, and the forecast still holds" {
  set_time_limit(120s)
  station = pose(tags_read(row + [(480.0, 480.0)]))
  hand = List.filled_by(3600, i => {
    point(
      480.0 + 440.0 * (F64(i) * 0.07 - 0.47).sin(),
      360.0 + 230.0 * (F64(i) * 0.113 - 0.45).sin(),
    )
  })

  line = trace_out(station, hand)
  expect line.points().size <= 200 and line.points().last() == hall.nearest_on_floor(hand[3599])
  route = drawn(station, hand)
  expect forecast(station, 0, route).meeting is :blocked(named) | :bump(named, _)
    and first_bumped(station, route, 20ms) == named
}
