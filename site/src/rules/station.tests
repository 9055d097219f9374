import math { pi }
import ./advice
import ./aim
import ./demo
import ./helpers { bumps, spaced_out, straight }
import ./tangle

expect pose(tags_read([(100.0, 200.0), (300.0, 200.0), (500.0, 200.0)])).threads() == [2, 3, 0, 1]

test "everyone starts with the wrong bag, and nothing is known" {
  station = Station(each(Shift.all), 1, each(:in_order, :shuffled(1)))
  for who in station.in_sight() {
    expect station.luggage.unpack(who) != who and station.threads()[who] is none
  }

  expect station.unpacked().is_empty()
}

test "peeks run out and come back, and a known tag costs none" {
  var station = Station(:evening, 1, :in_order)
  expect station.peek(0) and not station.peek(0)
  expect station.peek(1) and station.peek(2) and station.peek(3)
  expect not station.peek(4) and station.threads()[4] is none
  _ = station.advance(2s)
  expect station.peek(4) and not station.peek(5)
}

test "peeks don't come back while a door is held" {
  var station = Station(:evening, 1, :in_order)
  _ = station.advance(11s)
  expect station.peek(station.in_sight()[0])
  station.toggle_door(:one)
  _ = station.advance(5s)
  expect station.peeks_left() == 3
}

test "a bump along a thread hands a bag back, and its owner goes to the train" {
  var station = Station(:dawn, 1, :in_order)
  _ = station.peek(0)
  station.nudge(0, straight(:person(1)))
  expect bumps(station.advance(20s)) == [:bump(0, 1, :splits, [1])]
  expect station.threads() == [none, 1, none]
  expect station.in_sight() == [0, 2]
}

test "someone who has their own bag with its tag unread doesn't give that away" {
  var station = Station(:dawn, 1, :in_order)
  station.nudge(0, straight(:person(1)))
  expect bumps(station.advance(20s)) == [:bump(0, 1, :unsure, [])]
  expect station.luggage.unpack(1) == 1
  expect station.in_sight() == [0, 1, 2]
}

test "once the whistle has blown, its passengers can't be turned aside" {
  var station = Station(:dawn, 1, :in_order)
  expect station.advance(80s) == [:arrival(4), :whistle(:one)]
  late = station.in_sight().filter(who => station.walker(who).platform == :one)
  expect late.size == 2
  station.nudge(late[0], straight(:spot(hall.bottom_right)))
  expect station.walker(late[0]).plan is :run
}

test "a shift that's left alone ends soon after its last train, with one bag each" {
  shift = each(Shift.all)
  var station = Station(shift, each(0..10), :in_order)
  _ = station.advance(shift.departures()[3] + 20s)
  expect station.is_over()
  expect station.unpacked().sorted() == List.filled_by(shift.headcount(), who => Int(who))
}

test "steam takes a thread, and it doesn't come back when the steam clears" {
  var station = pose(tags_unread([(270.0, 500.0), (370.0, 410.0)]))
  expect station.peek(0) and station.peek(1)
  _ = station.advance(5.9s)
  expect station.threads()[0] == 1

  _ = station.advance(0.2s)
  expect station.threads()[0] is none and station.threads()[1] == 2
  expect not station.peek(0) and not station.can_nudge(0)
  expect station.seen_at(0) == Vector { x: 270.0, y: 410.0 }

  _ = station.advance(4s)
  expect station.threads()[0] is none and station.peek(0)
}

test "a bump in the steam swaps bags like any other, but the player only hears it" {
  var station = pose(tags_unread([(200.0, 410.0), (340.0, 410.0)]))
  _ = station.advance(5.9s)
  _ = station.peek(0)
  station.nudge(0, straight(:person(1)))
  expect station.advance(1s) == [:muffled_bump]
  expect station.luggage.unpack(0) == 2 and station.luggage.unpack(1) == 1
  expect station.threads().all(thread => thread is none)
}

test "no thread survives a bump that's only heard, even one just as the steam rises" {
  var station = pose(tags_unread([(270.0, 500.0), (270.0, 543.0)]))
  expect station.peek(0)
  if each(false, true) { expect station.peek(1) }
  _ = station.advance(5.98s)
  station.nudge(1, straight(:person(0)))
  expect station.advance(20ms) == [:muffled_bump]
  expect station.is_in_sight(1) and station.threads().all(thread => thread is none)
}

test "a thread doesn't pass through the steam by two bumps at once" {
  var station = pose(tags_unread([(270.0, 500.0), (240.0, 530.0), (300.0, 530.0)]))
  expect station.peek(1)
  _ = station.advance(7s)
  for who in [1, 2] {
    station.nudge(who, straight(:spot(Vector { x: 270.0, y: 500.0 })))
  }

  expect station.advance(20ms) == [:muffled_bump, :muffled_bump]
  expect station.luggage.unpack(2) == 2 and station.is_in_sight(2)
  expect station.threads().all(thread => thread is none)
}

test "a new passenger can't be peeked at, nudged or aimed at until they're in the picture" {
  var station = Station(:dawn, 1, :in_order)
  expect station.advance(30s) == [:arrival(4)]
  expect station.in_sight() == [0, 1, 2] and station.clear_of_steam().size == 7
  while station.walker(3).position.y > 620.0 {
    expect not station.peek(3) and not station.can_nudge(3)
    station.nudge(0, straight(:person(3)))
    expect station.walker(0).plan is not :nudged(_)
    _ = station.advance(20ms)
  }

  expect station.peeks_left() == 4 and station.can_nudge(3) and station.peek(3)
}

test "a bump with someone in the street is only heard, and takes the thread" {
  var station = pose(tags_unread([(480.0, 610.0), (480.0, 652.0)]))
  expect station.peek(0)
  set_plan(edit station, 1, :drift(Vector { x: 480.0, y: 400.0 }))
  expect station.advance(1s) == [:muffled_bump]
  expect station.threads() == [none, none, none]
}

test "a nudge stops at the first traveler, though the same stride would have reached another" {
  var station = pose(tags_unread([(373.0, 438.0), (200.0, 400.0), (400.0, 400.0)]))
  expect station.peek(1)
    and aim.forecast(station, 1, straight(:person(2))).meeting == :bump(2, :splits)
  station.nudge(1, straight(:person(2)))
  expect station.advance(1s) == [:bump(1, 2, :splits, [2])]
}

test "if everyone else stands still, a nudge hits just whom the forecast named" (seed: u16) {
  var rng = random.new(seed)
  huddle = List.filled_by(100, _ => (300.0 + 160.0 * rng.float(), 320.0 + 160.0 * rng.float()))
  spots = [(200.0, 400.0)] + spaced_out(huddle)[..5]
  for target in 1..6 {
    var station = pose(tags_unread(spots)), events = List<Event>()
    (:blocked(named) | :bump(named, _)) = aim.forecast(
      station,
      0,
      straight(:person(target)),
    ).meeting else panic("a traveler is aimed at")
    station.nudge(0, straight(:person(target)))
    frame = 1ms * rng.between(2, 20)
    while station.clock < 2s { events.append(station.advance(frame)) }
    expect events == [:bump(0, named, :unsure, [])]
  }
}

fn with_own_bags(party: [((F64, F64), Platform)]) -> List<Part> {
  List.filled_by(party.size, who => {
    Part { at: party[who].0, holds: who, is_read: true, platform: party[who].1 }
  })
}

test "three whose ways to their trains cross don't block each other for good" {
  parts = with_own_bags([((472.4, 150.0), :four), ((486.3, 195.9), :two), ((438.2, 186.8), :three)])
  var station = pose(parts, shift: :morning)
  expect station.advance(10s).is_empty() and station.is_deserted()
}

test "nor do two who meet along the wall, on a fast screen" {
  parts = with_own_bags([((842.0, 150.0), :three), ((788.0, 150.0), :four)])
  var station = pose(parts, shift: :morning)
  for _ in 0..5000 { expect station.advance(2ms).is_empty() }
  expect station.is_deserted()
}

test "however they're huddled, those who have their own bags all board without a bump" (seed: u16) {
  set_time_limit(120s)
  var rng = random.new(seed)
  corner = Vector { x: F64(rng.between(0, 800)), y: F64(rng.between(110, 300)) }
  spots = spaced_out(List.filled_by(12, _ => {
    spot = hall.nearest_on_floor(corner + Vector { x: rng.float(), y: rng.float() } * 140.0)
    (spot.x, spot.y)
  }))

  party = spots[..min(spots.size, 6)].map(spot => (spot, Platform.all[rng.below(4)]))
  var station = pose(with_own_bags(party), shift: :morning, seed: seed)

  // It takes eight seconds to cross an empty hall.
  frame = 1ms * rng.between(2, 20)
  while not station.is_deserted() {
    expect station.advance(frame).is_empty() and station.clock < 20s
  }
}

// Ada is known to have her own bag, and the others have each other's. With under three spots, the
// rest have left.
fn ada_has_her_own(spots: [(F64, F64)]) -> List<Part> {
  count = max(spots.size, 3)
  List.filled_by(count, who => Part {
    at: spots.get(who),
    holds: if who == 0 { 0 } else { 1 + who % (count - 1) },
    is_read: who == 0,
  })
}

// Runs the clock until Ada has boarded, and expects "Reunited" never to go down.
fn see_ada_off(edit station: Station, frame: Duration) {
  (count, start) = (station.sorted_count(), station.clock)
  while station.walker(0).is_here() {
    was_in_steam = steam.is_in_steam(station.walker(0).position, station.vents())
    expect bumps(station.advance(frame)).is_empty() and station.clock < start + 20s
    expect station.is_sorted(0) and station.sorted_count() == count
    expect was_in_steam or not steam.is_in_steam(station.walker(0).position, station.vents())
  }
}

test "someone with their own bag goes round the steam to their train" {
  // The vent is just between this spot and her door.
  var station = pose(ada_has_her_own([(215.0, 569.0)]), clock: each(2s, 5.5s, 6s))
  see_ada_off(edit station, each(2ms, 20ms))
  expect station.clock < 12s
}

test "someone with their own bag walks out of the steam when it starts to hiss" {
  spot = each((270.0, 410.0), (250.0, 470.0), (270.0, 504.0))
  var station = pose(ada_has_her_own([spot]), clock: 2s)
  _ = station.advance(1s)
  expect station.walker(0).position.distance_to(Vector { x: 270.0, y: 410.0 }) >= 95.0
  see_ada_off(edit station, 20ms)
}

test "two people standing near don't keep them in it" {
  var station = pose(ada_has_her_own([(285.0, 435.0), (363.0, 418.0), (325.0, 504.0)]), clock: 2s)
  see_ada_off(edit station, each(20ms, 16_667us))
  expect station.luggage.unpack(0) == 0
}

test "someone who's hemmed in loses their thread to the steam, but keeps their bag" {
  parts = ada_has_her_own([
    (270.0, 410.0), (330.0, 410.0), (300.0, 462.0), (240.0, 462.0), (210.0, 410.0), (240.0, 358.0),
    (300.0, 358.0),
  ])

  var station = pose(parts, clock: 2s, two_leaves_in: 1m)
  _ = station.advance(3.9s)
  expect station.threads()[0] == 0
  _ = station.advance(0.2s)
  expect not station.is_in_sight(0) and station.threads()[0] is none and station.sorted_count() == 0
  _ = station.advance(4s)
  expect station.is_in_sight(0) and station.bump_count == 0
  expect station.peek(0) and station.is_sorted(0)
}

// How far it is out of the steam by the best straight line that touches nobody, found by pacing out
// every third degree.
fn paces_to_safety(station: Station) -> F64? {
  others = station.in_sight()[1..].map(who => station.seen_at(who))
  lengths = List.filled_by(120, i => F64(i) * pi / 60.0).filter_map(angle => {
    for paces in 0..200 {
      feet = station.seen_at(0) + Vector { x: angle.cos(), y: angle.sin() } * F64(paces)
      if others.any(other => other.distance_to(feet) < 40.1) { break }
      if feet.distance_to(Vector { x: 270.0, y: 410.0 }) > 95.1 { return some(F64(paces)) }
    }

    none
  })

  lengths.min()
}

test "with a clear straight way out, and just time to walk it, they're out before it billows" (
  seed: u16,
) {
  set_time_limit(120s)
  var rng = random.new(seed)
  spots = spaced_out(List.filled_by(rng.between(4, 16), tried => {
    (angle, radius) = (2.0 * pi * rng.float(), rng.float() * if tried == 0 { 94.0 } else { 140.0 })
    (270.0 + radius * angle.cos(), 410.0 + radius * angle.sin())
  }))

  if spots.size < 3 { return }
  parts = ada_has_her_own(spots)
  paces = paces_to_safety(pose(parts)) else return

  // She walks at 105 a second, and has two steps of the clock to spare.
  var station = pose(parts, clock: 6s - 1ms * (paces / 0.105).ceil().to_int_clamped(0, 4000) - 40ms)
  if rng.chance(0.3) {
    set_plan(edit station, 0, :make_way(Vector { x: 270.0, y: 410.0 }))
  }

  frame = 1ms * rng.between(4, 20)
  while station.clock < 6.2s {
    expect station.advance(frame).is_empty() and station.is_sorted(0)
    feet = station.seen_at(0)
    expect spots[1..].all(((x, y)) => feet.distance_to(Vector { x, y }) > 39.999)
  }
}

test "nor do they step into it to get past people who stand about" (seed: u16) {
  set_time_limit(120s)
  var rng = random.new(seed)
  spots =
    spaced_out(List.filled_by(6, _ => (130.0 + 280.0 * rng.float(), 300.0 + 280.0 * rng.float())))

  // This gives Ada and Cleo their own bags, so both set off.
  var station = pose(tags_read(spots), clock: 2s)
  swap_in_secret(edit station, 0, 2)
  for who in 1..spots.size {
    set_plan(edit station, who, :rest(1ms * rng.between(0, 8000)))
  }

  see_ada_off(edit station, 1ms * rng.between(8, 20))
}

test "an apology doesn't carry someone's own bag back into a cloud" {
  var station = pose(tags_read([(370.0, 410.0), (800.0, 200.0), (412.0, 410.0)]), clock: 6s)
  station.nudge(2, straight(:person(0)))
  expect bumps(station.advance(20ms)) == [:bump(2, 0, :splits, [2, 0])]
  see_ada_off(edit station, 20ms)
}

test "at their whistle, someone with their own bag runs straight through the steam" {
  var station = pose(ada_has_her_own([(215.0, 569.0)]), clock: 6s, two_leaves_in: 10ms)
  _ = station.advance(2.1s)
  expect not station.walker(0).is_here() and station.threads()[0] is none
}

type Move = peek(u8) | nudge(u8, u8) | hold(Platform) | wait

// Whether a traveler is in the street or the steam, by the README's words and not by `is_in_sight`.
fn is_covered(station: Station, who: Int) -> Bool {
  feet = station.walker(who).position
  feet.y > 620.0
    or station.vents()
      .any(vent => vent.pressure == :billowing and vent.center.distance_to(feet) < 95.0)
}

// Plays the moves beside a model player, who remembers each tag that they read, follows its bag
// through the bumps that they see, and forgets it if it's covered or turns up somewhere else. The
// model ties what's known to the bags, where the game ties it to their holders.
fn play_beside_a_model(edit station: Station, moves: [Move]) {
  var tags_read = Set<Int>()
  for move in moves {
    count = station.threads().size
    match move {
      :peek(n) => if station.peek(n % count) { tags_read.add(station.luggage.unpack(n % count)) }
      :nudge(a, b) => station.nudge(a % count, straight(:person(b % count)))
      :hold(platform) => station.toggle_door(platform)
      :wait => {}
    }

    for _ in 0..20 {
      var followed = real_bags(station)
      for event in station.advance(20ms) {
        if event is :bump(a, b, _, _) and max(a, b) < followed.size { followed.swap(a, b) }
      }

      for who, bag in real_bags(station) {
        if is_covered(station, who) or followed.get(who) != bag { tags_read.swap_remove(bag) }
        expect station.threads()[who] == if tags_read.has(bag) { some(bag) } else { none }
      }
    }
  }
}

test "the threads are just the tags that were read and stayed in sight" (
  seed: u8,
  moves: List<Move>,
) {
  var station = Station(:noon, seed, :shuffled(seed))
  _ = station.advance(4s)
  play_beside_a_model(edit station, moves)
}

test "that holds through a whole shift of peeking and shoving" {
  set_time_limit(120s)
  seed = each(0..4)
  var station = Station(each(:noon, :evening), seed, :shuffled(seed)), rng = random.new(seed)
  moves = List.filled_by(330, _ => {
    (a, b) = (u8.wrap(rng.next()), u8.wrap(rng.next()))
    if rng.chance(0.5) { Move.peek(a) } else { Move.nudge(a, b) }
  })

  play_beside_a_model(edit station, moves)
  expect station.is_over() and station.bump_count > 20
}

test "a traveler runs just when their whistle has blown, and leaves sooner only with their bag" {
  seed = each(0..3)
  var station = Station(:evening, seed, :shuffled(seed)), left_early = Set<Int>()
  while not station.is_over() {
    // Left to it, the porter can sort out everyone, and then nobody would run.
    if station.clock.ms() % 1000 == 0 and station.clock < 55s { demo.take_turn(edit station) }
    _ = station.advance(20ms)
    for who, walker in station.crowd.walkers {
      has_heard_whistle = station.timetable.door(walker.platform) == :closed
      if walker.is_here() {
        expect walker.is_leaving() == has_heard_whistle
      } else if not has_heard_whistle {
        expect station.luggage.unpack(who) == who
        left_early.add(who)
      }
    }
  }

  expect 0 < left_early.size < 24
}

test "until a tag is read, nothing that can be seen depends on who has which bag" {
  seed = each(0..4)
  var one = Station(:evening, seed, :in_order)
  var other = Station(:evening, seed, :shuffled(seed))
  while not one.is_over() {
    expect one.advance(1s) == other.advance(1s)
    expect_alike(one, other)
  }

  expect one.unpacked() != other.unpacked()
}

// All that the page is given to draw.
fn expect_alike(one: Station, other: Station) {
  expect one.threads() == other.threads() and one.crowd.walkers == other.crowd.walkers
  expect one.cast == other.cast and one.timetable == other.timetable and one.nerve == other.nerve
  expect one.in_sight() == other.in_sight() and one.sorted_count() == other.sorted_count()
  expect advice.for_station(one) == advice.for_station(other)
  expect tangle.threads(one) == tangle.threads(other)
  expect tangle.known_loops(one) == tangle.known_loops(other)
  for who in one.in_sight() {
    expect aim.forecast(one, 0, straight(:person(who)))
      == aim.forecast(other, 0, straight(:person(who)))
  }
}

test "a player can't tell when two bags with no thread are secretly exchanged" (seed: u8) {
  set_time_limit(120s)
  var one = Station(:noon, seed, :shuffled(seed)), rng = random.new(seed)
  var other = copy one
  for _ in 0..40 {
    (a, b) = (rng.below(one.threads().size), rng.below(one.threads().size))
    match rng.below(8) {
      0 => if a != b and one.threads()[a] is none and one.threads()[b] is none {
        swap_in_secret(edit other, a, b)
      }
      1 => {
        one.nudge(a, straight(:person(b)))
        other.nudge(a, straight(:person(b)))
      }

      // Of course a peek can tell, so the player reads only the tags that are the same in both.
      else => if one.luggage.unpack(a) == other.luggage.unpack(a) {
        expect one.peek(a) == other.peek(a)
      }
    }

    expect one.advance(500ms) == other.advance(500ms)
    expect_alike(one, other)
  }
}

test "every collision swaps those two bags, and nothing else moves a bag" {
  var station = Station(:morning, each(0..12), :in_order)
  var model: List<Int> = [1, 2, 3, 0, 5, 4, 7, 8, 6, 10, 11, 9]
  while not station.is_over() {
    apologies = station.crowd.walkers.map(walker => walker.apology_left)
    var bumped = Set<Int>()
    for event in station.advance(20ms) {
      :bump(a, b, _, _) = event else continue
      model.swap(a, b)
      for who in [a, b] { bumped.add(who) }
    }

    for who in 0..station.crowd.walkers.size { expect station.luggage.unpack(who) == model[who] }

    // An apology only ever runs down, unless a collision starts it afresh.
    for who, before in apologies {
      expect bumped.has(who) == (station.walker(who).apology_left > max(before - 20ms, 0s))
    }
  }
}
