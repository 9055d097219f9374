import ./demo
import ./helpers { bumps, straight }

expect pose(tags_read([(100.0, 200.0), (300.0, 200.0), (500.0, 200.0)])).threads() == [2, 3, 0, 1]

test "everyone starts with the wrong bag, and nothing is known" {
  station = Station(each(Shift.all), 1, each(:in_order, :shuffled(1)))
  for who in station.in_sight() {
    expect station.luggage.unpack(who) != who and station.threads()[who] is none
  }

  expect station.unpacked().is_empty()
}

test "peeks run out and come back, and a known tag costs none" {
  var station = Station(:evening, 1, :in_order)
  expect station.peek(0) and not station.peek(0)
  expect station.peek(1) and station.peek(2) and station.peek(3)
  expect not station.peek(4) and station.threads()[4] is none
  _ = station.advance(2s)
  expect station.peek(4) and not station.peek(5)
}

test "peeks don't come back while a door is held" {
  var station = Station(:evening, 1, :in_order)
  _ = station.advance(11s)
  expect station.peek(station.in_sight()[0])
  station.toggle_door(:one)
  _ = station.advance(5s)
  expect station.peeks_left() == 3
}

test "a bump along a thread hands a bag back, and its owner goes to the train" {
  var station = Station(:dawn, 1, :in_order)
  _ = station.peek(0)
  station.nudge(0, straight(:person(1)))
  expect bumps(station.advance(20s)) == [:bump(0, 1, :splits, [1])]
  expect station.threads() == [none, 1, none]
  expect station.in_sight() == [0, 2]
}

test "someone who has their own bag with its tag unread doesn't give that away" {
  var station = Station(:dawn, 1, :in_order)
  station.nudge(0, straight(:person(1)))
  expect bumps(station.advance(20s)) == [:bump(0, 1, :unsure, [])]
  expect station.luggage.unpack(1) == 1
  expect station.in_sight() == [0, 1, 2]
}

test "once the whistle has blown, its passengers can't be turned aside" {
  var station = Station(:dawn, 1, :in_order)
  expect station.advance(80s) == [:arrival(4), :whistle(:one)]
  late = station.in_sight().filter(who => station.walker(who).platform == :one)
  expect late.size == 2
  station.nudge(late[0], straight(:spot(hall.bottom_right)))
  expect station.walker(late[0]).plan is :run
}

test "a shift that's left alone ends soon after its last train, with one bag each" {
  shift = each(Shift.all)
  var station = Station(shift, each(0..10), :in_order)
  _ = station.advance(shift.departures()[3] + 20s)
  expect station.is_over()
  expect station.unpacked().sorted() == List.filled_by(shift.headcount(), who => Int(who))
}

test "steam takes a thread, and it doesn't come back when the steam clears" {
  var station = pose(tags_unread([(270.0, 500.0), (370.0, 410.0)]))
  expect station.peek(0) and station.peek(1)
  _ = station.advance(5.9s)
  expect station.threads()[0] == 1

  _ = station.advance(0.2s)
  expect station.threads()[0] is none and station.threads()[1] == 2
  expect not station.peek(0) and not station.can_nudge(0)
  expect station.seen_at(0) == Vector { x: 270.0, y: 410.0 }

  _ = station.advance(4s)
  expect station.threads()[0] is none and station.peek(0)
}

test "a bump in the steam swaps bags like any other, but the player only hears it" {
  var station = pose(tags_unread([(200.0, 410.0), (340.0, 410.0)]))
  _ = station.advance(5.9s)
  _ = station.peek(0)
  station.nudge(0, straight(:person(1)))
  expect station.advance(1s) == [:muffled_bump]
  expect station.luggage.unpack(0) == 2 and station.luggage.unpack(1) == 1
  expect station.threads().all(thread => thread is none)
}

test "no thread survives a bump that's only heard, even one just as the steam rises" {
  var station = pose(tags_unread([(270.0, 500.0), (270.0, 543.0)]))
  expect station.peek(0)
  if each(false, true) { expect station.peek(1) }
  _ = station.advance(5.98s)
  station.nudge(1, straight(:person(0)))
  expect station.advance(20ms) == [:muffled_bump]
  expect station.is_in_sight(1) and station.threads().all(thread => thread is none)
}

test "a thread doesn't pass through the steam by two bumps at once" {
  var station = pose(tags_unread([(270.0, 500.0), (240.0, 530.0), (300.0, 530.0)]))
  expect station.peek(1)
  _ = station.advance(7s)
  for who in [1, 2] {
    station.nudge(who, straight(:spot(Vector { x: 270.0, y: 500.0 })))
  }

  expect station.advance(20ms) == [:muffled_bump, :muffled_bump]
  expect station.luggage.unpack(2) == 2 and station.is_in_sight(2)
  expect station.threads().all(thread => thread is none)
}

test "a new passenger can't be peeked at, nudged or aimed at until they're in the picture" {
  var station = Station(:dawn, 1, :in_order)
  expect station.advance(30s) == [:arrival(4)]
  expect station.in_sight() == [0, 1, 2] and station.clear_of_steam().size == 7
  while station.walker(3).position.y > 620.0 {
    expect not station.peek(3) and not station.can_nudge(3)
    station.nudge(0, straight(:person(3)))
    expect station.walker(0).plan is not :nudged(_)
    _ = station.advance(20ms)
  }

  expect station.peeks_left() == 4 and station.can_nudge(3) and station.peek(3)
}

test "a bump with someone in the street is only heard, and takes the thread" {
  var station = pose(tags_unread([(480.0, 610.0), (480.0, 652.0)]))
  expect station.peek(0)
  set_plan(edit station, 1, :drift(Vector { x: 480.0, y: 400.0 }))
  expect station.advance(1s) == [:muffled_bump]
  expect station.threads() == [none, none, none]
}

type Move = peek(u8) | nudge(u8, u8) | hold(Platform) | wait

// Whether a traveler is in the street or the steam, by the README's words and not by `is_in_sight`.
fn is_covered(station: Station, who: Int) -> Bool {
  feet = station.walker(who).position
  feet.y > 620.0
    or station.vents()
      .any(vent => vent.pressure == :billowing and vent.center.distance_to(feet) < 95.0)
}

// Plays the moves beside a model player, who remembers each tag that they read, follows its bag
// through the bumps that they see, and forgets it if it's covered or turns up somewhere else. The
// model ties what's known to the bags, where the game ties it to their holders.
fn play_beside_a_model(edit station: Station, moves: [Move]) {
  var tags_read = Set<Int>()
  for move in moves {
    count = station.threads().size
    match move {
      :peek(n) => if station.peek(n % count) { tags_read.add(station.luggage.unpack(n % count)) }
      :nudge(a, b) => station.nudge(a % count, straight(:person(b % count)))
      :hold(platform) => station.toggle_door(platform)
      :wait => {}
    }

    for _ in 0..20 {
      var followed = real_bags(station)
      for event in station.advance(20ms) {
        if event is :bump(a, b, _, _) and max(a, b) < followed.size { followed.swap(a, b) }
      }

      for who, bag in real_bags(station) {
        if is_covered(station, who) or followed.get(who) != bag { tags_read.swap_remove(bag) }
        expect station.threads()[who] == if tags_read.has(bag) { some(bag) } else { none }
      }
    }
  }
}

test "the threads are just the tags that were read and stayed in sight" (
  seed: u8,
  moves: List<Move>,
) {
  var station = Station(:noon, seed, :shuffled(seed))
  _ = station.advance(4s)
  play_beside_a_model(edit station, moves)
}

test "that holds through a whole shift of peeking and shoving" {
  set_time_limit(120s)
  seed = each(0..4)
  var station = Station(each(:noon, :evening), seed, :shuffled(seed)), rng = random.new(seed)
  moves = List.filled_by(330, _ => {
    (a, b) = (u8.wrap(rng.next()), u8.wrap(rng.next()))
    if rng.chance(0.5) { Move.peek(a) } else { Move.nudge(a, b) }
  })

  play_beside_a_model(edit station, moves)
  expect station.is_over() and station.bump_count > 20
}

test "a traveler runs just when their whistle has blown, and leaves sooner only with their bag" {
  seed = each(0..3)
  var station = Station(:evening, seed, :shuffled(seed)), left_early = Set<Int>()
  while not station.is_over() {
    // Left to it, the porter can sort out everyone, and then nobody would run.
    if station.clock.ms() % 1000 == 0 and station.clock < 55s { demo.take_turn(edit station) }
    _ = station.advance(20ms)
    for who, walker in station.crowd.walkers {
      has_heard_whistle = station.timetable.door(walker.platform) == :closed
      if walker.is_here() {
        expect walker.is_leaving() == has_heard_whistle
      } else if not has_heard_whistle {
        expect station.luggage.unpack(who) == who
        left_early.add(who)
      }
    }
  }

  expect 0 < left_early.size < 24
}

test "every collision swaps those two bags, and nothing else moves a bag" {
  var station = Station(:morning, each(0..12), :in_order)
  var model: List<Int> = [1, 2, 3, 0, 5, 4, 7, 8, 6, 10, 11, 9]
  while not station.is_over() {
    apologies = station.crowd.walkers.map(walker => walker.apology_left)
    var bumped = Set<Int>()
    for event in station.advance(20ms) {
      :bump(a, b, _, _) = event else continue
      model.swap(a, b)
      for who in [a, b] { bumped.add(who) }
    }

    for who in 0..station.crowd.walkers.size { expect station.luggage.unpack(who) == model[who] }

    // An apology only ever runs down, unless a collision starts it afresh.
    for who, before in apologies {
      expect bumped.has(who) == (station.walker(who).apology_left > max(before - 20ms, 0s))
    }
  }
}
