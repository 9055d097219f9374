// Proofs that no tap, route, forecast or hint gives away an unread tag, or where anyone hidden
// stands.
import ./aim { Pointer, as_drawn, forecast, scene_around, target_at, without_drawing }
import ./hint
import ./sketch { Sketch }
import ./station { Station, same_in_sight }
import ./walker { Route, Target }

// Whether two stations have the same steam, and the same people in sight at the same places. Their
// bags may differ, and so may where in a cloud anyone stands.
spec fn look_alike(one: Station, other: Station) -> Bool {
  one.shift == other.shift
    and one.clock == other.clock
    and one.crowd.walkers.size == other.crowd.walkers.size
    and (every who in 0..one.crowd.walkers.size {
      one.is_in_sight(who) == other.is_in_sight(who)
        and identical(one.seen_at(who), other.seen_at(who))
    })
}

spec fn is_valid(station: Station, who: Int, end: Target) -> Bool {
  0 <= who < station.crowd.walkers.size
    and (if end is :person(other) { 0 <= other < station.crowd.walkers.size })
}

pub proof fn pointing_keeps_secrets(one: Station, other: Station, pointer: Pointer) {
  require look_alike(one, other)
  claim if target_at(one, pointer) returns first {
    if target_at(other, pointer) returns second { identical(first, second) }
  }

  same_in_sight(one, other)
}

pub proof fn scenes_keep_secrets(one: Station, other: Station, who: Int) {
  require look_alike(one, other)
  claim identical(scene_around(one, who), scene_around(other, who))

  same_in_sight(one, other)
}

// The hint draws one of these too.
pub proof fn ways_keep_secrets(one: Station, other: Station, who: Int, end: Target) {
  require look_alike(one, other) and is_valid(one, who, end)
  claim if without_drawing(one, who, end) returns first {
    if without_drawing(other, who, end) returns second { identical(first, second) }
  }

  scenes_keep_secrets(one, other, who)
}

pub proof fn drawings_keep_secrets(
  one: Station,
  other: Station,
  who: Int,
  line: Sketch,
  end: Target,
) {
  require look_alike(one, other) and is_valid(one, who, end)
  claim if as_drawn(one, who, line, end) returns first {
    if as_drawn(other, who, line, end) returns second { identical(first, second) }
  }

  scenes_keep_secrets(one, other, who)
}

pub proof fn forecasts_keep_secrets(one: Station, other: Station, who: Int, route: Route) {
  require look_alike(one, other) and is_valid(one, who, route.end)
  require identical(one.threads(), other.threads())
  claim if forecast(one, who, route) returns first {
    if forecast(other, who, route) returns second { identical(first, second) }
  }

  scenes_keep_secrets(one, other, who)
}

// Whether the same travelers are there for the same trains, and the same ones in sight are running.
spec fn have_same_trains(one: Station, other: Station) -> Bool {
  identical(one.cast, other.cast)
    and one.crowd.walkers.size == other.crowd.walkers.size
    and (every who in 0..one.crowd.walkers.size {
      one.can_nudge(who) == other.can_nudge(who) and one.time_left(who) == other.time_left(who)
    })
}

pub proof fn hints_keep_secrets(one: Station, other: Station) {
  require look_alike(one, other) and have_same_trains(one, other)
  require identical(one.threads(), other.threads())
  claim if hint.for_station(one) returns first {
    if hint.for_station(other) returns second { identical(first, second) }
  }

  same_in_sight(one, other)
  prove identical(hint.names(one), hint.names(other))
  prove identical(hint.departures(one), hint.departures(other))
  prove if hint.best_peek(one) returns first {
    if hint.best_peek(other) returns second { identical(first, second) }
  }
}
