// The shift that plays by itself on the first screen.
import ./aim
import ./hint
import ./loops
import ./station { Station, peek_recovery }

// With this seed, the first screen has three loops that are well spread out.
const seed = 1377

pub fn opening() -> Station {
  var station = Station(:evening, seed, :in_order)
  for who in station.in_sight() {
    if station.peeks_left() == 0 { _ = station.advance(peek_recovery) }
    _ = station.peek(who)
  }

  station
}

expect loops.mix_ups(opening().threads()).size == 3

// The porter splits a loop, or else looks for one. They make no handovers.
pub fn take_turn(edit station: Station) {
  if hint.best_split(station) is some(split) {
    station.nudge(
      split.mover,
      aim.without_drawing(station, split.mover, :person(split.target)).route,
    )
  } else if hint.best_peek(station) is some(who) {
    _ = station.peek(who)
  }
}
