// The shift that plays by itself on the first screen.
import ./advice
import ./aim
import ./loops
import ./station { Station, peek_recovery }

// With this seed, the first screen has three loops that are well spread out.
const seed = 1377

pub fn opening() -> Station {
  var station = Station(:evening, seed, :in_order)
  for who in station.in_sight() {
    if station.peeks_left() == 0 { _ = station.advance(peek_recovery) }
    _ = station.peek(who)
  }

  station
}

expect loops.mix_ups(opening().threads()).size == 3

pub fn take_turn(edit station: Station) {
  match advice.split_or_peek(station) {
    :bump(mover, target, _) =>
      station.nudge(mover, aim.without_drawing(station, mover, :person(target)).route)
    :peek(who) => _ = station.peek(who)
    :hand_over(..) | :wait => return
  }
}
