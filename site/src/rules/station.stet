// One shift in the concourse. This ties the crowd's collisions to the luggage, and the timetable to
// the crowd.
import random
import ./arrivals
import ./cast { Character }
import ./crowd { Collision, Crowd }
import ./deal { Deal }
import ./hall
import ./loops { Effect }
import ./luggage { Luggage }
import ./movement
import ./routes
import ./shift { Shift, Wave }
import ./steam { Vent }
import ./timetable { Platform, Timetable, last_call }
import ./vector { Vector }
import ./walker { Route, Target, Walker }

pub const most_peeks = 4
pub const peek_recovery = 2s

// Nobody crosses more than a few units in a step this long, so no collision is jumped over.
const longest_step = 20ms

// Nobody arrives for a train that leaves sooner than this.
const fair_warning = 25s

// Something that the player saw or heard. `reunited` has those who are seen to get their own bag.
pub type Event =
  | bump(a: Int, b: Int, effect: Effect, reunited: List<Int>)
  | muffled_bump
  | arrival(count: Int)
  | whistle(Platform)

// Traveler number n is `cast[n]`, and walks as `crowd.walkers[n]`.
pub type Station {
  pub readonly shift: Shift,
  pub readonly cast: List<Character>,
  pub readonly crowd: Crowd,
  pub readonly timetable: Timetable,
  pub readonly clock: Duration = 0s,
  pub readonly waves_due: List<Wave>,
  pub readonly bump_count: Int = 0,
  luggage: Luggage,
  // Each peek uses up `peek_recovery` of this, and time gives it back.
  pub readonly nerve: Duration = peek_recovery * most_peeks,
}
  // There's a bag for each traveler, so Luggage's claims are about the people on the floor.
  claim @crowd.walkers.size == @luggage.threads.size
  // Everyone who has come or is due has a name of their own.
  claim @crowd.walkers.size + @waves_due.sum(wave => wave.parties.sum()) <= @cast.size
  claim @cast.all_distinct(character => character)
  // Nobody has a thread while they're out of sight.
  claim every who, walker in @crowd.walkers {
    not is_hidden(walker, @shift, @clock) or @luggage.threads[who] is none
  }
  // Nobody is on a route to someone who has left.
  claim routes.follow_only_those_here(@crowd.walkers)
  claim 0s <= @nerve <= peek_recovery * most_peeks

// The seed decides all that can be seen, and the deal decides only the bags.
pub fn Station.new(shift: Shift, seed: Int, deal: Deal) -> Station {
  claim every who, bag in result.bags() { bag != who and result.threads()[who] is none }

  var rng = random.new(seed)
  cast = rng.sample(Character.all, Character.all.size)
  timetable = Timetable(shift.departures())
  var station = Station {
    shift,
    cast,
    crowd: Crowd { rng },
    timetable,
    waves_due: shift.waves(),
    luggage: Luggage(deal),
  }

  _ = station.admit_next_wave()
  station
}

pub fn Station.threads(self) -> [Int?] { @luggage.threads }
pub spec fn Station.bags(self) -> [Int] { @luggage.bags() }

// The threads that there would be if every tag were read.
pub spec fn Station.tags(self) -> [Int?] {
  claim loops.could_be(@threads(), result)

  @bags().map(bag => some(bag))
}

pub fn Station.walker(self, who: Int) -> read Walker { @crowd.walkers[who] }
pub fn Station.name(self, who: Int) -> Str { @cast[who].first_name }
pub fn Station.peeks_left(self) -> Int { @nerve / peek_recovery }

pub fn Station.time_left(self, who: Int) -> Duration {
  require 0 <= who < @crowd.walkers.size
  claim never panics

  @timetable.train(@walker(who).platform).time_left
}

// Whether the player knows that a traveler has their own bag.
pub fn Station.is_sorted(self, who: Int) -> Bool { @luggage.threads[who] == who }

// Whether a traveler's name is red.
pub fn Station.is_urgent(self, who: Int) -> Bool {
  @time_left(who) <= last_call and not @is_sorted(who)
}

pub fn Station.sorted_count(self) -> Int { @everyone().count(who => @is_sorted(who)) }

fn Station.everyone(self) -> List<Int> { List.filled_by(@crowd.walkers.size, who => Int(who)) }

pub fn Station.vents(self) -> List<Vent> { steam.vents(@shift, @clock) }

fn Station.cloud_over(self, who: Int) -> Vent? {
  steam.cloud_at(@shift, @clock, @walker(who).position)
}

// Whether feet at this point are below the picture or in a cloud.
spec fn is_under_cover(feet: Vector, shift: Shift, clock: Duration) -> Bool {
  feet.y > hall.height or (any vent in steam.vents(shift, clock) { vent.hides(feet) })
}

// Whether a traveler is in the steam, or still in the street. No thread can be followed there.
fn is_hidden(walker: Walker, shift: Shift, clock: Duration) -> Bool {
  claim never panics
  claim result == (walker.is_here() and is_under_cover(walker.position, shift, clock))

  walker.is_here()
    and (hall.is_in_street(walker.position)
      or steam.cloud_at(shift, clock, walker.position) is not none)
}

fn Station.hides(self, who: Int) -> Bool { is_hidden(@walker(who), @shift, @clock) }

pub fn Station.is_in_sight(self, who: Int) -> Bool {
  require 0 <= who < @crowd.walkers.size
  claim never panics
  claim result
    == (@walker(who).is_here() and not is_under_cover(@walker(who).position, @shift, @clock))

  @walker(who).is_here() and not @hides(who)
}

// Where the player would say that a traveler is. In steam, that's just the middle of the cloud.
pub fn Station.seen_at(self, who: Int) -> Vector {
  require 0 <= who < @crowd.walkers.size
  claim never panics

  if not @walker(who).is_here() { return hall.gate(@walker(who).platform) }
  @cloud_over(who)?.center else @walker(who).position
}

pub fn Station.in_sight(self) -> List<Int> { @everyone().filter(who => @is_in_sight(who)) }

// Those to draw. Someone who's coming in from the street shows hat first, before they're in sight.
pub fn Station.clear_of_steam(self) -> List<Int> {
  @everyone().filter(who => @walker(who).is_here() and @cloud_over(who) is none)
}

pub fn Station.can_nudge(self, who: Int) -> Bool {
  require 0 <= who < @crowd.walkers.size
  claim never panics

  @is_in_sight(who) and not @walker(who).is_leaving()
}

// After its whistle, a train waits only for those who are running for it.
pub fn Station.has_left(self, platform: Platform) -> Bool {
  @timetable.door(platform) == :closed
    and not @crowd.walkers.any(walker => walker.is_here() and walker.platform == platform)
}

pub fn Station.is_deserted(self) -> Bool { not @crowd.walkers.any(walker => walker.is_here()) }

pub fn Station.is_over(self) -> Bool { @waves_due.is_empty() and @is_deserted() }

// The owner of the bag that each traveler went off with. This is the page's only way to the real
// bags, and it tells nothing while anyone is left.
pub fn Station.unpacked(self) -> List<Int> {
  claim if @is_over() { result == @bags() } else { result.is_empty() }
  claim if any walker in @crowd.walkers { walker.is_here() } { result.is_empty() }

  if not @is_over() { return [] }
  List.filled_by(@threads().size, who => @luggage.unpack(who))
}

// Returns false, at no cost, if the tag is known or out of sight or there's no peek left.
pub fn Station.peek(edit self, who: Int) -> Bool {
  require 0 <= who < @crowd.walkers.size
  claim result == (old (@is_in_sight(who) and @threads()[who] is none and @peeks_left() > 0))
  claim if result { @threads()[who] == @bags()[who] } else { identical(self, old self) }
  claim if result { @peeks_left() == (old @peeks_left()) - 1 }
  claim @bags() == old @bags() and identical(@crowd, old @crowd)
  claim every other in 0..@threads().size {
    (result and other == who) or @threads()[other] == (old @threads())[other]
  }

  // No tag is read on a train, below the picture or through a cloud.
  claim if result {
    @walker(who).is_here()
      and not (@walker(who).position.y > hall.height)
      and (every vent in @vents() { not vent.hides(@walker(who).position) })
  }

  if not @is_in_sight(who) or @threads()[who] is not none or @peeks_left() == 0 { return false }
  @luggage.peek(who)
  @nerve -= peek_recovery
  true
}

pub fn Station.nudge(edit self, who: Int, route: Route) {
  require 0 <= who < @crowd.walkers.size
  claim identical(@luggage, old @luggage)
  claim keeps_departed(old self, self)

  if not @can_nudge(who) { return }
  end: Target = match route.end {
    :spot(spot) => :spot(hall.nearest_on_floor(spot))
    :person(other) if other != who and @is_in_sight(other) => route.end
    :person(_) => return
  }

  bends = route.bends.map(bend => hall.nearest_on_floor(bend))
  @crowd.walkers[who].plan = :nudged(Route { bends, end })

  // The route starts here, so someone who's still apologizing steps back no farther.
  @crowd.walkers[who].recoil = Vector {}
}

pub fn Station.toggle_door(edit self, platform: Platform) {
  claim identical(@luggage, old @luggage) and identical(@crowd, old @crowd)

  @timetable.toggle_door(platform)
}

// Whether every bag that has a thread now had one before.
pub spec fn reveals_nothing(before: [Int?], after: [Int?]) -> Bool {
  every thread in after { thread is none or before.has(thread) }
}

// Whether everyone who had left is still gone, with the bag that they left with.
pub spec fn keeps_departed(before: Station, after: Station) -> Bool {
  before.crowd.walkers.size <= after.crowd.walkers.size
    and (every who, walker in before.crowd.walkers {
      walker.is_here()
        or (not after.crowd.walkers[who].is_here() and after.bags()[who] == before.bags()[who])
    })
}

// Whether the bags of everyone whom no bump among these events could have involved are unmoved.
pub spec fn moves_only_bumped(before: [Int], after: [Int], events: [Event]) -> Bool {
  before.size <= after.size
    and (every who in 0..before.size {
      after[who] == before[who] or (any event in events { event.may_involve(who) })
    })
}

spec fn Event.may_involve(self, who: Int) -> Bool {
  self is :muffled_bump or (self is :bump(a, b, _, _) and (who == a or who == b))
}

// Whether every bag that had a thread a moment ago still has it, unless its holder is out of sight,
// or is apologizing just after a bump that was only heard.
pub spec fn keeps_threads(before: [Int?], after: Station, events: [Event]) -> Bool {
  every who, bag in after.bags() {
    not before.has(bag)
      or after.threads()[who] == bag
      or after.hides(who)
      or (events.has(:muffled_bump) and after.walker(who).is_apologizing())
  }
}

pub fn Station.advance(edit self, elapsed: Duration) -> List<Event> {
  // A longer time is taken in several steps, and `step` claims this of each one.
  claim if elapsed <= longest_step { keeps_threads(old @threads(), self, result) }
  claim keeps_departed(old self, self)
  claim moves_only_bumped(old @bags(), @bags(), result)
  claim reveals_nothing(old @threads(), @threads())

  var events = List<Event>(), left = elapsed
  while left > 0s and not @is_over() {
    invariant left == elapsed or left <= elapsed - longest_step
    invariant if left == elapsed { identical(self, old self) and events.is_empty() }

    events.append(@step(min(left, longest_step)))
    left -= longest_step
  }

  events
}

fn Station.step(edit self, elapsed: Duration) -> List<Event> {
  require 0s < elapsed <= longest_step
  claim keeps_threads(old @threads(), self, result)
  claim keeps_departed(old self, self)
  claim moves_only_bumped(old @bags(), @bags(), result)
  claim reveals_nothing(old @threads(), @threads())

  news = @follow_timetable(elapsed)
  collisions = @move_crowd_and_steam(elapsed)
  prove keeps_threads(old @threads(), self, [])
  bumps = @swap_all(collisions)
  news + bumps
}

// Blows the whistles, lets in whoever is due, and sends people to their trains.
fn Station.follow_timetable(edit self, elapsed: Duration) -> List<Event> {
  require elapsed > 0s
  spec before = old @bags().size
  claim keeps_departed(old self, self)
  claim @bags()[..before] == old @bags() and @threads()[..before] == old @threads()
  claim every who in before..@threads().size { @threads()[who] is none }

  var events = @run_timers(elapsed)
  if @waves_due.first() is some(wave) and wave.at <= @clock + elapsed {
    events.push(@admit_next_wave())
  }

  for who in 0..@crowd.walkers.size { @send_to_train(who) }
  events
}

// Whoever ends up out of sight loses their thread, and nobody else does.
fn Station.move_crowd_and_steam(edit self, elapsed: Duration) -> List<Collision> {
  require 0s < elapsed <= longest_step
  claim @bags() == old @bags() and crowd.nobody_comes_back(old @crowd.walkers, @crowd.walkers)
  claim every collision in result {
    crowd.is_between_two_here(collision, old @crowd.walkers) and @crowd.both_apologize(collision)
  }

  claim every who, thread in old @threads() {
    @threads()[who] == if @hides(who) { none } else { thread }
  }

  @clock += elapsed
  collisions = movement.advance(edit @crowd, elapsed, steam.vents(@shift, @clock))
  for who, walker in @crowd.walkers {
    if is_hidden(walker, @shift, @clock) { @luggage.lose_sight_of(who) }
  }

  collisions
}

fn Station.run_timers(edit self, elapsed: Duration) -> List<Event> {
  require elapsed > 0s

  // It takes both hands to hold a door.
  if @timetable.held_door is none { @nerve = min(@nerve + elapsed, peek_recovery * most_peeks) }
  open = Platform.all.filter(platform => @timetable.door(platform) != :closed)
  @timetable.advance(elapsed)
  open
    .filter(platform => @timetable.door(platform) == :closed)
    .map(platform => Event.whistle(platform))
}

// This goes by the threads, since anyone who set off with an unread tag would give it away.
fn Station.send_to_train(edit self, who: Int) {
  claim identical(@luggage, old @luggage) and keeps_departed(old self, self)

  plan = @walker(who).plan
  @crowd.walkers[who].plan = match plan {
    :gone => return
    _ if @time_left(who) <= 0s => :run
    :nudged(_) | :make_way(_) => return
    _ if @is_sorted(who) => :board
    :board => :rest(1s)
    else => return
  }
}

fn Station.swap_all(edit self, collisions: [Collision]) -> List<Event> {
  proved require every collision in collisions { @crowd.both_apologize(collision) }
  claim identical(self, Station { ..old self, luggage: @luggage, bump_count: @bump_count })
  claim every who, bag in old @bags() {
    @bags()[who] == bag or (any it in collisions { who == it.mover or who == it.other })
  }

  claim result.size == collisions.size and @bump_count == (old @bump_count) + collisions.size
  claim moves_only_bumped(old @bags(), @bags(), result)
  claim reveals_nothing(old @threads(), @threads())
  claim every earlier: List<Int?> {
    if keeps_threads(earlier, old self, []) { keeps_threads(earlier, self, result) }
  }

  var events = List<Event>()
  for collision in collisions { events.push(@swap_bags(collision)) }
  events
}

fn Station.swap_bags(edit self, collision: Collision) -> Event {
  claim identical(self, Station { ..old self, luggage: @luggage, bump_count: @bump_count })
  claim @bags()[collision.mover] == old @bags()[collision.other]
  claim @bags()[collision.other] == old @bags()[collision.mover]
  claim every who in 0..@bags().size {
    (@bags()[who] != (old @bags())[who]) == (who == collision.mover or who == collision.other)
  }

  claim result.may_involve(collision.mover) and result.may_involve(collision.other)

  // What's announced is true of the real bags.
  claim if result is :bump(mover, other, effect, reunited) {
    mover == collision.mover
      and other == collision.other
      and loops.is_true_of(effect, old @tags(), mover, other)
      and (every who in reunited { (who == mover or who == other) and @bags()[who] == who })
  }

  // It says all that the player could tell, too.
  claim if result is :bump(mover, other, effect, reunited) {
    loops.is_sure_if_known(effect, old @threads(), mover, other)
      and (every who in [mover, other] { reunited.has(who) == (@threads()[who] == who) })
  }

  // The two threads change hands if the player sees both travelers, and otherwise both are lost.
  claim (result == :muffled_bump) == (@hides(collision.mover) or @hides(collision.other))
  claim every who, thread in old @threads() {
    @threads()[who]
      == if who != collision.mover and who != collision.other {
        thread
      } else if result == :muffled_bump {
        none
      } else {
        (old @threads())[collision.mover + collision.other - who]
      }
  }

  (a, b) = (collision.mover, collision.other)
  effect = loops.effect_of_bump(@threads(), a, b)
  is_muffled = @hides(a) or @hides(b)
  @luggage.bump(a, b)
  @bump_count += 1
  if is_muffled {
    // One bag has gone out of sight and the other came from there, so neither can be followed.
    @luggage.lose_sight_of(a)
    @luggage.lose_sight_of(b)
    return :muffled_bump
  }

  :bump(a, b, effect, [a, b].filter(who => @is_sorted(who)))
}

fn Station.admit_next_wave(edit self) -> Event {
  wave = @waves_due.remove(0)
  platforms = Platform.all.filter(platform => @timetable.train(platform).time_left >= fair_warning)
  @luggage.admit(wave.parties)
  arrivals.bring_in(edit @crowd, wave, platforms)
  :arrival(wave.parties.sum())
}

pub proof fn same_in_sight(one: Station, other: Station) {
  require one.crowd.walkers.size == other.crowd.walkers.size
  require every who in 0..one.crowd.walkers.size { one.is_in_sight(who) == other.is_in_sight(who) }
  claim identical(one.in_sight(), other.in_sight())

  prove identical(one.everyone(), other.everyone())

  filter_same(one.everyone(), who => one.is_in_sight(who), who => other.is_in_sight(who))
}
