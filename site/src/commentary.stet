// What the travelers and the announcer say. It's all drawn from events that the player witnessed.
import ./game
import ./picture/bubble { Tone }
import ./rules/loops { Effect }
import ./rules/station { Event }

const remark_time = 1.5s

const apologies: List<Text> = [
  "Sorry!", "Pardon me!", "My fault!", "Oops!", "So sorry!", "Excuse me!", "Oh, I say!",
]

// `bag` is the one that the speaker says that they hold, if they say so.
pub data Remark { key who: Int, text: Text, tone: Tone, bag: Int?, until: Duration }

var remarks: List<Remark> = []
pub var announcement = ""

pub live current_remarks = @remarks.filter(remark => remark.is_current())

fn Remark.is_current(self) -> Bool {
  @until > game.station.clock
    and game.station.is_in_sight(@who)
    and (@bag is none or game.station.threads()[@who] == @bag)
}

pub fn reset(greeting: Str) {
  @remarks = []
  @announcement = greeting
}

fn say(who: Int, text: Str, tone: Tone = :plain, bag: Int? = none) {
  @remarks.retain(remark => remark.who != who)
  @remarks.push(Remark { who, text, tone, bag, until: game.station.clock + remark_time })
}

pub fn report_peek(who: Int) {
  name = game.station.name(who)
  match game.station.threads()[who] {
    none => {
      say(who, "Do you mind?", tone: :bad)
      @announcement = "You're out of peeks. They come back whenever you aren't holding a door."
    }
    some(owner) if owner == who => {
      say(who, "Oh, it's mine!", tone: :good, bag: owner)
      @announcement = "{name} has the right bag."
    }
    some(owner) => {
      say(who, "It's {game.station.name(owner)}'s!", bag: owner)
      @announcement = "{name} has {game.station.name(owner)}'s bag."
    }
  }
}

pub fn report(event: Event) {
  if event is :bump(a, b, effect, reunited) { apologize(a, b, effect, reunited) }
  @announcement = match event {
    :bump(a, b, effect, reunited) =>
      "{game.station.name(a)} bumped into {game.station.name(b)}. {outcome(effect, reunited)}"
    :muffled_bump => "Somebody out of sight says sorry."
    :arrival(count) => "{count} more passengers have arrived, all with the wrong bag."
    :whistle(platform) => "All aboard for {platform.destination}, at platform {platform.number()}!"
  }
}

// The two stand too close for a bubble each, so one speaks for both.
fn apologize(a: Int, b: Int, effect: Effect, reunited: [Int]) {
  @remarks.retain(remark => remark.who != a and remark.who != b)
  apology = apologies[(a + b) % apologies.size]
  if reunited.first() is some(lucky) {
    say(lucky, "{apology} Ooh, my bag!", tone: :good, bag: lucky)
  } else {
    say(a, apology, tone: if effect == :joins { :bad } else { :plain })
  }
}

fn outcome(effect: Effect, reunited: [Int]) -> Text {
  match (effect, reunited) {
    (_, [_, _]) => "Both have the right bag!"
    (_, [lucky]) => "{game.station.name(lucky)} has the right bag!"
    (:splits, _) => "That split a loop in two."
    (:joins, _) => "That joined two loops into one."
    (:unsure, _) => "They swapped bags."
  }
}
