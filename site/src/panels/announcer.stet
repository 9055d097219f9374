// The two lines below the concourse: what just happened, and what to do next.
import icons { Icon }
import ../commentary
import ../controls
import ../game
import ../rules/aim

pub view Announcer() {
  <div class="announcer">
    <p class="news" role="status">
      <Icon name={icons.megaphone}/>
      if game.phase == :choosing {
        "A bump within a loop of thread splits it. A bump between two loops joins them."
      } else {
        {commentary.announcement}
      }
    </p>
    <p class="prompt" role="status"><Icon name={icons.pointer}/>{prompt()}</p>
  </div>
}

fn prompt() -> Text {
  if game.phase == :choosing {
    return "The head porter is showing off. Pick a ticket to work a shift yourself."
  }

  if controls.aiming is some(who) {
    name = game.station.name(who)
    return "Send {name} to a traveler or a spot on the floor, or back to {name} to cancel."
  }

  match game.hint {
    none =>
      "Tap a traveler to peek at their tag. Draw a route from one to another to swap their bags."
    some(:wait) => "There's nothing to untangle just now."
    some(:peek(who)) => "Tap {game.station.name(who)} to peek at the tag, and follow the thread until it makes a loop."
    some(:split(mover, target, urgent)) => {
      platform = game.station.walker(urgent).platform.number()
      drag(mover, target, "split the known loop that departs first, from platform {platform}")
    }
    some(:hand_over(holder, owner)) => {
      platform = game.station.walker(owner).platform.number()
      drag(holder, owner, "hand over {game.station.name(owner)}'s bag, for platform {platform}")
    }
  }
}

fn drag(mover: Int, target: Int, purpose: Str) -> Text {
  advice = "Drag {game.station.name(mover)} into {game.station.name(target)} to {purpose}."
  if obstacle(mover) is some(name) { "{advice} {name} is in the way." } else { advice }
}

// Who or what the hint has found no way round.
fn obstacle(mover: Int) -> Text? {
  way = try game.hinted_way
  if not way.has_no_way { return none }
  forecast = aim.forecast(game.station, mover, way.route)
  if forecast.meeting is :blocked(other) { return game.station.name(other) }
  forecast.steam.map(_ => "Steam")
}
