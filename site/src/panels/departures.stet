// The departure board, which has a sign above each arch and a button to hold its door.
import ../game
import ../rules/timetable { Door, Platform }
import ../words

pub view Departures() {
  <ul class="departures" aria-label="Departures">
    for platform in Platform.all { <Sign platform={platform}/> }
  </ul>
}

view Sign(platform: Platform) {
  live train = game.station.timetable.train(platform)
  live door = game.station.timetable.door(platform)

  <li class="sign {@door.name}">
    <span class="destination">{platform.destination}</span>
    <span class="countdown">{words.countdown(@train.time_left)}</span>
    if @door is :can_hold | :held and game.phase != :choosing {
      <button
        class="plain notice"
        aria-label="Hold door {platform.number()}"
        aria-pressed={@door == :held}
        on.click={game.toggle_door(platform)}
      >
        if @door == :held { "Let go" } else { "Hold door" }
        " · {words.whole_seconds(@train.patience)}s"
      </button>
    } else {
      <span class="notice">{status(@door, game.station.has_left(platform))}</span>
    }
  </li>
}

table status(door: Door, has_left: Bool) -> Str {
  :too_early | _     => "On time"
  :closed    | true  => "Departed"
  :closed    | false => "All aboard!"
  _          | _     => "Last call"
}
