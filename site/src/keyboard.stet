// The keys, with which the whole game can be played.
import widgets/shortcuts { Command }
import ./controls
import ./game
import ./rules/timetable { Platform }

pub type Action = tap(Int) | door(Platform) | pause

pub const fixed_commands: List<Command<Action>> = [
  Command { id: Action.pause, label: "Pause", keys: "escape" },
]

var listener = shortcuts.Listener()

fn commands() -> List<Command<Action>> {
  doors = Platform.all.map(platform => Command {
    id: Action.door(platform),
    label: platform.destination,
    keys: "{platform.number()}",
  })

  travelers = game.station.in_sight().map(who => Command {
    id: Action.tap(who),
    label: game.station.name(who),
    keys: game.station.cast[who].initial(),
  })

  fixed_commands + doors + travelers
}

pub fn press(event: KeyEvent) {
  if game.phase != :playing { return }
  chosen = @listener.press(event, commands()) else return
  match chosen {
    :tap(who) => controls.tap(who)
    :door(platform) => game.toggle_door(platform)
    :pause => game.pause()
  }
}
