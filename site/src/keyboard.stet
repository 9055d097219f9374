// The keys, with which the whole game can be played.
import widgets/shortcuts { Command }
import ./controls
import ./game
import ./rules/timetable { Platform }
import ./rules/vector { Vector }

type Action = tap(Int) | pick(Int) | step(Vector) | door(Platform) | hint | hurry | cancel | pause

const while_aiming: List<Command<Action>> = [
  Command { id: Action.cancel, label: "Let go", keys: "escape" },
  Command { id: Action.step(Vector { x: -1.0 }), label: "Send left", keys: "left" },
  Command { id: Action.step(Vector { x: 1.0 }), label: "Send right", keys: "right" },
  Command { id: Action.step(Vector { y: -1.0 }), label: "Send up", keys: "up" },
  Command { id: Action.step(Vector { y: 1.0 }), label: "Send down", keys: "down" },
]

const at_any_time: List<Command<Action>> = [
  Command { id: Action.hint, label: "Show or hide the hint", keys: "?" },
  Command { id: Action.hurry, label: "Hurry the clock", keys: "." },
  Command { id: Action.pause, label: "Pause", keys: "escape" },
]

var listener = shortcuts.Listener()

fn commands() -> List<Command<Action>> {
  var all = if controls.aiming is none { at_any_time } else { while_aiming + at_any_time }
  for platform in Platform.all {
    all.push(Command {
      id: Action.door(platform),
      label: "Hold a door",
      keys: "{platform.number()}",
    })
  }

  for who in game.station.in_sight() {
    initial = game.station.cast[who].initial()
    all.push(Command { id: Action.tap(who), label: "Tap", keys: initial })
    all.push(Command { id: Action.pick(who), label: "Pick", keys: "shift+{initial}" })
  }

  all
}

pub fn press(event: KeyEvent) {
  if game.phase != :playing { return }
  chosen = @listener.press(event, commands()) else return
  if event.repeat { return }
  controls.forget_pointer()
  match chosen {
    :tap(who) => controls.tap(who)
    :pick(who) => controls.pick(who)
    :step(direction) => controls.step_aside(direction)
    :door(platform) => game.toggle_door(platform)
    :hint => game.toggle_hint()
    :hurry => game.toggle_hurry()
    :cancel => controls.cancel()
    :pause => game.pause()
  }
}
