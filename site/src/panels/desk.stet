// What's beside the concourse during a shift: the tallies, the buttons and the known mix-ups.
import icons { Icon }
import ../game
import ../rules/station { most_peeks, peek_recovery }
import ../rules/tangle
import ../saved
import ../words
import ./guide { Handbook }

pub view Desk() {
  <dl class="tallies">
    <div><dt>"Peeks"</dt><dd><Peeks/></dd></div>
    <div>
      <dt>"Reunited"</dt>
      <dd class="reunited">"{game.station.sorted_count()} of {game.station.shift.headcount()}"</dd>
    </div>
    <div>
      <dt>"Next arrivals"</dt>
      <dd class="arrivals">
        if game.station.waves_due.first() is some(wave) {
          {words.countdown(wave.at - game.station.clock)}
        } else {
          "None"
        }
      </dd>
    </div>
  </dl>
  <div class="buttons">
    <button aria-pressed={game.is_hinting} on.click={game.toggle_hint()}>
      <Icon name={icons.lightbulb}/>"Hint"
    </button>
    <button aria-pressed={game.is_hurrying} on.click={game.toggle_hurry()}>
      <Icon name={icons.fast_forward}/>"Hurry"
    </button>
    <button on.click={game.pause()}><Icon name={icons.pause}/>"Pause"</button>
    <button
      class="icon"
      aria-label={if saved.is_muted { "Unmute" } else { "Mute" }}
      on.click={saved.toggle_sound()}
    >
      <Icon name={if saved.is_muted { icons.volume_x } else { icons.volume_2 }}/>
    </button>
  </div>
  <MixUps/>
  <Handbook/>
}

// Each tag fills up as its peek comes back.
view Peeks() {
  live percent = game.station.nerve * 100 / peek_recovery

  <span class="peeks" role="img" aria-label="{game.station.peeks_left()} left">
    for tag in 0..most_peeks {
      fill = (@percent - 100 * tag).clamp(0, 100)
      <span class.ready={fill == 100} style.background-size="100% {fill}%"></span>
    }
  </span>
}

view MixUps() {
  live known = tangle.known_loops(game.station)

  <section class="mix-ups" aria-label="Known mix-ups">
    <h2>"Known mix-ups"</h2>
    if game.threads.is_empty() {
      <p>"Peek at a tag, and a thread will run from that bag to its owner."</p>
    }
    <ul>
      for mix_up in @known key mix_up.members[0] {
        <li class="loop" style.border-color={mix_up.color}>
          <span class="members">{describe(mix_up.members)}</span>
          <b>{words.countdown(mix_up.time_left)}</b>
        </li>
      }
      for thread in game.threads {
        if thread.color is not none { continue }
        <li class="loose-end">
          "{name(thread.holder)} has {game.station.name(thread.owner)}'s bag"
        </li>
      }
    </ul>
  </section>
}

fn name(who: Int) -> Text {
  game.station.name(who) + if game.station.walker(who).is_here() { "" } else { " (gone)" }
}

fn describe(members: [Int]) -> Text { "{members.map(who => name(who)).join(" → ")} ↺" }
