// The marks that help with steering: where travelers were sent, the hint, and what an aim would do.
import ../controls
import ../game
import ../rules/aim { Aim, Forecast }
import ../rules/vector { Vector }
import ../rules/walker { Route }
import ./bubble { Bubble, Tone }
import ./mark { Mark, Sign }
import ./svg

pub view Paths() {
  for who in game.station.in_sight() {
    if game.station.walker(who).plan is :nudged(route) {
      <g class="order"><Track who={who} route={route}/></g>
    }
  }
  if controls.aiming is some(who) {
    <g class="aim">
      <Ring at={game.station.seen_at(who)}/>
      if controls.offer is some(offer) {
        <Track who={who} route={offer.route}/>
      }
    </g>
  }
  <g class="hint">
    match game.hint {
      some(:split(mover, _, _) | :hand_over(mover, _)) => {
        <Ring at={game.station.seen_at(mover)}/>
        if game.hinted_way is some(way) { <Track who={mover} route={way.route}/> }
      }
      some(:peek(who)) => <Ring at={game.station.seen_at(who)}/>
      else => {}
    }
  </g>
}

view Track(who: Int, route: Route) {
  live line = aim.line_of(game.station, who, route)
  live path = svg.line(@line)

  <path class="edge" d={@path}/>
  <path class="core" d={@path}/>
  <Ring at={@line[@line.size - 1]}/>
}

view Ring(at: Vector) {
  <g transform={svg.translate(at)}><ellipse rx="40" ry="19"/></g>
}

pub view Outlook() {
  if controls.aiming is some(who) and controls.offer is some(offer) {
    <g class="outlook">
      forecast = aim.forecast(game.station, who, offer.route)
      if subject(forecast) is some(feet) {
        <Bubble feet={feet} text={wording(offer, forecast)} tone={tone(forecast)}/>
      }
    </g>
  }
}

// Where the person or the steam is that a forecast is about.
fn subject(forecast: Forecast) -> Vector? {
  match forecast.meeting {
    :blocked(other) | :bump(other, _) => game.station.seen_at(other)
    :clear => forecast.steam?.center
  }
}

fn wording(offer: Aim, forecast: Forecast) -> Text {
  meeting = match forecast.meeting {
    :clear => return "Through steam"
    :blocked(other) => "{game.station.name(other)} is in the way"
    :bump(_, :splits) => "Splits a loop"
    :bump(_, :joins) => "Joins two loops"
    :bump(_, :unsure) => "Anyone's guess"
  }

  outlook = if forecast.steam is none { meeting } else { "{meeting}, through steam" }
  if offer.has_no_way { "No way round. {outlook}" } else { outlook }
}

fn tone(forecast: Forecast) -> Tone {
  match (forecast.meeting, forecast.steam) {
    (:bump(_, :splits), none) => :good
    (:bump(_, :unsure), none) => :plain
    else => :bad
  }
}

// With no pointer to try one traveler after another, each has their forecast as a mark.
pub view Prospects() {
  if controls.aiming is some(who) and controls.target is none {
    <g class="prospects">
      for other in game.station.in_sight() {
        if other != who { <Prospect who={who} other={other}/> }
      }
    </g>
  }
}

view Prospect(who: Int, other: Int) {
  live offer = aim.without_drawing(game.station, who, :person(other))
  live forecast = aim.forecast(game.station, who, @offer.route)
  live sign = sign_for(@forecast)

  if @sign != :unsure or @forecast.steam is not none {
    <g
      data-who={other}
      data-over={game.station.name(other)}
      role="img"
      aria-label="{game.station.name(other)}: {wording(@offer, @forecast)}"
      transform="{svg.translate(game.station.seen_at(other))} translate(0 -74)"
    >
      <Mark sign={@sign} is_steamy={@forecast.steam is not none}/>
    </g>
  }
}

fn sign_for(forecast: Forecast) -> Sign {
  match forecast.meeting {
    :blocked(first) => :blocked(game.station.name(first))
    :bump(_, :splits) => :splits
    :bump(_, :joins) => :joins
    :bump(_, :unsure) | :clear => :unsure
  }
}
