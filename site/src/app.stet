// Everyone Has the Wrong Bag: a game of steering travelers into each other.
import ./game
import ./keyboard
import ./luck { Dice, Luck }
import ./montage/endings
import ./montage/montage { Montage }
import ./panels/announcer { Announcer }
import ./panels/departures { Departures }
import ./panels/desk { Desk }
import ./panels/menu { PauseMenu, ShiftMenu }
import ./picture/concourse { Concourse }
import ./rules/luggage { Luggage }
import ./rules/station { Station }

// Nothing on the page reads a real bag but a peek and the montage, and only a collision moves one.
claim never uses Luggage.peek except [Station.peek]
claim never uses Luggage.unpack except [Station.unpacked]
claim never uses Luggage.bump except [Station.advance]
claim never uses Luggage.lose_sight_of except [Station.advance]

with Luck = Dice {}

view Page() {
  <main class="dark" on.keydown={keyboard.press(event)}>
    if game.phase == :finished { <Montage all={endings.of(game.station)}/> } else { <Game/> }
    if game.phase == :paused { <PauseMenu/> }
  </main>
}

view Game() {
  <div class="game">
    <div id="stage" class="stage">
      <Departures/>
      <Concourse/>
      <Announcer/>
    </div>
    <aside>
      <h1>"Everyone Has the " <em>"Wrong Bag"</em></h1>
      if game.phase == :choosing {
        <ShiftMenu/>
      } else {
        <Desk/>
      }
    </aside>
  </div>
}
