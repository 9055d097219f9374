// Choosing a shift, and taking a break from one.
import widgets/dialog { Dialog }
import ../game
import ../montage/endings
import ../rules/shift { Shift }
import ../saved
import ./guide { Keys }
import ./stars { Stars }

pub view ShiftMenu() {
  <p class="pitch">
    "Whenever two travelers collide, they apologize and leave with each other's suitcase. "
    "So steer them into each other until it all comes right."
  </p>
  <div class="shifts" role="group" aria-label="Choose a shift">
    for shift in Shift.all { <Ticket shift={shift}/> }
  </div>
}

view Ticket(shift: Shift) {
  <button class="plain ticket" data-shift={shift.name} on.click={game.start(shift)}>
    <span class="stub">{shift.time_of_day} <b>"Play"</b></span>
    <span class="details">
      <strong>{shift.title}</strong>
      <span>{shift.summary}</span>
      <span class="record">
        if saved.best(shift) is some(best) {
          <Stars earned={endings.stars(best, shift.headcount())}/>
          " Best: {best} of {shift.headcount()}"
        } else {
          "{shift.headcount()} travelers"
        }
      </span>
    </span>
  </button>
}

pub view PauseMenu() {
  // The key that opened this may still be down, and its repeats would close it again.
  <Dialog
    aria-label="Paused"
    on.close={game.resume()}
    on.keydown={if event.repeat and event.key is "Escape" | "Enter" { event.prevent_default() }}
  >
    <div class="stack">
      <h2>"Tea break"</h2>
      <p>"The trains will wait, for once."</p>
      <div class="row">
        <button class="primary" autofocus on.click={game.resume()}>"Resume"</button>
        <button on.click={game.start(game.station.shift)}>"Start over"</button>
        <button on.click={game.quit()}>"All shifts"</button>
      </div>
      <Keys/>
    </div>
  </Dialog>
}
