// The shift that's on screen, and the loop that runs it.
import ./commentary
import ./controls
import ./luck { Luck }
import ./montage/endings
import ./rules/aim { Aim }
import ./rules/demo
import ./rules/hint { Hint }
import ./rules/shift { Shift }
import ./rules/station { Station }
import ./rules/tangle
import ./rules/timetable { Platform }
import ./rules/walker { Route }
import ./saved
import ./sound

// While the player is choosing a shift, the concourse plays by itself.
pub type Phase = choosing | playing | paused | finished

pub var phase = Phase.choosing
pub var station = demo.opening()
pub live threads = tangle.threads(@station)

pub var is_hurrying = false
pub var is_hinting = false

pub live hint: Hint? = if @is_hinting and @phase == :playing {
  hint.for_station(@station)
} else {
  none
}

pub live hinted_way: Aim? = if @hint?.pair() is some((mover, target)) {
  aim.without_drawing(@station, mover, :person(target))
} else {
  none
}

pub fn start(shift: Shift) {
  @station = Station(shift, Luck.crowd_seed(), Luck.deal())
  @phase = :playing
  @is_hurrying = false
  @is_hinting = shift == :dawn  // The hints are how the first shift teaches the game.
  commentary.reset("{shift.title}. {shift.summary}")
  Window.scroll_to("stage")  // On a phone, the menu was below it.
}

pub fn quit() {
  @station = demo.opening()
  @phase = :choosing
  commentary.reset("")
}

pub fn pause() {
  if @phase == :playing { @phase = :paused }
}

pub fn resume() {
  if @phase == :paused { @phase = :playing }
}

pub fn peek(who: Int) {
  // They may have gone out of sight between the press and its release.
  if not @station.is_in_sight(who) { return }
  if @station.peek(who) { sound.peek() }
  commentary.report_peek(who)
}

pub fn can_nudge(who: Int) -> Bool { @phase == :playing and @station.can_nudge(who) }

pub fn nudge(who: Int, route: Route) { @station.nudge(who, route) }

pub fn toggle_door(platform: Platform) { @station.toggle_door(platform) }

pub fn toggle_hint() { @is_hinting = not @is_hinting }

pub fn toggle_hurry() { @is_hurrying = not @is_hurrying }

task run_frames {
  run while @phase is :choosing | :playing

  var last_frame = await Window.next_frame()
  loop {
    now = await Window.next_frame()

    // A stalled page gets no frames, so a long gap counts as a short one.
    advance(1us * ((now - last_frame) * 1000.0).to_int_clamped(0, 250_000))
    last_frame = now
  }
}

fn advance(elapsed: Duration) {
  for event in @station.advance(station_time(elapsed)) {
    commentary.report(event)
    if @phase == :playing { sound.announce(event) }
    if event is :arrival(_) { @is_hurrying = false }
  }

  if not @station.is_over() { return }
  if @phase == :choosing { quit() } else { finish() }
}

fn finish() {
  @phase = :finished
  saved.record(@station.shift, u8(endings.score(endings.of(@station))))
}

// Time slows while the player takes aim, and flies when there's nothing to do.
fn station_time(elapsed: Duration) -> Duration {
  if controls.aiming is not none { return elapsed / 4 }
  if @phase == :choosing { return elapsed }
  if @station.is_deserted() { return elapsed * 10 }
  if @is_hurrying { elapsed * 5 } else { elapsed }
}

task play_demo {
  run while @phase == :choosing

  await sleep(2s)
  loop {
    await sleep(1.2s)
    demo.take_turn(edit @station)
  }
}

task pause_when_away {
  loop {
    await Window.wait_for(["blur"])
    pause()
  }
}
