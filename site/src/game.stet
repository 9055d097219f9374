// The shift that's on screen, and the loop that runs it.
import ./rules/station { Station }

pub var station = Station(:evening, Random.below(1 << 30))

task run_frames {
  var last_frame = await Window.next_frame()
  loop {
    now = await Window.next_frame()

    // A stalled page gets no frames, so a long gap counts as a short one.
    elapsed = 1us * ((now - last_frame) * 1000.0).to_int_clamped(0, 100_000)
    last_frame = now
    _ = @station.advance(elapsed)
  }
}
