// Plays out a spin that the session has started, with its sounds, and then stops the drum.
import ./play
import ./sound

// How long the drum has been spinning.
pub var seconds = 0.0

pub action play_out() {
  skip if running

  @seconds = 0.0
  first = play.spin else return
  sound.play_spin(first)
  var last_frame = await Window.next_frame()
  while @seconds < first.run.seconds {
    now = await Window.next_frame()

    // A hidden tab gets no frames, so a long gap counts as a short one.
    @seconds += min(now - last_frame, 250.0) / 1000.0
    last_frame = now
  }

  play.settle()
}

// This is for a spin whose game has been replaced, so there's no drum left to stop.
pub fn cut_short() {
  play_out.stop()
  sound.hush()
}
