// The session that's being played, with its clock, its sounds and its saving.
import ./batch { Batch }
import ./deal { Seed, seed_count }
import ./drum { Frame, Load, Slot }
import ./links
import ./pull { Weight }
import ./saving
import ./session { Session }
import ./shelving { shelve }
import ./sitting { Sitting }
import ./sound

pub var current = open_session()

// How long the drum has been spinning.
pub var seconds = 0.0

pub live game = @current.game
pub live notes = @current.notes
pub live spin = @current.spin(@seconds)
pub live can_move = @current.can_move()
pub live can_run = @current.can_run()
pub live can_ask = @current.can_ask()
pub live can_undo = @current.can_undo()

fn open_session() -> Session {
  resumed = sitting.resume(saving.found_on_opening, links.read_address())
  Session(resumed else Sitting(:clover, Random.below(seed_count)))
}

pub fn start(batch: Batch, seed: Seed) {
  @current.start(batch, seed)
  cut_spin_short()
}

pub fn switch_to(newer: Sitting) {
  @current = Session(newer)
  cut_spin_short()
}

pub fn swap(first: Slot, second: Slot) {
  if @can_move { sound.knock() }
  @current.swap(first, second)
}

pub fn rearrange(load: Load) {
  if @can_move { sound.knock() }
  @current.rearrange(load)
}

pub fn undo() {
  if @can_undo { sound.knock() }
  @current.undo()
}

pub fn pencil_in(frame: Frame, weight: Weight) { @current.pencil_in(frame, weight) }
pub fn clear_notes() { @current.clear_notes() }

pub fn read_loop(index: Int) { @current.read_loop(index) }
pub fn ask_beekeeper() { @current.ask_beekeeper() }

pub fn trial_spin() {
  @current.trial_spin()
  play_out()
}

pub fn run_at_full_speed() {
  if not @can_run { return }
  @current.run_at_full_speed()
  shelve(@current.sitting().game)
  play_out()
}

action play_out() {
  skip if running

  @seconds = 0.0
  first = @spin else return
  sound.play_spin(first)
  var last_frame = await Window.next_frame()
  while @seconds < first.run.seconds {
    now = await Window.next_frame()

    // A hidden tab gets no frames, so a long gap counts as a short one.
    @seconds += min(now - last_frame, 250.0) / 1000.0
    last_frame = now
  }

  @current.settle()
}

fn cut_spin_short() {
  play_out.stop()
  sound.hush()
  @current.settle()
}
