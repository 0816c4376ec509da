// The session that's being played, and each change that the page can make to it.
import ./batch { Batch }
import ./deal { Seed, seed_count }
import ./drum { Frame, Load, Slot }
import ./links
import ./pull { Weight }
import ./saving
import ./session { Session }
import ./shelving { shelve }
import ./sitting { Sitting }
import ./sound
import ./spin_clock

pub var current = open_session()

pub live game = @current.game
pub live notes = @current.notes
pub live spin = @current.spin(spin_clock.seconds)
pub live can_move = @current.can_move()
pub live can_run = @current.can_run()
pub live can_ask = @current.can_ask()
pub live can_undo = @current.can_undo()

fn open_session() -> Session {
  resumed = sitting.resume(saving.found_on_opening, links.read_address())
  Session(resumed else Sitting(:clover, Random.below(seed_count)))
}

pub fn start(batch: Batch, seed: Seed) {
  @current.start(batch, seed)
  spin_clock.cut_short()
}

// Takes up the game as another tab has left it.
pub fn switch_to(newer: Sitting) {
  @current = Session(newer)
  spin_clock.cut_short()
}

pub fn swap(first: Slot, second: Slot) {
  if @can_move { sound.knock() }
  @current.swap(first, second)
}

pub fn rearrange(load: Load) {
  if @can_move { sound.knock() }
  @current.rearrange(load)
}

pub fn undo() {
  if @can_undo { sound.knock() }
  @current.undo()
}

pub fn pencil_in(frame: Frame, weight: Weight) { @current.pencil_in(frame, weight) }
pub fn clear_notes() { @current.clear_notes() }

pub fn read_loop(index: Int) { @current.read_loop(index) }
pub fn ask_beekeeper() { @current.ask_beekeeper() }

pub fn trial_spin() {
  @current.trial_spin()
  spin_clock.play_out()
}

pub fn run_at_full_speed() {
  if not @can_run { return }
  @current.run_at_full_speed()
  shelve(@current.sitting().game)
  spin_clock.play_out()
}

pub fn settle() { @current.settle() }
