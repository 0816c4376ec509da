// The game that's being played, and what the player can do to it.
import router
import storage
import ./batch { Batch }
import ./deal { seed_count }
import ./drum { Frame, Load, Slot }
import ./game { Game }
import ./motion { Spin }
import ./notes { Notes }
import ./pull { Weight, Weights }
import ./shelf { Shelf }
import ./sitting { Link, Sitting }
import ./sound

live saved_sitting = storage.slot<Sitting?>("sitting", none)
live saved_shelf = storage.slot("shelf", Shelf.empty())

var opening = sitting.resume(
  @saved_sitting.value,
  Link.read(router.query("batch"), router.query("deal")),
) else Sitting(:clover, Random.below(seed_count))

// The game as the page shows it.
pub var game = @opening.game
pub var notes = @opening.notes

// These are none while the drum is at rest. A spin's outcome is fixed when it starts, but isn't
// shown until it stops.
pub var spin: Spin? = none
var outcome: Game? = none

live latest = @outcome else @game

pub live shelf = @saved_shelf.value
pub live can_move = @spin is none and not @game.is_over()
pub live has_work_to_lose = not @latest.is_over() and not @latest.trials.is_empty()

// Without a trial, a run could only be a blind guess.
pub live can_run = @can_move and not @game.trials.is_empty()

// The frames' weights, from the moment that a full-speed run begins to shake their covers off.
pub live revealed: Weights? = @latest.revealed()?.weights

task finish_opening {
  // The page may have been closed in the middle of a golden run.
  settle()

  // If the link stayed in the address, a reload would go back to its deal.
  if router.query("deal") is not none { router.replace("?") }
}

task save {
  restart on @latest, @notes

  @saved_sitting.set(Sitting { game: @latest, notes: @notes })
}

pub fn start(batch: Batch) {
  play_out.stop()
  sound.hush()
  settle()
  @game = Game(batch, Random.below(seed_count))
  @notes = Notes.blank()
}

pub fn swap(first: Slot, second: Slot) {
  if not @can_move { return }
  @game.swap(first, second)
  sound.knock()
}

pub fn rearrange(load: Load) {
  if not @can_move { return }
  @game.rearrange(load)
  sound.knock()
}

pub fn pencil_in(frame: Frame, weight: Weight) { @notes.toggle(frame, weight) }
pub fn clear_notes() { @notes = Notes.blank() }

pub fn trial_spin() {
  if not @can_move { return }
  var next = copy @game
  pull = next.trial_spin()
  @outcome = next
  play_out(Spin { run: :trial, pull: pull.arrow() })
}

pub fn run_at_full_speed() {
  if not @can_run { return }
  var next = copy @game
  pull = next.run_at_full_speed()
  @outcome = next
  play_out(Spin { run: if pull.is_balanced() { :harvest } else { :walk }, pull: pull.arrow() })
}

action play_out(first: Spin) {
  skip if running

  @spin = first
  sound.play_spin(first)
  var seconds = 0.0
  var last_frame = await Window.next_frame()
  while seconds < first.run.seconds {
    now = await Window.next_frame()

    // A hidden tab gets no frames, so a long gap counts as a short one.
    seconds += min(now - last_frame, 250.0) / 1000.0
    last_frame = now
    @spin = Spin { ..first, seconds }
  }

  settle()
}

// Stops the drum, shows the spin's outcome, and puts any jars on the shelf.
fn settle() {
  @game = @latest
  @outcome = none
  @spin = none
  (batch, jars) = (@game.batch, @game.jars())
  if jars > 0 { @saved_shelf.change(it => it.record(batch, jars)) }
}
