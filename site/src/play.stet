// The game that's being played, and what the player can do to it.
import router
import ./batch { Batch }
import ./deal { Seed, seed_count }
import ./drum { Frame, Load, Slot }
import ./game { Game }
import ./motion { Spin }
import ./notes { Notes }
import ./pull { Weight }

pub var game = linked_game() else Game(:clover, Random.below(seed_count))
pub var notes = Notes.blank()

// This is none while the drum is at rest.
pub var spin: Spin? = none

pub live can_move = @spin is none and not @game.is_over()

// A link such as ?batch=clover&deal=7 names one deal.
fn linked_game() -> Game? {
  batch = try Batch.from_name(try router.query("batch"))
  seed = try Seed.of(try (try router.query("deal")).to_int())
  Game(batch, seed)
}

pub fn swap(first: Slot, second: Slot) {
  if @can_move { @game.swap(first, second) }
}

pub fn rearrange(load: Load) {
  if @can_move { @game.rearrange(load) }
}

pub fn pencil_in(frame: Frame, weight: Weight) { @notes.toggle(frame, weight) }
pub fn clear_notes() { @notes = Notes.blank() }

// The result goes on record only when the drum stops, so the page doesn't give it away early.
pub action trial_spin() {
  skip if running

  if not @can_move { return }
  var next = copy @game
  pull = next.trial_spin()
  await play_out(Spin { pull: pull.arrow() })
  @game = next
  @spin = none
}

fn play_out(start: Spin) {
  @spin = start
  var seconds = 0.0
  var last_frame = await Window.next_frame()
  while seconds < motion.trial_seconds {
    now = await Window.next_frame()

    // A hidden tab gets no frames, so a long gap counts as a short one.
    seconds += min(now - last_frame, 250.0) / 1000.0
    last_frame = now
    @spin = Spin { ..start, seconds }
  }
}
