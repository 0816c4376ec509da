// One batch, from the deal to the full-speed run.
import json { Json }
import ./batch { Batch }
import ./deal { Deal, Seed }
import ./drum { Load, Slot, opposite }
import ./pull { Pull }

pub type Stage = testing | harvested | walked_off

pub data Trial { load: Load, pull: Pull }

// The deal is private, so the page can learn of it only from a trial, or once the game is over.
pub type Game {
  pub readonly batch: Batch,
  pub readonly seed: Seed,
  deal: Deal,
  pub readonly load: Load = Load.alphabetical(),
  pub readonly trials: List<Trial> = [],
  pub readonly stage: Stage = :testing,
}
  // Every trial on record is true of the frames as they are now, so none has lost any honey.
  claim every trial in @trials { trial.pull == @deal.weights.pull(trial.load) }
  claim if @stage == :harvested { @deal.weights.pull(@load).is_balanced() }
  claim if @stage == :walked_off { not @deal.weights.pull(@load).is_balanced() }

pub Stage is Json
pub Trial is Json
pub Game is Json

pub fn Game.new(batch: Batch, seed: Seed) -> Game { Game { batch, seed, deal: Deal(batch, seed) } }

pub fn Game.is_over(self) -> Bool { @stage != :testing }

pub fn Game.revealed(self) -> Deal? {
  claim result == if @stage == :testing { none } else { some(@deal) }

  if @is_over() { @deal } else { none }
}

// The place in `trials` of the one that spun the frames just as they are now.
pub fn Game.current_trial(self) -> Int? { @trials.find_where(trial => trial.load == @load) }

pub fn Game.rearrange(edit self, load: Load) {
  claim identical(self, if old @is_over() { old self } else { Game { ..old self, load } })

  if not @is_over() { @load = load }
}

pub fn Game.swap(edit self, first: Slot, second: Slot) {
  claim identical(self, Game { ..old self, load: @load })

  var load = copy @load
  load.swap(first, second)
  @rearrange(load)
}

// Spinning a load for a second time teaches nothing, so it isn't counted again.
pub fn Game.trial_spin(edit self) -> Pull {
  claim result == @deal.weights.pull(@load)
  claim identical(self, Game { ..old self, trials: @trials })
  spec is_new = not old @is_over() and old @trials.all(trial => trial.load != @load)
  claim if is_new {
    @trials == old @trials + [Trial { load: @load, pull: result }]
  }

  claim if not is_new { @trials == old @trials }

  pull = @deal.weights.pull(@load)
  if not @is_over() and @current_trial() is none { @trials.push(Trial { load: @load, pull }) }
  pull
}

// There's one full-speed run, and it ends the game either way.
pub fn Game.run_at_full_speed(edit self) -> Pull {
  claim result == @deal.weights.pull(@load)
  claim @is_over() and identical(self, Game { ..old self, stage: @stage })

  // Nobody who matched every pair loses the batch, and nobody who didn't gets the honey.
  spec weights = (old @deal).weights
  claim (@stage == :harvested) == every slot: Slot {
    weights.of(@load.frames[slot]) == weights.of(@load.frames[opposite(slot)])
  }

  pull = @deal.weights.pull(@load)
  @stage = if pull.is_balanced() { :harvested } else { :walked_off }
  pull
}

pub type Jars = Int where 0 <= it <= 3

// How many trials over par still earn two jars.
pub const spare_trials = 3

pub fn jars_for(batch: Batch, trial_count: Int) -> Jars {
  if trial_count <= batch.par { 3 } else if trial_count <= batch.par + spare_trials { 2 } else { 1 }
}

pub fn Game.jars(self) -> Jars {
  claim (result > 0) == (@stage == :harvested)

  if @stage == :harvested { jars_for(@batch, @trials.size) } else { 0 }
}
