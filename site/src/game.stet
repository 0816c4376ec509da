// One batch, from the deal to the full-speed run.
import json { Json }
import ./batch { Batch }
import ./beekeeper { Answer }
import ./deal { Deal, Seed }
import ./drum { Load, Slot, opposite, pair_alike }
import ./pull { Pull, balance_depends_on_pairs }

pub type Stage = testing | harvested | walked_off

pub data Trial { load: Load, pull: Pull }

// How many moves Undo can take back.
pub const undo_limit = 50

// The deal is private, so the page can learn of it only from a trial, or once the game is over.
// - `readings` has the place in `trials` of each one whose loop the player has paid to have read.
// - `answers` has all that the beekeeper has said, from the earliest.
// - `fresh_answer` is the last that was given, until the load or the trials change.
// - `earlier_loads` has the load from just before each move that can be undone, from the earliest.
pub type Game {
  pub readonly batch: Batch,
  pub readonly seed: Seed,
  deal: Deal,
  pub readonly load: Load = Load.alphabetical(),
  pub readonly trials: List<Trial> = [],
  pub readonly stage: Stage = :testing,
  pub readonly readings: Set<Int> = Set(),
  pub readonly answers: Set<Answer> = Set(),
  pub readonly fresh_answer: Answer? = none,
  pub readonly earlier_loads: List<Load> = [],
}
  // Every trial on record is true of the frames as they are now, so none has lost any honey.
  claim every trial in @trials { trial.pull == @deal.weights.pull(trial.load) }
  claim if @stage == :harvested { @deal.weights.pull(@load).is_balanced() }
  claim if @stage == :walked_off { not @deal.weights.pull(@load).is_balanced() }
  // Only a loop that wobbled is paid for.
  claim every index in @readings {
    0 <= index < @trials.size and not @trials[index].pull.is_balanced()
  }
  // No answer is shown that hasn't been paid for.
  claim if @fresh_answer is some(answer) { @answers.has(answer) }
  // No method, even one that's added later, changes the deal, drops a trial or a hint, or alters a
  // finished game.
  claim every method {
    @batch == old @batch
      and @seed == old @seed
      and @deal == old @deal
      and @trials.size >= old @trials.size
      and @trials[..old @trials.size] == old @trials
      and @has_hints_of(old self)
      and (not old @is_over() or self == old self)
  }

pub Stage is Json
pub Trial is Json
pub Game is Json

pub fn Game.new(batch: Batch, seed: Seed) -> Game {
  claim result.batch == batch and result.seed == seed and result.deal == Deal(batch, seed)
  claim result.stage == :testing and result.trials.is_empty() and result.hint_count() == 0
  claim result.load == Load.alphabetical() and result.earlier_loads.is_empty()
  claim not result.deal.weights.pull(result.load).is_balanced()

  Game { batch, seed, deal: Deal(batch, seed) }
}

// Lets other modules' claims speak of the deal, which their code still can't read.
pub spec fn Game.hidden_deal(self) -> Deal { @deal }

pub spec fn Game.has_hints_of(self, earlier: Game) -> Bool {
  @hint_count() >= earlier.hint_count()
    and (every index in earlier.readings { @readings.has(index) })
    and every answer in earlier.answers { @answers.has(answer) }
}

// If the load has changed, the old one is next for Undo, and only the earliest of 50 is forgotten
// to make room. Otherwise there's been no move.
pub spec fn Game.remembers_move_from(self, before: Game) -> Bool {
  if @load == before.load {
    @earlier_loads == before.earlier_loads
  } else if before.earlier_loads.size < 50 {
    @earlier_loads == before.earlier_loads + [before.load]
  } else {
    @earlier_loads == before.earlier_loads[1..] + [before.load]
  }
}

pub fn Game.is_over(self) -> Bool { @stage != :testing }

pub fn Game.has_work_to_lose(self) -> Bool { not @is_over() and not @trials.is_empty() }

pub fn Game.revealed(self) -> Deal? {
  claim result == if @stage == :testing { none } else { some(@deal) }

  if @is_over() { @deal } else { none }
}

// The place in `trials` of the one that spun the frames just as they are now.
pub fn Game.current_trial(self) -> Int? {
  claim match result {
    some(index) => 0 <= index < @trials.size and @trials[index].load == @load
    none => @trials.all(trial => trial.load != @load)
  }

  @trials.find_where(trial => trial.load == @load)
}

// The place in `trials` of one that wobbled with the pairs that are in the drum. That's this very
// load's trial if there is one, and otherwise the earliest.
pub fn Game.wobbled_in(self) -> Int? {
  claim (result is none)
    == @trials.all(trial => not pair_alike(trial.load, @load) or trial.pull.is_balanced())

  // It's never a false alarm, which could talk the player out of a win.
  claim result is none or not @deal.weights.pull(@load).is_balanced()

  prove every trial in @trials {
    not pair_alike(trial.load, @load)
      or trial.pull.is_balanced() == @deal.weights.pull(@load).is_balanced()
  } by {
    if pair_alike(trial.load, @load) { balance_depends_on_pairs(@deal.weights, trial.load, @load) }
  }

  index = @current_trial() else try @trials.find_where(trial => trial.load.has_pairs_of(@load))
  if @trials[index].pull.is_balanced() { none } else { index }
}

pub fn Game.rearrange(edit self, load: Load) {
  claim if old @is_over() or load == old @load {
    identical(self, old self)
  } else {
    identical(self, Game { ..old self, load, fresh_answer: none, earlier_loads: @earlier_loads })
  }

  claim @remembers_move_from(old self)

  if @is_over() or load == @load { return }
  @earlier_loads.push(@load)
  if @earlier_loads.size > undo_limit { @earlier_loads.remove(0) }
  @load = load
  @fresh_answer = none
}

pub fn Game.swap(edit self, first: Slot, second: Slot) {
  claim identical(self, Game {
    ..old self,
    load: @load,
    fresh_answer: @fresh_answer,
    earlier_loads: @earlier_loads,
  })

  claim @remembers_move_from(old self)

  // The two frames trade places, and the other six stay where they were.
  spec was = (old @load).frames
  claim if not old @is_over() {
    @load.frames[first] == was[second] and @load.frames[second] == was[first] and every slot: Slot {
      slot == first or slot == second or @load.frames[slot] == was[slot]
    }
  }

  @rearrange(@load.swapped(first, second))
}

pub fn Game.can_undo(self) -> Bool { not @is_over() and not @earlier_loads.is_empty() }

// Only the frames go back. A trial or a hint since the move has been seen, so it still counts.
pub fn Game.undo(edit self) {
  claim identical(self, Game {
    ..old self,
    load: @load,
    fresh_answer: @fresh_answer,
    earlier_loads: @earlier_loads,
  })

  if @is_over() { return }
  @load = @earlier_loads.pop() else return
  @fresh_answer = none
}

// Spinning a load for a second time teaches nothing, so it isn't counted again.
pub fn Game.trial_spin(edit self) -> Pull {
  claim result == @deal.weights.pull(@load)
  claim identical(self, Game { ..old self, trials: @trials, fresh_answer: @fresh_answer })
  spec is_new = not old @is_over() and old @trials.all(trial => trial.load != @load)
  claim if is_new {
    @trials == old @trials + [Trial { load: @load, pull: result }] and @fresh_answer is none
  }

  claim if not is_new { identical(self, old self) }

  pull = @deal.weights.pull(@load)
  if not @is_over() and @current_trial() is none {
    @trials.push(Trial { load: @load, pull })
    @fresh_answer = none
  }

  pull
}

// There's one full-speed run, and it ends the game either way.
pub fn Game.run_at_full_speed(edit self) -> Pull {
  claim result == @deal.weights.pull(@load)
  claim @is_over() and identical(self, Game { ..old self, stage: @stage })

  // Nobody who matched every pair loses the batch, and nobody who didn't gets the honey.
  spec weights = (old @deal).weights
  claim (@stage == :harvested) == every slot: Slot {
    weights.of(@load.frames[slot]) == weights.of(@load.frames[opposite(slot)])
  }

  pull = @deal.weights.pull(@load)
  @stage = if pull.is_balanced() { :harvested } else { :walked_off }
  pull
}

// Once the deal has ended, every loop is read for free.
pub fn Game.is_read(self, index: Int) -> Bool { @is_over() or @readings.has(index) }

pub fn Game.can_read(self, index: Int) -> Bool {
  0 <= index < @trials.size and not @trials[index].pull.is_balanced() and not @is_read(index)
}

pub fn Game.read_loop(edit self, index: Int) {
  claim identical(self, Game { ..old self, readings: @readings })
  claim if not old @can_read(index) { identical(self, old self) }
  claim if old @can_read(index) { @is_read(index) and @hint_count() == old @hint_count() + 1 }

  if @can_read(index) { @readings.add(index) }
}

pub fn Game.can_ask(self) -> Bool {
  claim result
    == (@stage == :testing
      and not @trials.is_empty()
      and @trials.all(trial => trial.load != @load or not trial.pull.is_balanced()))

  if @current_trial() is some(index) and @trials[index].pull.is_balanced() { return false }
  not @is_over() and not @trials.is_empty()
}

pub fn Game.ask_beekeeper(edit self) {
  claim identical(self, Game { ..old self, answers: @answers, fresh_answer: @fresh_answer })
  claim if not old @can_ask() { identical(self, old self) }

  // The answer doesn't depend on the deal, and is paid for only the first time that it's given.
  claim if old @can_ask() {
    answer = beekeeper.answer_for(@batch, @trials, @load)
    @fresh_answer == answer
      and @hint_count() == old @hint_count() + if (old @answers).has(answer) { 0 } else { 1 }
  }

  // It's true of the real frames, unless the save was edited to have weights that aren't its
  // batch's.
  claim if old @can_ask() and @batch.allows(@deal.weights) {
    @fresh_answer is some(answer) and answer.is_true_of(@deal.weights)
  }

  if not @can_ask() { return }
  answer = beekeeper.answer_for(@batch, @trials, @load)
  @answers.add(answer)
  @fresh_answer = answer
}

pub fn Game.has_asked(self) -> Bool { not @answers.is_empty() }
pub fn Game.hint_count(self) -> Int { @readings.size + @answers.size }

pub type Jars = Int where 0 <= it <= 3

// How many trials and hints over par still earn two jars.
pub const spare_trials = 3

// `spent` counts each trial and each hint.
fn jars_for_win(batch: Batch, spent: Int, has_asked: Bool) -> Jars {
  // A win within par earns three jars, within three more trials two, and after that one. Asking the
  // beekeeper gives up the third.
  claim (result == 3) == (spent <= batch.par and not has_asked)
  claim (result >= 2) == (spent <= batch.par + 3)
  claim result >= 1

  if spent <= batch.par and not has_asked { return 3 }
  if spent <= batch.par + spare_trials { 2 } else { 1 }
}

pub fn Game.jars(self) -> Jars {
  claim (result > 0) == (@stage == :harvested)

  // Each hint counts as a trial, and asking the beekeeper gives up the third jar.
  spec spent = @trials.size + @readings.size + @answers.size
  claim (result == 3) == (@stage == :harvested and spent <= @batch.par and @answers.size == 0)
  claim (result >= 2) == (@stage == :harvested and spent <= @batch.par + 3)

  if @stage != :harvested { return 0 }
  jars_for_win(@batch, @trials.size + @hint_count(), @has_asked())
}
