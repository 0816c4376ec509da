// All that the player can do to a game. The page changes its game only by these methods.
import ./batch { Batch }
import ./beekeeper
import ./deal { Seed }
import ./drum { Frame, Load, Slot }
import ./game { Game, Trial }
import ./motion { Run, Spin }
import ./notes { Notes }
import ./pull { Pull, Weight, Weights }
import ./sitting { Sitting }

// A spin's outcome is fixed when it starts, but isn't shown until it stops.
data Running { outcome: Game, pull: Pull }

spec fn is_same_deal(one: Game, other: Game) -> Bool {
  one.batch == other.batch and one.seed == other.seed and one.hidden_deal() == other.hidden_deal()
}

spec fn have_same_hints(one: Game, other: Game) -> Bool {
  identical(one.readings, other.readings) and identical(one.answers, other.answers)
}

// `game` is as the page shows it.
pub type Session { pub readonly game: Game, pub readonly notes: Notes, running: Running? = none }
  // A spin is of the frames that are in the drum, and wobbles by their real pull.
  claim if @running is some(running) {
    not @game.is_over()
      and is_same_deal(running.outcome, @game)
      and running.outcome.load == @game.load
      and running.outcome.earlier_loads == @game.earlier_loads
      and have_same_hints(running.outcome, @game)
      and running.pull == @game.hidden_deal().weights.pull(@game.load)
  }
  // Each of the rest is true of every method but a new deal, including any that's added later.
  claim every method except [start] { is_same_deal(@game, old @game) }
  // A trial counts from the moment that it starts, and is never taken back.
  claim every method except [start] { @latest().trials.starts_with((old @latest()).trials) }
  // A hint's price is never taken back, and nothing but a hint adds to it.
  claim every method except [start] { @game.has_hints_of(old @game) }
  claim every method except [start, read_loop, ask_beekeeper] { have_same_hints(@game, old @game) }
  // There's one full-speed run, and only after a trial.
  claim every method except [start] {
    if old @latest().is_over() {
      identical(@latest(), old @latest())
    } else {
      not @latest().is_over() or not (old @game).trials.is_empty()
    }
  }
  // Frames stay where they are while the drum spins.
  claim every method except [start] { not old @is_spinning() or @game.load == old @game.load }
  // Nothing changes the notes on the side, so there's no other way to wipe them.
  claim every method except [start, pencil_in, clear_notes] { @notes == old @notes }
  // Each change of load is one move, and nothing else is.
  claim every method except [start, undo] { @game.remembers_move_from(old @game) }
  // Undo has no load to give but those that the drum has had, since a new deal starts with none.
  claim every method except [start] {
    every kept in @game.earlier_loads {
      kept == (old @game).load or (old @game).earlier_loads.has(kept)
    }
  }

pub fn Session.new(sitting: Sitting) -> Session {
  claim identical(result.sitting(), sitting) and not result.is_spinning()

  Session { game: sitting.game, notes: sitting.notes }
}

pub fn Session.is_spinning(self) -> Bool { @running is not none }
pub fn Session.can_move(self) -> Bool { not @is_spinning() and not @game.is_over() }

// Without a trial, a run could only be a blind guess.
pub fn Session.can_run(self) -> Bool { @can_move() and not @game.trials.is_empty() }

pub fn Session.can_ask(self) -> Bool { @can_move() and @game.can_ask() }

pub fn Session.can_undo(self) -> Bool {
  claim result == (@game.earlier_loads.size > 0 and @running is none and @game.stage == :testing)

  @can_move() and @game.can_undo()
}

pub fn Session.has_work_to_lose(self) -> Bool { @latest().has_work_to_lose() }

// The game as it will be once the drum has stopped.
fn Session.latest(self) -> Game { @running?.outcome else @game }

// What's saved has the outcome of a spin that's under way, so a reload can't take it back.
pub fn Session.sitting(self) -> Sitting {
  claim identical(result.game, @latest()) and result.notes == @notes

  Sitting { game: @latest(), notes: @notes }
}

// The frames' weights, from the moment that a full-speed run begins to shake their covers off.
pub fn Session.revealed(self) -> Weights? {
  claim result == if @latest().is_over() { some(@game.hidden_deal().weights) } else { none }

  @latest().revealed()?.weights
}

// The spin that's under way, this long after it started.
pub fn Session.spin(self, seconds: F64) -> Spin? {
  claim (result is none) == not @is_spinning()

  running = try @running
  run = match running.outcome.stage {
    :testing => Run.trial
    :harvested => Run.harvest
    :walked_off => Run.walk
  }

  Spin { run, pull: running.pull.vector(), seconds }
}

pub fn Session.start(edit self, batch: Batch, seed: Seed) {
  claim identical(@game, Game(batch, seed)) and @notes.is_blank() and not @is_spinning()
  claim @game.earlier_loads.is_empty()

  self = Session(Sitting(batch, seed))
}

pub fn Session.swap(edit self, first: Slot, second: Slot) {
  claim if old @can_move() { @game.load == (old @game).load.swapped(first, second) }
  claim @game.trials == old @game.trials and @game.stage == old @game.stage
  claim identical(@running, old @running)

  if @can_move() { @game.swap(first, second) }
}

pub fn Session.rearrange(edit self, load: Load) {
  claim if old @can_move() { @game.load == load }
  claim @game.trials == old @game.trials and @game.stage == old @game.stage
  claim identical(@running, old @running)

  if @can_move() { @game.rearrange(load) }
}

pub fn Session.undo(edit self) {
  claim @game.trials == old @game.trials and @game.stage == old @game.stage
  claim identical(@running, old @running)
  claim if old @can_undo() {
    @game.earlier_loads + [@game.load] == (old @game).earlier_loads and @game.fresh_answer is none
  } else {
    identical(@game, old @game)
  }

  if @can_move() { @game.undo() }
}

pub fn Session.pencil_in(edit self, frame: Frame, weight: Weight) {
  claim identical(@game, old @game) and identical(@running, old @running)
  claim @notes.guess(frame) == if (old @notes).guess(frame) == weight { none } else { some(weight) }
  claim every other: Frame {
    other == frame or @notes.guess(other) == (old @notes).guess(other)
  }

  @notes.toggle(frame, weight)
}

pub fn Session.clear_notes(edit self) {
  claim @notes.is_blank() and identical(@game, old @game) and identical(@running, old @running)

  @notes = Notes.blank()
}

pub fn Session.read_loop(edit self, index: Int) {
  claim @game.load == old @game.load and @game.trials == old @game.trials
  claim @game.stage == old @game.stage and identical(@running, old @running)
  claim if old @can_move() and (old @game).can_read(index) {
    @game.is_read(index) and @game.hint_count() == (old @game).hint_count() + 1
  } else {
    identical(@game, old @game)
  }

  if @can_move() { @game.read_loop(index) }
}

pub fn Session.ask_beekeeper(edit self) {
  claim @game.load == old @game.load and @game.trials == old @game.trials
  claim @game.stage == old @game.stage and identical(@running, old @running)
  claim if old @can_ask() {
    answer = beekeeper.answer_for(@game.batch, @game.trials, @game.load)
    price = if (old @game).answers.has(answer) { 0 } else { 1 }
    @game.fresh_answer == answer and @game.hint_count() == (old @game).hint_count() + price
  } else {
    identical(@game, old @game)
  }

  if @can_move() { @game.ask_beekeeper() }
}

pub fn Session.trial_spin(edit self) {
  claim identical(@game, old @game)
  claim if not old @can_move() { identical(@running, old @running) }

  // The load goes in the log, unless it's there already.
  spec load = (old @game).load
  spec logged = (old @game).trials
  spec trial = Trial { load, pull: (old @game).hidden_deal().weights.pull(load) }
  claim if old @can_move() {
    @is_spinning()
      and not @latest().is_over()
      and @latest().trials == if logged.has(trial) { logged } else { logged + [trial] }
  }

  if not @can_move() { return }
  var outcome = copy @game
  pull = outcome.trial_spin()
  @running = Running { outcome, pull }
}

pub fn Session.run_at_full_speed(edit self) {
  claim identical(@game, old @game)
  claim if old @can_run() {
    @is_spinning() and @latest().is_over() and @latest().trials == @game.trials
  } else {
    identical(@running, old @running)
  }

  if not @can_run() { return }
  var outcome = copy @game
  pull = outcome.run_at_full_speed()
  @running = Running { outcome, pull }
}

// Stops the drum, and shows the spin's outcome.
pub fn Session.settle(edit self) {
  claim identical(@game, old @latest()) and not @is_spinning()

  @game = @latest()
  @running = none
}
