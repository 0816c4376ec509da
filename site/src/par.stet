// A way to earn three jars from any deal, with no luck. Nothing on the page calls this.
import ./batch { Batch }
import ./deal { Seed }
import ./drum { Frame, Load }
import ./game { Game }
import ./notes { Notes }
import ./pairing
import ./session { Session }
import ./sitting { Sitting }

// Spin the first load and the one that's linked to it. Then any notes that the log says fit both
// trials, and any load that they say will balance, win three jars.
pub fn notes_that_fit_win(batch: Batch, seed: Seed, notes: Notes, last_load: Load) -> Bool {
  claim result

  var session = Session(Sitting(batch, seed))
  session.trial_spin()
  session.settle()
  session.rearrange(Load.alphabetical().linked())
  session.trial_spin()
  session.settle()

  trials = copy session.game.trials
  if trials.size != 2 { return false }
  if not notes.fit(trials[0]) or not notes.fit(trials[1]) { return true }
  if not notes.predict(last_load).is_balanced() { return true }

  // The notes are out by the same amount for every frame.
  spec real = session.game.hidden_deal().weights
  spec guessed = notes.weights()
  prove every frame: Frame {
    guessed.of(frame) - guessed.of(:a) == real.of(frame) - real.of(:a)
  } by {
    pairing.differences_agree(real, guessed, trials[0].load, trials[1].load, frame, :a)
  }

  // The load really balances, so the run is a harvest. These steps also keep the proof quick.
  prove session.game.hidden_deal().weights.pull(last_load).is_balanced()
  session.rearrange(last_load)
  prove session.can_run() and session.game.hint_count() == 0
  session.run_at_full_speed()
  session.settle()
  prove session.game.stage == :harvested
  session.game.jars() == 3
}

// There are always such notes and such a load, since the real weights and the solution will do.
pub proof fn right_notes_fit(game: Game, notes: Notes) {
  require notes.weights() == game.hidden_deal().weights
  claim every trial in game.trials { notes.fit(trial) }
  claim notes.predict(game.hidden_deal().solution).is_balanced()
}
