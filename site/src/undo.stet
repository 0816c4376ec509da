// A move and then Undo leave every frame in the slot where it was. Nothing on the page calls these.
import ./drum { Load, Slot }
import ./session { Session }

pub fn swap_and_undo(before: Session, first: Slot, second: Slot) -> Load {
  require first != second
  claim result == before.game.load

  var session = copy before
  session.swap(first, second)
  session.undo()
  session.game.load
}

pub fn load_and_undo(before: Session, load: Load) -> Load {
  require load != before.game.load
  claim result == before.game.load

  var session = copy before
  session.rearrange(load)
  session.undo()
  session.game.load
}

// The frames go back past a trial too, but that's no way to get the trial for free.
pub fn try_and_undo(before: Session, load: Load) -> Session {
  require before.can_move(), load != before.game.load
  claim result.game.load == before.game.load
  claim result.game.trials.any(trial => trial.load == load)

  var session = copy before
  session.rearrange(load)
  session.trial_spin()
  session.settle()
  session.undo()
  session
}
