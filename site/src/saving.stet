// The browser keeps one game. This saves it, and follows what other tabs do to it.
import storage
import ./play
import ./sitting { Sitting }

live saved = storage.slot<Sitting?>("sitting", none, on.outside_change: catch_up())
live to_save = play.current.sitting()

// What was saved when the page opened. It stays as it was, whatever is saved afterward.
pub var found_on_opening = @saved.value

// How many times another tab has changed the game or the notes.
pub var outside_changes = 0

task save {
  restart on @to_save

  // Saving what another tab has just sent could overwrite that tab's next move.
  if @saved.value != @to_save { @saved.set(@to_save) }
}

// A tab that didn't catch up would erase the newer game at its next move.
fn catch_up() {
  newer = @saved.value else return
  if newer == @to_save { return }
  play.switch_to(newer)
  @outside_changes += 1
}
