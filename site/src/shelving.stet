// The best scores, as they're saved and shown.
import storage
import ./game { Game }
import ./play
import ./saving
import ./shelf { Score, Shelf }

// This can be read as the page opens, and older pages use it too. But a browser that's killed can
// lose a minute of it, so each score is copied to a record.
live saved_shelf = storage.slot("shelf", Shelf.empty())
live records = storage.records<Score>("scores")

pub var shelf = @saved_shelf.value

pub fn shelve(played: Game) {
  if played.jars() > 0 { @saved_shelf.change(it => it.record(played)) }
}

// An earlier version of the page may have been closed before it shelved a win.
task shelve_saved_win {
  if saving.found_on_opening is some(left) { shelve(left.game) }
}

task keep_scores {
  run while not @records.is_loading
  restart on @saved_shelf.value

  for score in @saved_shelf.value.scores() {
    // A browser that allows no records gets the notice for a new best, and not at every visit.
    if @records.is_unavailable and score.jars <= @shelf.jars(score.batch) { continue }
    if not @records.all.has(score.key()) { @records.set(score.key(), score) }
  }
}

// Jars are saved as their run starts. They're shown once it has stopped and they're on the disk, or
// the page has said that they can't be.
task show_scores {
  run while not play.current.is_spinning() and (@records.is_saved or @records.has_failed)
  restart on @records.all

  for _, score in @records.all { @shelf.restore(score) }
}
