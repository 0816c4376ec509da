// The player's best score in each batch.
import json { Json }
import ./batch { Batch }
import ./game { Game, Jars }

pub type Shelf { best: Map<Batch, Jars> }
  // A jar that's been won is never taken away.
  claim every method {
    every batch: Batch { @jars(batch) >= old @jars(batch) }
  }

pub Shelf is Json

pub fn Shelf.empty() -> Shelf { Shelf { best: Map() } }

pub fn Shelf.jars(self, batch: Batch) -> Jars { @best.get(batch) else 0 }

// This takes the game and not a score, so no caller can shelve jars that weren't won.
pub fn Shelf.record(edit self, game: Game) {
  claim @jars(game.batch) == max(game.jars(), old @jars(game.batch))
  claim every other: Batch { other == game.batch or @jars(other) == old @jars(other) }

  // Only a full-speed run of a drum that's really balanced changes the shelf.
  spec is_won = game.is_over() and game.hidden_deal().weights.pull(game.load).is_balanced()
  claim is_won or identical(self, old self)

  if game.jars() > @jars(game.batch) { @best[game.batch] = game.jars() }
}
