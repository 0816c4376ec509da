// The player's best score in each batch.
import json { Json }
import ./batch { Batch }
import ./game { Game, Jars }

pub type Shelf { best: Map<Batch, Jars> }
  // A jar that's been won is never taken away.
  claim every method {
    every batch: Batch { @jars(batch) >= old @jars(batch) }
  }

pub Shelf is Json

pub fn Shelf.empty() -> Shelf { Shelf { best: Map() } }

pub fn Shelf.jars(self, batch: Batch) -> Jars { @best.get(batch) else 0 }

// This takes the game and not a score, so no caller can shelve jars that weren't won.
pub fn Shelf.record(edit self, game: Game) {
  claim @jars(game.batch) == max(game.jars(), old @jars(game.batch))
  claim every other: Batch { other == game.batch or @jars(other) == old @jars(other) }

  // Only a full-speed run of a drum that's really balanced changes the shelf.
  spec is_won = game.is_over() and game.hidden_deal().weights.pull(game.load).is_balanced()
  claim is_won or identical(self, old self)

  if game.jars() > @jars(game.batch) { @best[game.batch] = game.jars() }
}

// One batch's best score, to be saved by itself. Only a shelf gives one out.
pub type Score { pub readonly batch: Batch, pub readonly jars: Jars }
pub Score is Json

// Each score has its own key, so no tab can save a lower one over a higher.
pub fn Score.key(self) -> Text { "{@batch.name}-{@jars}" }

pub proof fn keys_differ(one: Score, other: Score) {
  claim if one.key() == other.key() { one == other }
}

pub fn Shelf.scores(self) -> List<Score> {
  claim every score in result { score.jars == @jars(score.batch) }
  claim every batch: Batch {
    @jars(batch) == 0 or result.has(Score { batch, jars: @jars(batch) })
  }

  Batch.all.map(batch => Score { batch, jars: @jars(batch) }).filter(score => score.jars > 0)
}

pub fn Shelf.restore(edit self, score: Score) {
  claim @jars(score.batch) == max(score.jars, old @jars(score.batch))
  claim every other: Batch { other == score.batch or @jars(other) == old @jars(other) }

  if score.jars > @jars(score.batch) { @best[score.batch] = score.jars }
}
