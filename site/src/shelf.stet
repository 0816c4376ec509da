// The player's best score in each batch.
import json { Json }
import ./batch { Batch }
import ./game { Jars }

pub type Shelf { best: Map<Batch, Jars> }
pub Shelf is Json

pub fn Shelf.empty() -> Shelf { Shelf { best: Map() } }

pub fn Shelf.jars(self, batch: Batch) -> Jars { @best.get(batch) else 0 }

pub fn Shelf.record(edit self, batch: Batch, jars: Jars) {
  claim @jars(batch) == max(jars, old @jars(batch))

  // A jar that's been won is never taken away.
  claim every other: Batch { other == batch or @jars(other) == old @jars(other) }

  if jars > @jars(batch) { @best[batch] = jars }
}
