// The game that the page opens with, which is the one that was left or the one that a link names.
import json { Json }
import ./batch { Batch }
import ./deal { Seed }
import ./game { Game }
import ./notes { Notes }

// A saved sitting is checked against the claims of its types when it's read.
pub data Sitting { game: Game, notes: Notes }
pub Sitting is Json

pub fn Sitting.new(batch: Batch, seed: Seed) -> Sitting {
  Sitting { game: Game(batch, seed), notes: Notes.blank() }
}

// A link such as ?batch=clover&deal=7 names one deal.
pub data Link { batch: Batch, seed: Seed }

fn Link.read(batch: Str?, deal: Str?) -> Link? {
  Link { batch: try Batch.from_name(try batch), seed: try Seed.of(try (try deal).to_int()) }
}

pub fn Link.query(self) -> Text { "?batch={@batch.name}&deal={@seed}" }

pub fn Link.names(self, game: Game) -> Bool { game.batch == @batch and game.seed == @seed }

pub type Address = no_link | damaged | link(Link)

pub fn Address.read(batch: Str?, deal: Str?) -> Address {
  // No batch or deal is passed over, and none is guessed at.
  claim (result is :no_link) == (batch is none and deal is none)
  claim if result is :link(link) { batch == link.batch.name and deal?.to_int() == link.seed }

  if batch is none and deal is none { return :no_link }
  :link(Link.read(batch, deal) else return :damaged)
}

pub proof fn link_reads_back(link: Link) {
  claim link.query() == "?batch={link.batch.name}&deal={link.seed}"
  claim Address.read(link.batch.name, "{link.seed}") == :link(link)
}

// A link to the deal that's still being played carries on with it. So does any other link, if
// there are trials to lose, since the page has to ask first.
pub fn resume(saved: Sitting?, address: Address) -> Sitting? {
  // No address costs the player the trials of a game that isn't finished.
  spec is_under_way =
    saved is some(kept) and kept.game.stage == :testing and kept.game.trials.size > 0
  claim if address is not :link(_) or is_under_way { result == saved }

  // A link resumes its own deal only if that's unfinished, and otherwise starts from nothing.
  claim if address is :link(named) and not is_under_way {
    if saved is some(kept)
        and kept.game.stage == :testing
        and kept.game.batch == named.batch
        and kept.game.seed == named.seed {
      result == saved
    } else {
      result == Sitting { game: Game(named.batch, named.seed), notes: Notes.blank() }
    }
  }

  // So no link opens on an ending.
  claim if address is :link(_) { result is some(opened) and opened.game.stage == :testing }

  :link(wanted) = address else return saved
  if saved is some(left) and not left.game.is_over() {
    if wanted.names(left.game) or left.game.has_work_to_lose() { return left }
  }

  Sitting(wanted.batch, wanted.seed)
}
