// Makes every deal that a link can name. That shows that dealing always comes to an end, and that
// no link gives other weights than it did when it was shared.
import /site/src/batch { Batch }
import /site/src/deal { Deal, seed_count }

// Links are out in the world, so if one of these differs, mend the dealing and not the number.
table published_fingerprint(batch: Batch) -> Int {
  :clover     => 194_807_473
  :linden     => 349_066_036
  :lavender   => 948_552_778
  :chestnut   => 221_053_908
  :wildflower => 163_583_325
}

fn fingerprint(batch: Batch) -> Int {
  var hash = 0
  for seed in 0..seed_count {
    for weight in Deal(batch, seed).weights.kilograms {
      hash = (hash * 31 + weight) % 1_000_000_007
    }
  }

  hash
}

fn main() -> u8 {
  var status: u8 = 0
  for batch in Batch.all {
    found = fingerprint(batch)
    if found != published_fingerprint(batch) {
      Log.line("the deals of {batch.name} have changed, and their fingerprint is now {found}")
      status = 1
    }
  }

  status
}
