// The beekeeper as README.md gives it, in the plainest terms, for the tests to compare with. Loads
// are written as their letters.

// Every way to deal these pairs of weights to the frames from A to H.
fn dealings(left: [Int]) -> List<List<Int>> {
  if left.is_empty() { return [[]] }
  var all = List<List<Int>>()
  for i, weight in left {
    if left.find(weight) != i { continue }
    for rest in dealings(left[..i] + left[i + 1..]) { all.push([weight] + rest) }
  }

  all
}

// All the weights that the batch with this name allows.
pub fn allowed_in(batch: Str) -> List<List<Int>> {
  match batch {
    "clover" => return dealings([1, 1, 1, 1, 1, 1, 3, 3])
    "linden" => return dealings([1, 1, 1, 1, 3, 3, 3, 3])
    "lavender" => return dealings([1, 1, 2, 2, 2, 2, 3, 3])
    "chestnut" => return dealings([1, 1, 2, 2, 3, 3, 4, 4])
    else => {}
  }

  var all = List<List<Int>>()
  for a in 1..=5 {
    for b in a..=5 {
      for c in b..=5 { all.append(dealings([1, 1, a, a, b, b, c, c])) }
    }
  }

  all
}

// Those of the allowed weights that would have given the same trials as the real ones.
pub fn still_possible(allowed: [List<Int>], real: [Int], tried: [Text]) -> List<List<Int>> {
  allowed.filter(weights => tried.all(load => [0, 1, 2, 3].all(slot => {
    (near, far) = (load[slot] - 'A', load[slot + 4] - 'A')
    weights[near] - weights[far] == real[near] - real[far]
  })))
}

fn is_sure(possible: [List<Int>], one: u8, other: u8) -> Bool {
  possible.all(weights => weights[one - 'A'] == weights[other - 'A'])
}

// Tries every way to pair these letters off.
pub fn has_sure_load(possible: [List<Int>], letters: [u8] = "ABCDEFGH") -> Bool {
  if letters.is_empty() { return true }
  for i in 1..letters.size {
    rest = letters[1..i] + letters[i + 1..]
    if is_sure(possible, letters[0], letters[i]) and has_sure_load(possible, letters: rest) {
      return true
    }
  }

  false
}

// This is none if the answer is to try another load.
pub fn sure_answer(possible: [List<Int>], load: Str) -> Text? {
  var astray = List<u8>()
  for slot, letter in load.bytes {
    if not is_sure(possible, letter, load[(slot + 4) % 8]) { astray.push(letter) }
  }

  astray.sort()
  if astray.is_empty() { return "{load} will balance." }
  if not has_sure_load(possible) { return none }
  second = astray[1..].first_where(other => is_sure(possible, astray[0], other))
    else panic("the rule names no second frame")
  "Put {Char(astray[0])} opposite {Char(second)}."
}
