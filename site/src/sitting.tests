import test_tabs { css, open_blank_tab }
import ./drum { Frame, Slot }
import ./player {
  Saved, advice_of, answer_of, letters, open_deal, open_saved, reading_of, swap, tally_of, trial,
}

test "a sitting reads back as it was saved" (
  batch: Batch,
  seed: Seed,
  swaps: List<(Slot, Slot)>,
  marked: Frame,
) {
  var sitting = Sitting(batch, seed)
  sitting.notes.toggle(marked, 3)
  for (first, second) in swaps {
    _ = sitting.game.trial_spin()
    sitting.game.swap(first, second)
  }

  expect json.try_decode<Sitting>(json.encode(sitting)) == sitting
}

test "a saved game that breaks a rule isn't read" {
  var sitting = Sitting(:clover, 7)
  _ = sitting.game.trial_spin()
  text = json.encode(sitting)
  (good, bad) = each(
    (`"a","b"`, `"a","a"`),
    (`"north":0`, `"north":1`),
    (`"testing"`, `"harvested"`),
    (`[1,1,1,3`, `[1,1,1,2`),
  )

  expect text.contains(good)
  expect json.try_decode<Sitting>(text.replace(good, bad)) is none
}

test "a reload keeps the load, the trials and the notes" with test_tabs {
  tab = open_deal("clover", 7)
  trial(tab)
  swap(tab, "A", "F")
  tab.click("D weighs 3 kg")
  tab.reload()
  expect letters(tab) == "FBCDEAGH"
  expect tab.texts(css(".log strong")) == ["1 2.83 kg toward E"]
  expect tab.texts(css(".weight small")) == ["0 of 6", "1 of 2"]
}

test "a reload in the middle of a spin doesn't take it back" with test_tabs {
  tab = open_deal("clover", 7)
  tab.click("Trial spin")
  tab.reload()
  expect tab.is_visible("1 trial · par 2")
  swap(tab, "F", "H")
  tab.click("Full speed")
  tab.reload()
  expect advice_of(tab)[0] == "A golden run!"
  expect tab.is_visible("Clover, best 3 of 3 jars")
}

test "a saved win that never reached the shelf is put there, even if a link replaces it"
    with test_tabs {
  var sitting = Sitting(:clover, 7)
  _ = sitting.game.trial_spin()
  sitting.game.swap(5, 7)
  _ = sitting.game.run_at_full_speed()
  address = each("/", "/?batch=clover&deal=7", "/?batch=linden&deal=7")
  tab = open_saved(Saved { sitting: json.encode(sitting) }, address: address)
  expect tab.is_visible("Clover, best 3 of 3 jars")
}

test "the game can be played with storage that's damaged or full" with test_tabs {
  tab = open_blank_tab()
  tab.store(:local, "sitting", "nonsense")
  tab.store(:local, "shelf", `{"best":[["clover",9]]}`)
  tab.set_storage_full(true)
  tab.visit("/")
  swap(tab, "A", "B")
  expect letters(tab) == "BACDEFGH" and tab.is_visible("Clover, best 0 of 3 jars")
}

// The page wrote this after a trial, a reading, a note, a swap and an answer.
const full_save = `{"game":{"batch":"chestnut","seed":7,"deal":{"weights":{"kilograms":[3,2,2,1,3,1,4,4]},"solution":{"frames":["f","b","a","h","d","c","e","g"]}},"load":{"frames":["b","a","c","d","e","f","g","h"]},"trials":[{"load":{"frames":["a","b","c","d","e","f","g","h"]},"pull":{"north":0,"north_east":1,"east":-2,"south_east":-3}}],"stage":"testing","readings":[0],"answers":[{"try_next":{"frames":["a","b","c","d","f","g","h","e"]}}],"fresh_answer":{"try_next":{"frames":["a","b","c","d","f","g","h","e"]}},"earlier_loads":[{"frames":["a","b","c","d","e","f","g","h"]}]},"notes":{"guesses":[3,null,null,null,null,null,null,null]}}`

test "a save opens with its jars, its hints, its note and its move" with test_tabs {
  tab = open_saved(Saved { sitting: full_save, shelf: `{"best":[["clover",3]]}` })
  expect tab.is_visible("Clover, best 3 of 3 jars")
  expect letters(tab) == "BACDEFGH" and tally_of(tab) == "1 trial + 2 hints · par 3"
  expect reading_of(tab, 1).size == 4 and answer_of(tab) == "Try ABCDFGHE next."
  expect tab.attribute("A weighs 3 kg", "aria-pressed") == "true"
  tab.click("Undo")
  expect letters(tab) == "ABCDEFGH"
}
