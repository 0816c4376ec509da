// The saved game: reloads, storage that fails, and what older pages wrote.
import test_tabs { css, open_blank_tab }
import ./player {
  Saved, advice_of, answer_of, expect_no_undo, letters, open_deal, open_saved, read_loop,
  reading_of, swap, tally_of, trial, undo,
}

with test_tabs

test "a reload keeps the load, the trials and the notes" {
  tab = open_deal("clover", 7)
  trial(tab)
  swap(tab, "A", "F")
  tab.click("D weighs 3 kg")
  tab.reload()
  expect letters(tab) == "FBCDEAGH"
  expect tab.texts(css(".log strong")) == ["1 2.83 kg toward E"]
  expect tab.texts(css(".weight small")) == ["0 of 6", "1 of 2"]
}

test "a reload in the middle of a spin doesn't take it back" {
  tab = open_deal("clover", 7)
  tab.click("Trial spin")
  tab.reload()
  expect tab.is_visible("1 trial · par 2")
  swap(tab, "F", "H")
  tab.click("Full speed")
  tab.reload()
  expect advice_of(tab)[0] == "A golden run!"
  expect tab.is_visible("Clover, best 3 of 3 jars")
}

test "the game can be played with storage that's damaged or full" {
  tab = open_blank_tab()
  tab.store(:local, "sitting", "nonsense")
  tab.store(:local, "shelf", `{"best":[["clover",9]]}`)
  tab.set_storage_full(true)
  tab.visit("/")
  swap(tab, "A", "B")
  expect letters(tab) == "BACDEFGH" and tab.is_visible("Clover, best 0 of 3 jars")
}

test "a save that fails, or is erased or damaged, doesn't take the game back" {
  tab = open_deal("clover", 7)
  tab.set_storage_full(true)
  trial(tab)
  expect tab.is_visible("1 trial · par 2")

  tab.set_storage_full(false)
  tab.store(:local, "sitting", each(none, some("nonsense")))
  swap(tab, "A", "B")
  tab.reload()
  expect tab.is_visible("1 trial · par 2") and letters(tab) == "BACDEFGH"
}

// The page wrote this before it had hints.
const save_before_hints = `{"game":{"batch":"chestnut","seed":7,"deal":{"weights":{"kilograms":[3,2,2,1,3,1,4,4]},"solution":{"frames":["f","b","a","h","d","c","e","g"]}},"load":{"frames":["e","b","c","d","a","f","g","h"]},"trials":[{"load":{"frames":["a","b","c","d","e","f","g","h"]},"pull":{"north":0,"north_east":1,"east":-2,"south_east":-3}}],"stage":"testing"},"notes":{"guesses":[null,null,null,null,null,null,null,null]}}`

test "an old save opens with no hints" {
  tab = open_saved(Saved { sitting: save_before_hints })
  expect letters(tab) == "EBCDAFGH" and tally_of(tab) == "1 trial · par 3"
  read_loop(tab, 1)
  expect reading_of(tab, 1) == [
    "A and E weigh the same.",
    "B is 1 kg heavier than F.",
    "G is 2 kg heavier than C.",
    "H is 3 kg heavier than D.",
  ]
}

// The page wrote this before it had Undo, after a trial, a reading and a swap.
const save_before_undo = `{"game":{"batch":"chestnut","seed":7,"deal":{"weights":{"kilograms":[3,2,2,1,3,1,4,4]},"solution":{"frames":["f","b","a","h","d","c","e","g"]}},"load":{"frames":["b","a","c","d","e","f","g","h"]},"trials":[{"load":{"frames":["a","b","c","d","e","f","g","h"]},"pull":{"north":0,"north_east":1,"east":-2,"south_east":-3}}],"stage":"testing","readings":[0],"answers":[]},"notes":{"guesses":[null,null,null,null,null,null,null,null]}}`

test "an old save opens with no moves" {
  tab = open_saved(Saved { sitting: save_before_undo })
  expect letters(tab) == "BACDEFGH" and tally_of(tab) == "1 trial + 1 hint · par 3"
  expect_no_undo(tab)
  swap(tab, "C", "D")
  expect undo(tab) == "BACDEFGH"
}

// The page wrote this after a trial, a reading, a note, a swap and an answer.
const full_save = `{"game":{"batch":"chestnut","seed":7,"deal":{"weights":{"kilograms":[3,2,2,1,3,1,4,4]},"solution":{"frames":["f","b","a","h","d","c","e","g"]}},"load":{"frames":["b","a","c","d","e","f","g","h"]},"trials":[{"load":{"frames":["a","b","c","d","e","f","g","h"]},"pull":{"north":0,"north_east":1,"east":-2,"south_east":-3}}],"stage":"testing","readings":[0],"answers":[{"try_next":{"frames":["a","b","c","d","f","g","h","e"]}}],"fresh_answer":{"try_next":{"frames":["a","b","c","d","f","g","h","e"]}},"earlier_loads":[{"frames":["a","b","c","d","e","f","g","h"]}]},"notes":{"guesses":[3,null,null,null,null,null,null,null]}}`

test "a save opens with its jars, its hints, its note and its move" {
  tab = open_saved(Saved { sitting: full_save, shelf: `{"best":[["clover",3]]}` })
  expect tab.is_visible("Clover, best 3 of 3 jars")
  expect letters(tab) == "BACDEFGH" and tally_of(tab) == "1 trial + 2 hints · par 3"
  expect reading_of(tab, 1).size == 4 and answer_of(tab) == "Try ABCDFGHE next."
  expect tab.attribute("A weighs 3 kg", "aria-pressed") == "true"
  expect undo(tab) == "ABCDEFGH"
}
