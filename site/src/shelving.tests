// The best scores, through reloads, new deals, crashes and tabs that run an older page.
import json
import random
import test_tabs { BrowserTab, css, wait }
import ./batch { Batch }
import ./game { Jars }
import ./player { Saved, advice_of, full_speed, open_again, open_deal, open_saved, swap, trial }
import ./sitting { Sitting }

with test_tabs

fn open_balanced_clover() -> BrowserTab {
  tab = open_deal("clover", 7)
  trial(tab)
  swap(tab, "F", "H")
  tab
}

test "the shelf keeps the best score, in every tab and after a reload" {
  tab = open_balanced_clover()
  other = open_again()
  tab.click("Full speed")
  wait(1s)
  expect tab.is_visible("Clover, best 0 of 3 jars")
  wait(7s)
  expect tab.is_visible("Clover, best 3 of 3 jars") and tab.is_visible("Linden, best 0 of 3 jars")
  expect tab.count(css("nav .full")) == 3
  expect other.is_visible("Clover, best 3 of 3 jars")
  tab.reload()
  expect tab.is_visible("Clover, best 3 of 3 jars")
}

test "leaving in the middle of a golden run keeps its jars" {
  tab = open_balanced_clover()
  tab.click("Full speed")
  wait(1s)
  tab.click("Chestnut, best 0 of 3 jars")
  wait(8s)
  expect tab.is_visible("Clover, best 3 of 3 jars")
  expect tab.is_visible("Chestnut honey") and tab.is_visible("0 trials · par 3")
}

test "following a link in the middle of a golden run keeps its jars" {
  tab = open_balanced_clover()
  tab.click("Full speed")
  wait(1s)
  tab.visit("/?batch=linden&deal=7")
  expect tab.is_visible("Linden honey")
  expect tab.is_visible("Clover, best 3 of 3 jars") and tab.count(css("nav .full")) == 3
}

test "a drum that walks off puts nothing on the shelf, even after a balanced trial" {
  tab = open_balanced_clover()
  trial(tab)
  swap(tab, "F", "A")
  full_speed(tab)
  expect advice_of(tab)[0] == "It walked off!"
  expect tab.is_visible("Clover, best 0 of 3 jars")
  tab.reload()
  expect tab.is_visible("Clover, best 0 of 3 jars")
}

test "a golden run that another tab cuts short keeps its jars, and so does that tab's win" {
  tab = open_balanced_clover()
  tab.click("Full speed")

  other = open_deal("linden", 7)
  trial(other)
  swap(other, "B", "C")
  swap(other, "D", "E")
  full_speed(other)
  for either in [tab, other] {
    expect either.is_visible("Clover, best 3 of 3 jars")
    expect either.is_visible("Linden, best 3 of 3 jars")
  }
}

// A game that's balanced, and has had enough trials to earn just this many jars.
fn balanced_sitting(batch: Batch, jars: Jars) -> Sitting {
  var sitting = Sitting(batch, 7)
  var ended = copy sitting.game
  _ = ended.run_at_full_speed()
  weights = ended.revealed()?.weights else panic("the deal has ended")

  var rng = random.new(1)
  while sitting.game.trials.size < batch.par + [4, 1, 0][jars - 1] {
    sitting.game.swap(rng.below(8), rng.below(8))
    _ = sitting.game.trial_spin()
  }

  while not weights.pull(sitting.game.load).is_balanced() {
    sitting.game.swap(rng.below(8), rng.below(8))
  }

  sitting
}

fn won(batch: Batch, jars: Jars) -> Sitting {
  var sitting = balanced_sitting(batch, jars)
  _ = sitting.game.run_at_full_speed()
  sitting
}

// An older page keeps its scores here alone.
fn win_in_older_page(tab: BrowserTab, batch: Batch, jars: Jars) {
  var older = json.try_decode<Shelf>(tab.stored(:local, "shelf") else "") else Shelf.empty()
  older.record(won(batch, jars).game)
  tab.store(:local, "shelf", json.encode(older))
}

fn win(tab: BrowserTab, batch: Batch, jars: Jars) {
  tab.store(:local, "sitting", json.encode(balanced_sitting(batch, jars)))
  tab.click("Full speed")

  // A new deal cuts the run short.
  tab.click(css("nav button:first-child"))
}

// A crash takes these back to an earlier moment, and leaves the browser's files.
fn texts_of(tab: BrowserTab) -> Saved {
  Saved { sitting: tab.stored(:local, "sitting"), shelf: tab.stored(:local, "shelf") }
}

fn best_scores(tab: BrowserTab) -> List<Int> {
  List.filled_by(5, i => tab.count(css("nav button:nth-child({i + 1}) .full")))
}

test "each batch shows its best win, whichever tab or page made it and whatever a crash undid" {
  set_time_limit(120s)
  var rng = random.new(each(1, 2, 3))
  var tabs = [open_again(), open_again()]
  var history: List<Saved> = [Saved {}]
  var best = List.filled(5, 0)
  for _ in 0..14 {
    (place, jars, tab) = (rng.below(5), 1 + rng.below(3), tabs[rng.below(2)])
    if rng.below(3) == 0 {
      win_in_older_page(tab, Batch.all[place], jars)
    } else {
      win(tab, Batch.all[place], jars)
    }

    best[place] = max(best[place], jars)
    for open in tabs { expect best_scores(open) == best }
    history.push(texts_of(tab))
    if rng.below(3) == 0 {
      for open in tabs { open.close() }
      history.truncate(1 + rng.below(history.size))
      tabs = [open_saved(history[history.size - 1]), open_again()]
      for open in tabs { expect best_scores(open) == best }
    }
  }
}

test "a saved win that never reached the shelf is put there, even if a link replaces it" {
  var sitting = Sitting(:clover, 7)
  _ = sitting.game.trial_spin()
  sitting.game.swap(5, 7)
  _ = sitting.game.run_at_full_speed()
  address = each("/", "/?batch=clover&deal=7", "/?batch=linden&deal=7")
  tab = open_saved(Saved { sitting: json.encode(sitting) }, address: address)
  expect tab.is_visible("Clover, best 3 of 3 jars")
}

test "scores and a game that an older page saved are kept, even through a crash" {
  var linden = Sitting(:linden, 7)
  _ = linden.game.trial_spin()
  tab = open_saved(Saved { sitting: json.encode(linden), shelf: `{"best":[["clover",3]]}` })
  expect best_scores(tab) == [3, 0, 0, 0, 0]
  expect tab.is_visible("Linden honey") and tab.is_visible("1 trial · par 2")

  tab.close()
  expect best_scores(open_saved(Saved {})) == [3, 0, 0, 0, 0]
}

test "jars that can't be saved are still shown, and the page says so" {
  tab = open_saved(Saved { sitting: json.encode(balanced_sitting(:linden, 2)) })
  tab.set_storage_full(true)
  tab.click("Full speed")
  wait(8s)
  expect best_scores(tab) == [0, 2, 0, 0, 0]
  expect tab.is_visible("Your changes couldn't be saved on this device.")
}
