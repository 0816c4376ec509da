// What a link does to the game that the browser has, and the question that it may ask first.
import json
import random { Rng }
import test_tabs { BrowserTab, css, wait }
import ./batch { Batch }
import ./player {
  advice_of, deal_in, frame, full_speed, letters, note_count, open_again, open_deal, swap, tally_of,
  trial,
}
import ./sitting { Sitting }

with test_tabs

const question = "Leave these frames?"

fn clover_with_a_trial() -> BrowserTab {
  tab = open_deal("clover", 7)
  trial(tab)
  tab
}

test "a link waits while another tab finishes the game" {
  tab = clover_with_a_trial()
  asking = open_deal("chestnut", 7)
  swap(tab, "F", "H")
  expect asking.is_visible(question)
  tab.click("Full speed")
  wait(6s)
  expect tab.is_visible("Trial spin")
  wait(2s)
  expect advice_of(tab)[0] == "A golden run!" and asking.is_visible(question)

  asking.click("Deal chestnut")
  for either in [tab, asking] {
    expect deal_in(either) == "batch=chestnut&deal=7" and tally_of(either) == "0 trials · par 3"
    expect either.is_visible("Clover, best 3 of 3 jars")
  }
}

test "a link waits over another tab's new deal, and a reload then opens it unasked" {
  tab = clover_with_a_trial()
  linked = open_deal("chestnut", 7)
  warning = "You'll get the link's deal of chestnut, and this one's trials and notes will go."
  expect linked.is_visible(warning)
  for target in ["Linden, best 0 of 3 jars", "Deal linden"] { tab.click(target) }
  expect linked.is_visible(warning) and linked.texts(css(".batch h2")) == ["Linden honey"]

  linked.reload()
  for either in [tab, linked] {
    expect not either.is_visible(question) and deal_in(either) == "batch=chestnut&deal=7"
    expect tally_of(either) == "0 trials · par 3"
  }
}

test "a reload asks again until the link has had its answer" {
  tab = clover_with_a_trial()
  tab.visit("/?batch=chestnut&deal=7")
  tab.reload()
  expect tab.is_visible(question)
  tab.click("Keep playing")
  tab.reload()
  expect not tab.is_visible(question)
  expect deal_in(tab) == "batch=clover&deal=7" and tally_of(tab) == "1 trial · par 2"
}

test "a link's question goes when another tab opens that very deal" {
  tab = clover_with_a_trial()
  (one, other) = (open_deal("chestnut", 7), open_deal("chestnut", 7))
  expect one.is_visible(question) and other.is_visible(question)
  one.click("Deal chestnut")
  for shown in [tab, one, other] {
    expect not shown.is_visible(question) and deal_in(shown) == "batch=chestnut&deal=7"
  }

  trial(tab)
  again = open_deal("chestnut", 7)
  expect not again.is_visible(question) and tally_of(again) == "1 trial · par 3"
}

test "a link replays the deal that has just ended" {
  set_time_limit(120s)
  tab = clover_with_a_trial()
  tab.click("D weighs 3 kg")
  swap(tab, "A", "B")
  full_speed(tab)
  tab.reload()
  expect advice_of(tab)[0] == "It walked off!" and tab.name_of(frame("D")).contains("3 kg")

  tab.visit("/?batch=clover&deal=7")
  expect_fresh_clover(tab)
  trial(tab)
  expect advice_of(tab)[0] == "2.83 kg toward E"
  swap(tab, "F", "H")
  full_speed(tab)
  tab.visit("/?batch=clover&deal=7")
  expect_fresh_clover(tab)
  expect tab.is_visible("Clover, best 3 of 3 jars")
}

fn expect_fresh_clover(tab: BrowserTab) {
  expect not tab.is_visible(question) and tally_of(tab) == "0 trials · par 2"
  expect letters(tab) == "ABCDEFGH" and tab.is_disabled("Undo")
  expect note_count(tab) == 0
  expect tab.count(css(".slot[aria-label*=kg]")) == 0
}

// The one game, and the batch whose deal 7 each tab is asking about.
data Model { sitting: Sitting, waiting: List<Batch?> }

fn Model.start(edit self, batch: Batch) {
  @sitting = Sitting(batch, 7)
  for edit asked in @waiting {
    if asked == batch { asked = none }
  }
}

fn Model.open_link(edit self, place: Int, batch: Batch) {
  game = @sitting.game
  @waiting[place] = none
  if game.stage == :testing and game.batch == batch { return }
  if game.stage == :testing and game.trials.size > 0 {
    @waiting[place] = batch
  } else {
    @start(batch)
  }
}

fn answer(tab: BrowserTab, place: Int, batch: Batch, edit model: Model, edit rng: Rng) {
  model.waiting[place] = none
  match rng.below(4) {
    0 => tab.click("Keep playing")
    1 => tab.press("escape")
    else => {
      tab.click("Deal {batch.name}")
      model.start(batch)
    }
  }
}

fn play_on(tab: BrowserTab, edit sitting: Sitting, edit rng: Rng) {
  if sitting.game.is_over() { return }
  if sitting.game.trials.is_empty() {
    trial(tab)
    _ = sitting.game.trial_spin()
    return
  }

  match rng.below(3) {
    0 => {
      swap(tab, "A", "B")
      sitting.game.swap(0, 1)
    }
    1 => {
      tab.click("D weighs 3 kg")
      sitting.notes.toggle(:d, 3)
    }
    else => {
      tab.click("Full speed")
      if sitting.game.wobbled_in() is not none { tab.click("Run it anyway") }
      _ = sitting.game.run_at_full_speed()
    }
  }
}

test "each link is asked about until it's answered or open, whatever the other tabs do" {
  set_time_limit(300s)
  var rng = random.new(each(1, 2, 3))
  tabs = [open_deal("clover", 7), open_again(), open_again()]
  var model = Model { sitting: Sitting(:clover, 7), waiting: [none, none, none] }
  for _ in 0..45 {
    // The first tab only plays, so that the game changes under the others.
    place = max(0, rng.below(4) - 1)
    tab = tabs[place]
    match (place, rng.below(4), model.waiting[place]) {
      (0, _, _) => play_on(tab, edit model.sitting, edit rng)
      (_, 0, asked) => {
        tab.reload()
        if asked is some(batch) { model.open_link(place, batch) }
      }
      (_, 1 | 2, some(batch)) => answer(tab, place, batch, edit model, edit rng)
      else => {
        batch = Batch.all[rng.below(3)]
        tab.visit("/?batch={batch.name}&deal=7")
        model.open_link(place, batch)
      }
    }

    expect json.try_decode<Sitting>(tab.stored(:local, "sitting") else "") == model.sitting
    for i, shown in tabs {
      asked = model.waiting[i]
      expect shown.texts(css("dialog button", showing: "Deal")).join("")
        == (asked.map(batch => "Deal {batch.name}") else "")
      expect shown.address().contains("batch") == (asked is not none)
    }
  }
}
