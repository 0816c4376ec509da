// Links: the deal that one gives, the question that it may put first, and one that's damaged.
import json
import random { Rng }
import test_tabs { BrowserTab, css, wait }
import ./batch { Batch }
import ./drum { Frame }
import ./player {
  advice_of, deal_in, frame, full_speed, letters, note_count, open_again, open_at, open_deal,
  small_blank_tab, swap, tally_of, trial,
}
import ./sitting { Sitting }

with test_tabs

const question = "Leave these frames?"

fn clover_with_a_trial() -> BrowserTab {
  tab = open_deal("clover", 7)
  trial(tab)
  tab
}

test "a copied link gives a friend the same deal" {
  query = deal_in(open_deal("chestnut", 7))
  expect query == "batch=chestnut&deal=7"

  friend = open_at("/?{query}", browser: "friend")
  trial(friend)
  expect advice_of(friend)[0] == "4.43 kg toward H, leaning to G"
}

// The page deals in JavaScript, which has to agree with the native code that deal.tests runs.
test "a link gives its own weights in the browser, in every batch" {
  (batch, seed, kilograms) = each(
    ("clover", 999_999, "31111311"),
    ("linden", 0, "13331131"),
    ("lavender", 7, "12212332"),
    ("chestnut", 999_999, "21332414"),
    ("wildflower", 0, "22445511"),
  )

  tab = open_deal(batch, seed)
  trial(tab)
  tab.click("Full speed")
  tab.click("Run it anyway")

  // A reload skips to the end of the run, when each label is like "A, 3 kg, top".
  tab.reload()
  labels = Frame.all.map(shown => tab.name_of(frame(shown.letter)))
  expect labels.map(label => label[3..4]).join("") == kilograms
}

test "a link is followed once, and not again at each reload" {
  tab = open_deal("clover", 7)
  swap(tab, "A", "B")
  tab.visit("/?batch=clover&deal=7")
  expect letters(tab) == "BACDEFGH"
  tab.visit("/?batch=clover&deal=8")
  expect letters(tab) == "ABCDEFGH"
  tab.click("Linden, best 0 of 3 jars")
  tab.reload()
  expect tab.is_visible("Linden honey")
}

test "a link to another deal asks before it throws trials away" {
  tab = open_deal("chestnut", 7)
  trial(tab)
  tab.click("A weighs 3 kg")
  tab.visit("/?batch=clover&deal=7")
  expect tab.is_visible(question)
  tab.click("Keep playing")
  tab.reload()
  expect not tab.is_visible(question)
  expect tab.is_visible("Chestnut honey") and tab.is_visible("1 trial · par 3")
  expect tab.attribute("A weighs 3 kg", "aria-pressed") == "true"

  // A link to the same deal has nothing to ask.
  tab.visit("/?batch=chestnut&deal=7")
  expect not tab.is_visible(question) and tab.is_visible("1 trial · par 3")

  tab.visit("/?batch=clover&deal=7")
  tab.click("Deal clover")
  expect deal_in(tab) == "batch=clover&deal=7"
  expect tab.is_visible("0 trials · par 2")
}

test "a link waits while another tab finishes the game" {
  tab = clover_with_a_trial()
  linked = open_deal("chestnut", 7)
  swap(tab, "F", "H")
  expect linked.is_visible(question)
  tab.click("Full speed")
  wait(6s)
  expect tab.is_visible("Trial spin")
  wait(2s)
  expect advice_of(tab)[0] == "A golden run!" and linked.is_visible(question)

  linked.click("Deal chestnut")
  for either in [tab, linked] {
    expect deal_in(either) == "batch=chestnut&deal=7" and tally_of(either) == "0 trials · par 3"
    expect either.is_visible("Clover, best 3 of 3 jars")
  }
}

test "a link waits over another tab's new deal, and a reload then opens it unasked" {
  tab = clover_with_a_trial()
  linked = open_deal("chestnut", 7)
  warning = "You'll get the link's deal of chestnut, and this one's trials and notes will go."
  expect linked.is_visible(warning)
  for target in ["Linden, best 0 of 3 jars", "Deal linden"] { tab.click(target) }
  expect linked.is_visible(warning) and linked.texts(css(".batch h2")) == ["Linden honey"]

  linked.reload()
  for either in [tab, linked] {
    expect not either.is_visible(question) and deal_in(either) == "batch=chestnut&deal=7"
    expect tally_of(either) == "0 trials · par 3"
  }
}

test "a reload asks again until the link has had its answer" {
  tab = clover_with_a_trial()
  tab.visit("/?batch=chestnut&deal=7")
  tab.reload()
  expect tab.is_visible(question)
  tab.click("Keep playing")
  tab.reload()
  expect not tab.is_visible(question)
  expect deal_in(tab) == "batch=clover&deal=7" and tally_of(tab) == "1 trial · par 2"
}

test "a link's question goes when another tab opens that very deal" {
  tab = clover_with_a_trial()
  (one, other) = (open_deal("chestnut", 7), open_deal("chestnut", 7))
  expect one.is_visible(question) and other.is_visible(question)
  one.click("Deal chestnut")
  for shown in [tab, one, other] {
    expect not shown.is_visible(question) and deal_in(shown) == "batch=chestnut&deal=7"
  }

  trial(tab)
  again = open_deal("chestnut", 7)
  expect not again.is_visible(question) and tally_of(again) == "1 trial · par 3"
}

test "a link replays the deal that has just ended" {
  set_time_limit(120s)
  tab = clover_with_a_trial()
  tab.click("D weighs 3 kg")
  swap(tab, "A", "B")
  full_speed(tab)
  tab.reload()
  expect advice_of(tab)[0] == "It walked off!" and tab.name_of(frame("D")).contains("3 kg")

  tab.visit("/?batch=clover&deal=7")
  expect_fresh_clover(tab)
  trial(tab)
  expect advice_of(tab)[0] == "2.83 kg toward E"
  swap(tab, "F", "H")
  full_speed(tab)
  tab.visit("/?batch=clover&deal=7")
  expect_fresh_clover(tab)
  expect tab.is_visible("Clover, best 3 of 3 jars")
}

fn expect_fresh_clover(tab: BrowserTab) {
  expect not tab.is_visible(question) and tally_of(tab) == "0 trials · par 2"
  expect letters(tab) == "ABCDEFGH" and tab.is_disabled("Undo")
  expect note_count(tab) == 0
  expect tab.count(css(".slot[aria-label*=kg]")) == 0
}

// This is for an address that has a batch or a deal, but names no deal.
const notice = "That link is damaged, so this may not be the deal you were sent."

// The notice comes a moment after the page does.
fn gives_notice(tab: BrowserTab) -> Bool {
  wait(1s)
  tab.is_visible(notice)
}

test "a damaged link opens clover with a notice, which a reload doesn't bring back" {
  tab = open_at(
    each(
      "/?batch=chestnut&deal=7.",
      "/?batch=chestnut",
      "/?deal=7",
      "/?batch=heather&deal=7",
      "/?batch=chestnut&deal=1000000",
      "/?batch=clover&deal=-1",
    )
  )

  expect tab.is_visible("Clover honey") and gives_notice(tab)
  tab.reload()
  expect tab.is_visible("Clover honey") and not gives_notice(tab)
}

test "the other parts of an address are ignored" {
  expect not gives_notice(open_at("/?utm_source=chat", browser: "no link"))

  tab = open_at("/?batch=chestnut&deal=7&utm_source=chat")
  expect not gives_notice(tab)
  trial(tab)
  expect advice_of(tab)[0] == "4.43 kg toward H, leaning to G"
}

test "a damaged link asks nothing, and leaves the saved game as it was" {
  tab = open_deal("chestnut", 7)
  trial(tab)
  tab.click("A weighs 3 kg")
  tab.visit("/?batch=linden&deal=7.")
  expect gives_notice(tab) and not tab.is_visible(question)
  expect tab.is_visible("Chestnut honey")
  expect tab.texts(css(".log strong")) == ["1 4.43 kg toward H, leaning to G"]
  expect tab.attribute("A weighs 3 kg", "aria-pressed") == "true"
}

test "the notice stays until it's dismissed" {
  tab = open_at("/?batch=chestnut&deal=7.")
  tab.set_frame_rate(1)
  wait(2m)
  for _ in 0..4 { tab.click("Copy a link to this deal") }
  wait(10s)
  expect tab.is_visible(notice)
  tab.click("Dismiss")
  wait(1s)
  expect not tab.is_visible(notice)
}

test "the notice is added to a live region that's already showing, as a screen reader needs" {
  tab = open_at("/?batch=chestnut&deal=7.")
  expect tab.count(css(".toasts[aria-live]")) == 1 and not tab.is_visible(notice)

  // Nor is it lost to a reload that comes first.
  tab.reload()
  expect gives_notice(tab) and tab.has_text(css(".toasts[aria-live]"), notice)
}

// In each list the first part is whole, the second is missing, and the rest are damaged.
const batch_parts = ["batch=linden", "", "batch=", "batch=Linden", "batch=linden%"]
const deal_parts = ["deal=8", "", "deal", "deal=8)", "deal=-8", "deal=%E0%A4"]

test "any batch and deal are opened, asked about or called damaged, and then forgotten" {
  set_time_limit(120s)
  has_trial = each(false, true)
  var saved = Sitting(:chestnut, 7)
  saved.notes.toggle(:a, 3)
  if has_trial { _ = saved.game.trial_spin() }

  tab = small_blank_tab()
  for batch in batch_parts {
    for deal in deal_parts {
      tab.store(:local, "sitting", json.encode(saved))
      tab.visit("/?{deal}&from=chat&{batch}")
      is_whole = batch == batch_parts[0] and deal == deal_parts[0]
      expect gives_notice(tab) == (not is_whole and "{batch}{deal}" != "")
      expect tab.is_visible(question) == (is_whole and has_trial)
      expect json.try_decode<Sitting>(tab.stored(:local, "sitting") else "")
        == if is_whole and not has_trial { Sitting(:linden, 8) } else { saved }
      if is_whole and has_trial { tab.click("Keep playing") }
      expect not tab.address().contains("batch") and not tab.address().contains("deal")
    }
  }
}

// The one game, and the batch whose deal 7 each tab is asking about.
data Model { sitting: Sitting, waiting: List<Batch?> }

fn Model.start(edit self, batch: Batch) {
  @sitting = Sitting(batch, 7)
  for edit asked in @waiting {
    if asked == batch { asked = none }
  }
}

fn Model.open_link(edit self, place: Int, batch: Batch) {
  game = @sitting.game
  @waiting[place] = none
  if game.stage == :testing and game.batch == batch { return }
  if game.stage == :testing and game.trials.size > 0 {
    @waiting[place] = batch
  } else {
    @start(batch)
  }
}

fn answer(tab: BrowserTab, place: Int, batch: Batch, edit model: Model, edit rng: Rng) {
  model.waiting[place] = none
  match rng.below(4) {
    0 => tab.click("Keep playing")
    1 => tab.press("escape")
    else => {
      tab.click("Deal {batch.name}")
      model.start(batch)
    }
  }
}

fn play_on(tab: BrowserTab, edit sitting: Sitting, edit rng: Rng) {
  if sitting.game.is_over() { return }
  if sitting.game.trials.is_empty() {
    trial(tab)
    _ = sitting.game.trial_spin()
    return
  }

  match rng.below(3) {
    0 => {
      swap(tab, "A", "B")
      sitting.game.swap(0, 1)
    }
    1 => {
      tab.click("D weighs 3 kg")
      sitting.notes.toggle(:d, 3)
    }
    else => {
      tab.click("Full speed")
      if sitting.game.wobbled_in() is not none { tab.click("Run it anyway") }
      _ = sitting.game.run_at_full_speed()
    }
  }
}

test "each link is asked about until it's answered or open, whatever the other tabs do" {
  set_time_limit(300s)
  var rng = random.new(each(1, 2, 3))
  tabs = [open_deal("clover", 7), open_again(), open_again()]
  var model = Model { sitting: Sitting(:clover, 7), waiting: [none, none, none] }
  for _ in 0..45 {
    // The first tab only plays, so that the game changes under the others.
    place = max(0, rng.below(4) - 1)
    tab = tabs[place]
    match (place, rng.below(4), model.waiting[place]) {
      (0, _, _) => play_on(tab, edit model.sitting, edit rng)
      (_, 0, asked) => {
        tab.reload()
        if asked is some(batch) { model.open_link(place, batch) }
      }
      (_, 1 | 2, some(batch)) => answer(tab, place, batch, edit model, edit rng)
      else => {
        batch = Batch.all[rng.below(3)]
        tab.visit("/?batch={batch.name}&deal=7")
        model.open_link(place, batch)
      }
    }

    expect json.try_decode<Sitting>(tab.stored(:local, "sitting") else "") == model.sitting
    for i, shown in tabs {
      asked = model.waiting[i]
      expect shown.texts(css("dialog button", showing: "Deal")).join("")
        == (asked.map(batch => "Deal {batch.name}") else "")
      expect shown.address().contains("batch") == (asked is not none)
    }
  }
}
