// The game in several tabs of one browser.
import random { Rng }
import test_tabs { BrowserTab, css, wait }
import ./advice
import ./batch { Batch }
import ./drum { Frame }
import ./player {
  advice_of, answer_of, confirm_rub_out, full_speed, letters, listed, note_count, open_again,
  open_deal, read_loop, swap, tally_of, trial,
}
import ./session { Session }
import ./sitting { Sitting }

with test_tabs

test "a tab that was left open doesn't erase the trials that were made in another" {
  left_open = open_deal("chestnut", 7)
  tab = open_again()
  trial(tab)
  swap(tab, "A", "B")
  trial(tab)
  tab.close()
  left_open.click("A weighs 3 kg")
  left_open.reload()
  expect left_open.is_visible("2 trials · par 3") and letters(left_open) == "BACDEFGH"
  expect left_open.attribute("A weighs 3 kg", "aria-pressed") == "true"
}

test "a second tab doesn't give a second full-speed run" {
  tab = open_deal("clover", 7)
  trial(tab)
  other = open_again()
  swap(tab, "A", "B")
  full_speed(tab)
  expect advice_of(other)[0] == "It walked off!"
  expect tab.is_visible("Try a new deal") and other.is_visible("Try a new deal")
}

test "a spin goes on while another tab opens, and is counted once if that tab moves" {
  tab = open_deal("clover", 7)
  tab.click("Trial spin")
  other = open_again()
  expect advice_of(tab)[0] == "Spinning…"
  swap(other, "F", "H")
  trial(tab)
  for either in [tab, other] {
    expect either.texts(css(".log strong")) == ["2 No wobble at all", "1 2.83 kg toward E"]
  }
}

test "a hint that's taken while another tab spins is kept, and paid for once" {
  tab = open_deal("clover", 7)
  trial(tab)
  other = open_again()
  swap(tab, "A", "B")
  tab.click("Trial spin")
  other.click("Ask the beekeeper")
  read_loop(other, 2)
  wait(3.5s)
  tab.click("Ask the beekeeper")
  for either in [tab, other] { expect tally_of(either) == "2 trials + 2 hints · par 2" }
}

test "an Undo while another tab spins keeps that tab's trial" {
  tab = open_deal("clover", 7)
  other = open_again()
  swap(tab, "A", "B")
  tab.click("Trial spin")
  other.click("Undo")
  wait(3.5s)
  for either in [tab, other] {
    expect letters(either) == "ABCDEFGH" and either.is_disabled("Undo")
    expect either.texts(css(".log text")).join("") == "BACDEFGH"
  }
}

type Move =
  | swap(Frame, Frame)
  | note(Frame)
  | rub_out(is_sure: Bool)
  | trial
  | full_speed
  | reload
  | link(is_sure: Bool)
  | damaged_link
  | hint(index: Int)
  | undo

fn draw_move(edit rng: Rng) -> Move {
  (one, other) = (Frame.all[rng.below(8)], Frame.all[rng.below(8)])
  match rng.below(22) {
    0..=2 => :swap(one, other)
    3 | 4 => :note(one)
    5 | 6 => :rub_out(rng.below(2) == 0)
    7 | 8 => :trial
    9 => :full_speed
    10 => :reload
    11 => :damaged_link
    12 | 13 => :link(rng.below(2) == 0)
    14..=18 => :hint(rng.below(3))
    else => :undo
  }
}

// Makes the move in a tab, and in a session that no tab or reload can touch.
fn make(move: Move, tab: BrowserTab, edit model: Session) {
  match move {
    :swap(one, other) => {
      for shown in [one, other] { tab.press(shown.name) }
      model.swap(model.game.load.slot_of(one), model.game.load.slot_of(other))
    }
    :note(marked) => {
      tab.click("{marked.letter} weighs 3 kg")
      model.pencil_in(marked, 3)
    }
    :rub_out(is_sure) => if not model.notes.is_blank() {
      tab.click("Rub out")
      asks = model.game.stage == :testing and model.game.trials.size > 0
      if asks and is_sure { confirm_rub_out(tab) }
      if asks and not is_sure { tab.click("Keep them") }
      if is_sure or not asks { model.clear_notes() }
    }
    :trial => {
      tab.press("s")
      wait(3.5s)
      model.trial_spin()
    }
    :full_speed => if model.can_run() {
      tab.click("Full speed")
      if model.game.wobbled_in() is not none { tab.click("Run it anyway") }
      tab.reload()
      model.run_at_full_speed()
    }
    :reload => tab.reload()
    :damaged_link => tab.visit("/?batch=chestnut&deal=7.")
    :link(is_sure) => {
      batch = if model.game.batch == :clover { Batch.linden } else { Batch.clover }
      tab.visit("/?batch={batch.name}&deal=7")
      asks = model.has_work_to_lose()
      if asks {
        tab.click(if is_sure { "Deal {batch.name}" } else { "Keep playing" })
      }

      if is_sure or not asks { model.start(batch, 7) }
    }
    :hint(index) => if model.game.can_read(index) {
      read_loop(tab, index + 1)
      model.read_loop(index)
    } else if model.can_ask() {
      tab.click("Ask the beekeeper")
      model.ask_beekeeper()
    }
    :undo => {
      tab.press("u")
      model.undo()
    }
  }

  model.settle()
}

fn expect_shows(tab: BrowserTab, model: Session) {
  expect tab.texts(css(".batch h2")) == ["{model.game.batch.title} honey"]
  expect letters(tab) == model.game.load.letters()
  expect tab.texts(css(".log text")).join("")
    == model.game.trials.reversed().map(logged => logged.load.letters()).join("")
  expect note_count(tab) == model.notes.count(3)
  expect tab.is_visible("Trial spin") == not model.game.is_over()
  expect tab.is_disabled("Undo") == not model.can_undo()
  expect tally_of(tab) == "{advice.spent(model.game, "+")} · par {model.game.batch.par}"
  expect listed(tab) == model.game.answers.keys().map(said => said.sentence())
  expect answer_of(tab) == (model.game.fresh_answer?.sentence() else "")
}

// Tabs are too slow to open for hundreds of generated games, so this plays a few long ones.
test "whichever tab a move is made in, both show the one game" {
  set_time_limit(300s)
  var rng = random.new(each(1, 2, 3))
  tabs = [open_deal("clover", 7), open_again()]
  var model = Session(Sitting(:clover, 7))
  for _ in 0..100 {
    move = draw_move(edit rng)
    make(move, tabs[rng.below(2)], edit model)
    for tab in tabs { expect_shows(tab, model) }
  }
}
