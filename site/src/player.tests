// Steps and checks that the page's tests share. samples.tests has the weights of their deals.
import test_tabs { BrowserTab, TestColor, css, open_blank_tab, wait }
import ./colors
import ./drum { Frame }

const places = [
  "top", "top right", "right", "bottom right", "bottom", "bottom left", "left", "top left",
]

// A small window and few frames keep the tests quick, and the page moves by the clock anyway. Tabs
// of one `browser` share what's saved.
pub fn small_blank_tab(browser: Str = "tab") -> BrowserTab {
  tab = open_blank_tab(browser: browser)
  tab.resize(760, 640)
  tab.set_frame_rate(5)
  tab
}

pub fn open_at(address: Str, browser: Str = "tab") -> BrowserTab {
  tab = small_blank_tab(browser: browser)
  tab.visit(address)
  tab
}

pub fn open_deal(batch: Str, seed: Int, browser: Str = "tab") -> BrowserTab {
  open_at("/?batch={batch}&deal={seed}", browser: browser)
}

// Another tab of the same browser.
pub fn open_again() -> BrowserTab { open_at("/") }

// The texts that the browser keeps for the game and the best scores.
pub data Saved { sitting: Text? = none, shelf: Text? = none }

pub fn open_saved(saved: Saved, address: Str = "/") -> BrowserTab {
  tab = small_blank_tab()
  tab.store(:local, "sitting", saved.sitting)
  tab.store(:local, "shelf", saved.shelf)
  tab.visit(address)
  tab
}

pub fn trial(tab: BrowserTab) {
  tab.click("Trial spin")
  wait(3.5s)
}

pub fn full_speed(tab: BrowserTab) {
  tab.click("Full speed")
  wait(8s)
}

pub fn advice_of(tab: BrowserTab) -> List<Text> { tab.texts(css(".advice strong, .advice p")) }

pub fn tally_of(tab: BrowserTab) -> Text { tab.texts(css(".tally")).join("") }

// Presses "Read this loop" on the trial with this number.
pub fn read_loop(tab: BrowserTab, number: Int) {
  tab.click(css(".log li:nth-last-child({number}) button", text: "Read this loop"))
}

// The sentences that the trial with this number has been read as.
pub fn reading_of(tab: BrowserTab, number: Int) -> List<Text> {
  tab.texts(css(".log li:nth-last-child({number}) .tugs p"))
}

// The answer that's by the drum, in the region that a screen reader announces.
pub fn answer_of(tab: BrowserTab) -> Text {
  tab.texts(css(".asking [role=status] .answer")).join("")
}

pub fn listed(tab: BrowserTab) -> List<Text> { tab.texts(css(".answers li")) }

pub fn note_count(tab: BrowserTab) -> Int { tab.count(css(".cell[aria-pressed=true]")) }

// The notebook has a button with the same words.
pub fn confirm_rub_out(tab: BrowserTab) { tab.click(css("dialog button", text: "Rub out")) }

// Copies the link, and returns what follows its "?". Only that tells a batch's deals apart.
pub fn deal_in(tab: BrowserTab) -> Text {
  tab.click("Copy a link to this deal")
  (_, query) = (tab.copied() else "").cut('?')
  query else ""
}

// The button of the frame with this letter.
pub fn frame(letter: Str) -> Text { css(".slot[aria-label^='{letter},']") }

pub fn chosen_count(tab: BrowserTab) -> Int { tab.count(css(".slot[aria-pressed=true]")) }

pub fn swap(tab: BrowserTab, first: Str, second: Str) {
  tab.click(frame(first))
  tab.click(frame(second))
}

// Swaps frames until the drum has these letters, clockwise from the top.
pub fn load(tab: BrowserTab, wanted: Str) {
  for slot in 0..8 {
    now = letters(tab)
    if now[slot] != wanted[slot] { swap(tab, now[slot..=slot], wanted[slot..=slot]) }
  }
}

// The frames' letters, clockwise from the top.
pub fn letters(tab: BrowserTab) -> Text {
  var found = ""
  for place in places {
    found.add(tab.name_of(css(".slot[aria-label$=', {place}']")).first_bytes(1))
  }

  found
}

// Returns the load that Undo gives.
pub fn undo(tab: BrowserTab) -> Text {
  tab.click("Undo")
  letters(tab)
}

pub fn expect_no_undo(tab: BrowserTab) {
  before = (letters(tab), chosen_count(tab), tab.stored(:local, "sitting"))
  expect tab.is_disabled("Undo")
  tab.fire_event("Undo", "click")
  tab.press("u")
  expect (letters(tab), chosen_count(tab), tab.stored(:local, "sitting")) == before
}

// The canvas's color at a point of the picture, which is 1,020 units across with the hub at 0, 0.
pub fn color_at(tab: BrowserTab, x: F64, y: F64) -> TestColor {
  canvas = tab.bounding_box(css("canvas"))
  scale = min(canvas.width, canvas.height) / 1020.0
  tab.color_at(css("canvas"), canvas.width / 2.0 + x * scale, canvas.height / 2.0 + y * scale)
}

// The frame whose color is at this point of the picture.
pub fn frame_colored_at(tab: BrowserTab, x: F64, y: F64) -> Frame? {
  seen = color_at(tab, x, y)
  hex = "#{seen.r.hex(2)}{seen.g.hex(2)}{seen.b.hex(2)}"
  Frame.all.first_where(tagged => colors.tag_color(tagged) == hex)
}

// The frames whose colors are where the arrows of chestnut 7's first trial go. A kilogram is 44.8
// units.
pub fn arrows_on(tab: BrowserTab) -> List<Frame> {
  wait(1s)
  points = [(16.0, -16.0), (-10.0, -31.7), (-100.0, -74.0)]
  points.filter_map(((x, y)) => frame_colored_at(tab, x, y))
}
