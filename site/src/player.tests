// Plays the page as a person would. Positions are in the fridge's own units.
import json
import test_tabs { BrowserTab, TestColor, becomes_true, css, open_blank_tab, wait }
import ./rules/diary { Diary }
import ./rules/week { Week }

pub const canvas = css("#fridge")
pub const new_monday = "Night 1 of 7 Monday From first fling 90 s Score 0"
pub const hint_to_aim = "Pull the curry back, aim for a gap, and let go."

pub fn start() -> BrowserTab {
  tab = open_blank_tab()
  load_page(tab)
  tab
}

// Opens the page on a kept week. In the default window, the fridge is drawn at a pixel to a unit.
pub fn start_on(week: Week, width: Int = 1400, height: Int = 1100) -> BrowserTab {
  tab = blank_tab_keeping(week)
  tab.resize(width, height)
  load_page(tab)
  tab
}

// It's in a browser of its own, so `start` still gives a new Monday.
pub fn blank_tab_keeping(week: Week) -> BrowserTab {
  tab = open_blank_tab(browser: "with a kept week")
  tab.store(:local, "week", json.encode(Diary.of(week)))
  tab
}

pub fn load_page(tab: BrowserTab) {
  tab.visit("/")
  tab.set_frame_rate(10)
  wait(300ms)
}

pub fn reload(tab: BrowserTab) {
  tab.reload()
  wait(300ms)
}

// The fridge is then drawn at a pixel to a unit.
pub fn look_closely(tab: BrowserTab) {
  tab.resize(1400, 1100)
  wait(500ms)
}

pub fn scale(tab: BrowserTab) -> F64 { tab.bounding_box(canvas).width / 940.0 }

pub fn point(tab: BrowserTab, x: F64, y: F64) {
  tab.point_at(canvas, x * scale(tab), y * scale(tab))
}

pub fn color(tab: BrowserTab, x: F64, y: F64) -> TestColor {
  tab.color_at(canvas, x * scale(tab), y * scale(tab))
}

pub fn text(tab: BrowserTab, selector: Str) -> Text { tab.texts(css(selector)).join(" | ") }
pub fn hint(tab: BrowserTab) -> Text { text(tab, ".hint") }
pub fn timer(tab: BrowserTab) -> Text { text(tab, ".timer") }
pub fn has_report(tab: BrowserTab) -> Bool { tab.is_visible(css(".verdicts")) }
pub fn day(tab: BrowserTab) -> Text { text(tab, ".day dd") }
pub fn throws(tab: BrowserTab) -> Text { text(tab, ".order .throws") }

// What a screen reader has been told of the clatters.
pub fn spoken(tab: BrowserTab) -> List<Text> { tab.texts(css("[role=log] p")) }

pub fn tap(tab: BrowserTab, x: F64, y: F64) { drag(tab, x, y, 0, 0) }

pub fn hold(tab: BrowserTab, x: F64, y: F64, right: F64, down: F64) {
  point(tab, x, y)
  tab.pointer_down()
  point(tab, x + right, y + down)
}

pub fn drag(tab: BrowserTab, x: F64, y: F64, right: F64, down: F64) {
  hold(tab, x, y, right, down)
  tab.pointer_up()
}

// Hooks Monday's noodles with their pouch at 390, 850, and loads the curry.
pub fn load_curry(tab: BrowserTab) {
  drag(tab, 630, 960, -240, -110)
  tap(tab, 310, 960)
}

// Hooks Monday's noodles with their pouch at 470, 850, and loads the curry.
pub fn load_curry_in_the_middle(tab: BrowserTab) {
  hook_in_the_middle(tab, 630)
  tap(tab, 310, 960)
}

// After `load_curry`, this lands it on the second shelf.
pub fn lob_curry(tab: BrowserTab) { drag(tab, 390, 850, 30, 90) }

// After `load_curry_in_the_middle`, this reaches the left jar in 0.32 s.
pub fn fling_at_the_jar(tab: BrowserTab) { drag(tab, 470, 850, 110, 0) }

pub fn await_timer(tab: BrowserTab, seconds: Int) {
  expect becomes_true(90s, () => timer(tab).ends_with(" {seconds} s"))
}

pub fn await_report(tab: BrowserTab) {
  expect becomes_true(30s, () => tab.count(css(".verdicts")) == 1)
}

pub fn end_night(tab: BrowserTab) {
  tab.click("End the night")
  await_report(tab)
}

pub fn start_over(tab: BrowserTab) {
  tab.click("Help")
  tab.click("Throw it all out and start again")
}

pub fn await_landing(tab: BrowserTab) {
  expect becomes_true(8s, () => not hint(tab).starts_with("Make way"))
}

// Hooks whoever sits at `x` on the floor across the middle bay, whose pouch is at 470, 850.
pub fn hook_in_the_middle(tab: BrowserTab, x: F64) { drag(tab, x, 960, 470.0 - x, -110) }

// Drops the curry back on the floor. Space follows the hint, which is to load it.
pub fn let_go_a_dud(tab: BrowserTab) {
  tab.press("space")
  drag(tab, 470, 850, 0, 30)
}

pub fn throw_duds(tab: BrowserTab, count: Int) {
  for _ in 0..count {
    let_go_a_dud(tab)
    await_landing(tab)
  }
}
