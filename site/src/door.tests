import test_tabs { css, wait }
import ./player { drag, hint, hook_in_the_middle, start, start_on, tap, throw_duds, throws }
import ./rules/calendar { Day }
import ./rules/fixtures { idle_until }

with test_tabs

test "the order says who's dangling or out of rank, and a tap puts that right" {
  tab = start()
  drag(tab, 630, 960, -240, -110)
  tap(tab, 470, 960)
  expect tab.texts(css(".order em")) == ["bottom shelf", "dangling", "bottom shelf"]
  drag(tab, 390, 850, 30, 85)
  wait(2s)
  expect tab.texts(css(".order li")) == [
    "9 days curry 2 throws bottom shelf",
    "4 days dumpling 2 throws out of rank",
    "1 day noodles 5 throws bottom shelf",
  ]
  tap(tab, 70, 745)
  expect tab.count(css(".at-risk")) == 0
}

test "the hint explains a refused move for three seconds" {
  tab = start()
  tap(tab, 310, 960)
  expect hint(tab) == "It needs someone younger hooked across its own shelf."
  wait(3s)
  expect hint(tab) == "Drag the noodles to the pegs under a gap, to make a catapult."
}

test "on a small phone, the order keeps still as someone goes limp" {
  tab = start()
  tab.resize(320, 640)
  before = tab.bounding_box(css(".order")).height
  hook_in_the_middle(tab, 470)
  throw_duds(tab, 2)
  expect throws(tab).contains("recovers") and tab.bounding_box(css(".order")).height == before
}

test "the door has the house rules until Wednesday, and Help has them every night" {
  set_time_limit(120s)
  night = each(Day.all)
  rules = "The young throw the old, and nobody may settle above an elder."
  tab = start_on(idle_until(night), width: 900, height: 600)
  is_on_the_door = night is :monday | :tuesday | :wednesday
  expect tab.is_visible("House rules") == is_on_the_door
  expect tab.has_text(css(".door"), rules) == is_on_the_door
  tab.click("Help")
  expect tab.has_text(css(".card-of-paper"), rules)
}
