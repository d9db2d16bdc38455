import test_tabs { css, wait }
import ./player { drag, end_night, load_curry, lob_curry, start, start_over, timer }

with test_tabs

test "neither a pause nor a hidden tab uses up the footsteps" {
  tab = start()
  tab.click("End the night")
  tab.click("Help")
  wait(2s)
  tab.click("Carry on")
  tab.hide()
  wait(1m)
  tab.show()
  wait(300ms)
  expect timer(tab) == "Footsteps! 7 s"
}

test "starting again clears the week, but keeps the best score" {
  set_time_limit(120s)
  tab = start()
  load_curry(tab)
  lob_curry(tab)
  end_night(tab)
  tab.click("On to Tuesday")
  expect tab.texts(css(".magnets dd")) == ["Tuesday", "70 s", "90"]
  start_over(tab)
  expect tab.texts(css(".magnets dd")) == ["Monday", "90 s", "0"]
  end_night(tab)
  tab.reload()
  expect tab.texts(css(".best")) == ["Best week: 90"]
}

test "the help explains throws, going limp, stars, fright and jars" {
  tab = start()
  tab.press("p")
  expect tab.texts(css(".steps dt"))[4..] == ["Throws", "Limp", "Stars", "Fright", "Jars"]
  expect tab.texts(css(".steps dd"))[8].contains("clatters once, and the timer drops by 5 seconds.")
}

test "the help says which age a crown goes by" {
  tab = start()
  tab.press("p")
  expect tab.has_text(
    css(".card-of-paper"),
    "A crown goes by the age during the night, before the morning adds a day.",
  )
}
