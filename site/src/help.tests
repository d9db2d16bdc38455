import test_tabs { css }
import ./player { start }

with test_tabs

test "the help explains throws, going limp, stars, fright and jars" {
  tab = start()
  tab.press("p")
  expect tab.texts(css(".steps dt"))[4..] == ["Throws", "Limp", "Stars", "Fright", "Jars"]
  expect tab.texts(css(".steps dd"))[8].contains("clatters once, and the timer drops by 5 seconds.")
}

test "the help says which age a crown goes by" {
  tab = start()
  tab.press("p")
  expect tab.has_text(
    css(".card-of-paper"),
    "A crown goes by the age during the night, before the morning adds a day.",
  )
}
