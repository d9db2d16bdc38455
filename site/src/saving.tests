// "Whatever fails to save, the only sign should be the usual note on the door."
import test_tabs { css, open_blank_tab, wait }
import ./player { end_night, load_page, start }

with test_tabs

const warning = "This browser won't save, so a reload may lose your progress."

test "with the storage full, the Sound button still works, and only the door says so" {
  set_time_limit(120s)
  tab = start()
  tab.resize(1366, 650)
  tab.set_storage_full(true)
  for is_on in ["false", "true"] {
    tab.click("Sound")
    wait(300ms)
    expect tab.attribute("Sound", "aria-pressed") == is_on
    expect tab.texts(css("[role=alert]")).filter(it => it != "") == [warning]
    expect not tab.is_visible("Dismiss")
  }

  note = tab.bounding_box(css(".note[role=alert]"))
  expect note.y + note.height < 650.0 and not note.overlaps(tab.bounding_box(player.canvas))
}

test "a sound setting that couldn't be saved lasts, and the note goes once it can be" {
  set_time_limit(120s)
  tab = open_blank_tab()
  tab.store(:local, "muted", each(none, some("false"), some("nonsense")))
  tab.set_storage_full(true)
  load_page(tab)
  tab.click("Sound")
  tab.hide()
  tab.show()
  end_night(tab)
  tab.click("On to Tuesday")
  expect tab.attribute("Sound", "aria-pressed") == "false"
  expect tab.texts(css("[role=alert]")).filter(it => it != "") == [warning]

  tab.set_storage_full(false)
  end_night(tab)
  tab.click("On to Wednesday")
  tab.click("Sound")
  expect tab.attribute("Sound", "aria-pressed") == "true" and not tab.is_visible(warning)
}
