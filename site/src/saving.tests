// "Whatever fails to save, the only sign should be the usual note on the door."
import test_tabs { css, wait }
import ./player { start }

with test_tabs

const warning = "This browser won't save, so a reload may lose your progress."

test "with the storage full, the Sound button still works, and only the door says so" {
  set_time_limit(120s)
  tab = start()
  tab.resize(1366, 650)
  tab.set_storage_full(true)
  for is_on in ["false", "true"] {
    tab.click("Sound")
    wait(300ms)
    expect tab.attribute("Sound", "aria-pressed") == is_on
    expect tab.texts(css("[role=alert]")).filter(it => it != "") == [warning]
    expect not tab.is_visible("Dismiss")
  }

  note = tab.bounding_box(css(".note[role=alert]"))
  expect note.y + note.height < 650.0 and not note.overlaps(tab.bounding_box(player.canvas))
}
