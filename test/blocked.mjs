#!/usr/bin/env node
// With the site's storage blocked, the game plays on, and only the note on the door says so.
import assert from "node:assert/strict"
import { withPage } from "./support/chromium.mjs"

// This runs in the page, and refuses as Chromium does when a site may keep no data.
function blockStorage() {
  for (const area of ["localStorage", "sessionStorage"]) {
    Object.defineProperty(window, area, {
      get() { throw new DOMException("Access is denied for this document.", "SecurityError") },
    })
  }
}

await withPage({ width: 1366, height: 650, prepare: blockStorage }, async page => {
  async function expectOnlyTheNote() {
    const alerts = await page.run(() =>
      [...document.querySelectorAll("[role=alert]")].map(it => it.innerText).filter(Boolean))
    assert.deepEqual(alerts, ["This browser won't save, so a reload may lose your progress."])
    assert.doesNotMatch(await page.text(), /Dismiss/)
  }

  for (const isOn of ["false", "true"]) {
    await page.click("Sound")
    await expectOnlyTheNote()
    const shown = await page.run(() => document.querySelector("[aria-label=Sound]").ariaPressed)
    assert.equal(shown, isOn)
  }

  await page.click("End the night")
  await page.drawFrames(110, 100)
  await page.click("On to Tuesday")
  await expectOnlyTheNote()
  assert.match(await page.text(), /Night 2 of 7/)
})
