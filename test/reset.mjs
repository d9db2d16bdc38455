#!/usr/bin/env node
// "The picture always comes back whole", after the browser has lost its canvases and restored them.
import assert from "node:assert/strict"
import { withPage } from "./support/chromium.mjs"

// Only a canvas that the graphics process draws is lost when that crashes.
const flags = [
  "--enable-gpu", "--use-gl=angle", "--use-angle=swiftshader", "--enable-unsafe-swiftshader",
  "--ignore-gpu-blocklist", "--enable-gpu-rasterization", "--disable-gpu-process-crash-limit",
]

// This runs in the page, and finds every canvas that it draws on, whether or not that shows.
function watchCanvases() {
  const getContext = HTMLCanvasElement.prototype.getContext
  window.pens = new Set()
  window.restored = new Set()
  HTMLCanvasElement.prototype.getContext = function (...options) {
    const pen = getContext.apply(this, options)
    pens.add(pen)
    this.addEventListener("contextrestored", () => restored.add(pen))
    return pen
  }

  // It reads a copy, since Chromium takes a canvas that's often read off the graphics process.
  window.fingerprint = async () => {
    const copy = new OffscreenCanvas(fridge.width, fridge.height)
      .getContext("2d", { willReadFrequently: true })
    copy.drawImage(fridge, 0, 0)
    const pixels = copy.getImageData(0, 0, fridge.width, fridge.height).data
    return new Uint8Array(await crypto.subtle.digest("SHA-1", pixels)).join()
  }
}

await withPage({ width: 700, height: 400, flags, prepare: watchCanvases }, async (page, toBrowser) => {
  // No time passes in these frames, so nothing should change from one look to the next.
  async function look() {
    await page.drawFrames(3)
    return { picture: await page.run(() => fingerprint()), words: await page.text() }
  }

  async function crash() {
    await page.run(() => restored.clear())
    await toBrowser("Browser.crashGpuProcess")
    await page.until(() => restored.size > 0 && ![...pens].some(pen => pen.isContextLost()))
  }

  async function expectToSurviveResets(when, sign) {
    const before = await look()
    assert.match(before.words, sign)
    await crash()
    assert.deepEqual(await look(), before, `a crash changed something ${when}`)
  }

  await page.drag([630, 960], [470, 850])
  await page.drag([310, 960], [310, 960])
  await page.drag([470, 850], [470, 880])
  await page.drawFrames(15, 100)
  await expectToSurviveResets("by night", /Tap the curry to load.*noodles\s+5 throws/is)
  await page.click("Help")
  await expectToSurviveResets("while paused", /Paused/)
  await page.click("Carry on")
  await page.click("End the night")
  await page.drawFrames(80, 100)
  await expectToSurviveResets("as the hand works", /Door open!/)
  await page.drawFrames(40, 100)
  await expectToSurviveResets("under the report", /On to Tuesday/)
})
