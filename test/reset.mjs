#!/usr/bin/env node
// "The picture always comes back whole", after the browser has lost its canvases and restored them.
import assert from "node:assert/strict"
import { withPage } from "./support/chromium.mjs"

// Only a canvas that the graphics process draws is lost when that crashes.
const flags = [
  "--enable-gpu", "--use-gl=angle", "--use-angle=swiftshader", "--enable-unsafe-swiftshader",
  "--ignore-gpu-blocklist", "--enable-gpu-rasterization", "--disable-gpu-process-crash-limit",
]

// This runs in the page, and finds every canvas that it draws on, whether or not that shows.
function watchCanvases() {
  const getContext = HTMLCanvasElement.prototype.getContext
  window.pens = new Set()
  window.restored = new Set()
  HTMLCanvasElement.prototype.getContext = function (...options) {
    const pen = getContext.apply(this, options)
    pens.add(pen)
    this.addEventListener("contextrestored", () => restored.add(pen))
    return pen
  }

  // A crash takes every canvas at once. These two take just one, as a shortage of memory may.
  // The standard resets its pen as it's lost, and Chromium as it's restored.
  window.lose = (index, resetsPen) => {
    const pen = [...pens][index]
    pen.isContextLost = () => true
    if (resetsPen) pen.reset()
    pen.canvas.dispatchEvent(new Event("contextlost"))
  }

  window.restore = (index, resetsPen) => {
    const pen = [...pens][index]
    delete pen.isContextLost
    pen.putImageData(new ImageData(pen.canvas.width, pen.canvas.height), 0, 0)
    if (resetsPen) pen.reset()
    pen.canvas.dispatchEvent(new Event("contextrestored"))
  }

  // It reads a copy, since Chromium takes a canvas that's often read off the graphics process.
  window.readPixels = () => {
    const copy = new OffscreenCanvas(fridge.width, fridge.height)
      .getContext("2d", { willReadFrequently: true })
    copy.drawImage(fridge, 0, 0)
    return copy.getImageData(0, 0, fridge.width, fridge.height).data
  }
}

// No time passes meanwhile, so no word should change, and no color by more than `rounding`.
async function expectNoTrace(page, name, rounding, reset) {
  await page.drawFrames(3)
  const words = await page.text()
  await page.run(() => { window.before = readPixels() })
  await reset()
  await page.drawFrames(3)
  const change = await page.run(() =>
    readPixels().reduce((most, level, i) => Math.max(most, Math.abs(level - before[i])), 0))
  assert.ok(change <= rounding, `${name} changed the picture, by up to ${change} in 255`)
  assert.equal(await page.text(), words)
}

// Every order of every choice of one or more items.
const orders = items => items.flatMap(first => {
  const rest = orders(items.filter(item => item !== first))
  return [[first], ...rest.map(others => [first, ...others])]
})

const small = { width: 700, height: 400, prepare: watchCanvases }

await withPage({ ...small, flags: ["--disable-gpu"] }, async page => {
  const whileLost = {
    "no frame": async () => {},
    "a few frames": () => page.drawFrames(2),
    "a resize and back": async () => {
      for (const height of [300, small.height]) {
        await page.resize(small.width, height)
        await page.drawFrames(2)
      }
    },
  }

  for (const canvases of orders(await page.run(() => [...[...pens].keys()]))) {
    for (const resetsAtLoss of [true, false]) {
      for (const [name, meanwhile] of Object.entries(whileLost)) {
        await expectNoTrace(page, `losing canvases [${canvases}] for ${name}`, 0, async () => {
          for (const i of canvases) await page.run((...all) => lose(...all), i, resetsAtLoss)
          for (const i of canvases) {
            await meanwhile()
            await page.run((...all) => restore(...all), i, !resetsAtLoss)
          }
        })
      }
    }
  }
})

await withPage({ ...small, flags }, async (page, toBrowser) => {
  // Even with no crash, the graphics process may paint the same thing up to 2 in 255 differently.
  async function crash(when, sign) {
    assert.match(await page.text(), sign)
    await expectNoTrace(page, `a crash ${when}`, 2, async () => {
      await page.run(() => restored.clear())
      await toBrowser("Browser.crashGpuProcess")
      await page.until(() => restored.size > 0 && ![...pens].some(pen => pen.isContextLost()))
    })
  }

  await page.drag([630, 960], [470, 850])
  await page.drag([310, 960], [310, 960])
  await page.drag([470, 850], [470, 880])
  await page.drawFrames(15, 100)
  await crash("by night", /Tap the curry to load.*noodles\s+5 throws/is)
  await page.click("Help")
  await crash("while paused", /Paused/)
  await page.click("Carry on")
  await page.click("End the night")
  await page.drawFrames(80, 100)
  await crash("as the hand works", /Door open!/)
  await page.drawFrames(40, 100)
  await crash("under the report", /On to Tuesday/)
})
