// Drives the built page in Chromium, for the faults that a page test can't cause.
import { spawn } from "node:child_process"
import { once } from "node:events"
import { mkdtempSync, readFileSync, rmSync } from "node:fs"
import { createServer } from "node:http"
import { tmpdir } from "node:os"
import { extname, join } from "node:path"

const patience = 240_000
const types = { ".html": "text/html", ".js": "text/javascript", ".css": "text/css" }

// This runs in the page. It gets a frame only when a test draws one, and no time passes unless the
// test says so. So a slow machine gives the same answers.
function holdTheClock() {
  const request = requestAnimationFrame
  const waiting = new Map()
  let now = 0, lastId = 0
  window.requestAnimationFrame = draw => (waiting.set(++lastId, draw), lastId)
  window.cancelAnimationFrame = id => waiting.delete(id)
  window.drawFrames = async (count, milliseconds) => {
    for (let i = 0; i < count; i++) {
      await new Promise(request)
      now += milliseconds
      const due = [...waiting.values()]
      waiting.clear()
      for (const draw of due) draw(now)
      await new Promise(drawn => setTimeout(drawn))
    }
  }
}

function serveSite() {
  return createServer((request, response) => {
    const file = request.url === "/" ? "index.html" : request.url
    try {
      const body = readFileSync(join(process.env.SITE, file))
      response.writeHead(200, { "content-type": types[extname(file)] ?? "text/plain" }).end(body)
    } catch {
      response.writeHead(404).end()
    }
  }).listen(0, "127.0.0.1")
}

// Returns a function that sends a DevTools command, and waits for its answer.
function connect(browser) {
  const waiting = new Map()
  let unread = "", lastId = 0
  browser.stdio[4].setEncoding("utf8").on("data", chunk => {
    const messages = (unread + chunk).split("\0")
    unread = messages.pop()
    for (const message of messages.map(text => JSON.parse(text))) waiting.get(message.id)?.(message)
  })
  return (method, params = {}, sessionId) => new Promise((resolve, reject) => {
    const id = ++lastId
    waiting.set(id, ({ result, error }) => error ? reject(Error(error.message)) : resolve(result))
    browser.stdio[3].write(JSON.stringify({ id, method, params, sessionId }) + "\0")
  })
}

// Opens the page and hands it to `test`. `prepare` runs in the page, before the page's own code.
export async function withPage({ width, height, flags = [], prepare }, test) {
  const server = serveSite()
  await once(server, "listening")
  const profile = mkdtempSync(join(tmpdir(), "fridge-"))
  const browser = spawn(
    process.env.CHROME_PATH ?? process.env.CHROME ?? "chromium",
    ["--headless", "--remote-debugging-pipe", `--user-data-dir=${profile}`, ...flags]
      .concat(process.getuid() === 0 ? ["--no-sandbox"] : []),
    { stdio: ["ignore", "ignore", "ignore", "pipe", "pipe"] },
  )
  const toBrowser = connect(browser)
  const closed = once(browser, "exit")
  setTimeout(() => { throw Error("the test took too long") }, patience).unref()
  try {
    const { targetId } = await toBrowser("Target.createTarget", { url: "about:blank" })
    const { sessionId } = await toBrowser("Target.attachToTarget", { targetId, flatten: true })
    const page = steps((method, params) => toBrowser(method, params, sessionId))
    await page.send("Page.enable")
    await page.resize(width, height)
    for (const script of [holdTheClock, prepare]) {
      await page.send("Page.addScriptToEvaluateOnNewDocument", { source: `(${script})()` })
    }
    await page.send("Page.navigate", { url: `http://127.0.0.1:${server.address().port}/` })
    await page.until(() => document.querySelector("#fridge") !== null)
    await page.drawFrames(3)
    await test(page, toBrowser)
  } finally {
    toBrowser("Browser.close")
    await closed
    server.close()
    rmSync(profile, { recursive: true, force: true, maxRetries: 10 })
  }
}

function steps(send) {
  const mouse = (type, [x, y]) =>
    send("Input.dispatchMouseEvent", { type, x, y, button: "left", clickCount: 1 })
  const page = {
    send,
    async run(script, ...values) {
      const expression = `(${script})(...${JSON.stringify(values)})`
      const { result, exceptionDetails } =
        await send("Runtime.evaluate", { expression, awaitPromise: true, returnByValue: true })
      if (exceptionDetails) throw Error(result.description)
      return result.value
    },
    async until(condition) {
      while (!(await page.run(condition))) await new Promise(go => setTimeout(go, 20))
    },
    drawFrames: (count, each = 0) => page.run((...all) => drawFrames(...all), count, each),
    resize: (width, height) => send(
      "Emulation.setDeviceMetricsOverride", { width, height, deviceScaleFactor: 1, mobile: false },
    ),
    text: () => page.run(() => document.body.innerText),
    async click(label) {
      const middle = await page.run(name => {
        const button = [...document.querySelectorAll("button")]
          .find(it => (it.ariaLabel ?? it.innerText.trim()) === name)
        button.scrollIntoView({ block: "nearest" })
        const box = button.getBoundingClientRect()
        return [box.x + box.width / 2, box.y + box.height / 2]
      }, label)
      await mouse("mousePressed", middle)
      await mouse("mouseReleased", middle)
      await page.drawFrames(2)
    },
    // The points are in the fridge's own units.
    async drag(from, to) {
      const box = await page.run(() => fridge.getBoundingClientRect().toJSON())
      const place = ([x, y]) => [box.x + x * box.width / 940, box.y + y * box.width / 940]
      await mouse("mousePressed", place(from))
      await mouse("mouseMoved", place(to))
      await mouse("mouseReleased", place(to))
      await page.drawFrames(2)
    },
  }
  return page
}
