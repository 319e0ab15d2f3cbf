// Drives the built site in Chromium, in real time, for what a page test can't do to a browser.
import { spawn } from "node:child_process"
import { existsSync, mkdtempSync, readFileSync } from "node:fs"
import { rm } from "node:fs/promises"
import { createServer } from "node:http"
import { tmpdir } from "node:os"
import { extname, join } from "node:path"
import { setTimeout as sleep } from "node:timers/promises"
import { Picture } from "./picture.mjs"

const contentTypes = { ".html": "text/html", ".js": "text/javascript", ".css": "text/css" }

const flags = ["--headless", "--remote-debugging-pipe", "--disable-gpu-process-crash-limit"]

// Root can't have Chromium's own sandbox.
if (process.getuid() === 0 || process.env.STET_NO_BROWSER_SANDBOX) flags.push("--no-sandbox")

// This only ends a wait that would never end, so it's long enough for a slow and busy machine.
const patience = 45_000

export async function until(what, condition) {
  const deadline = Date.now() + patience
  while (!(await condition())) {
    if (Date.now() > deadline) throw new Error(`gave up waiting until ${what}`)
    await sleep(100)
  }
}

// Gives `steps` a tab in a browser of its own, which is gone when they end.
export async function withTab(steps) {
  const server = await serveSite()
  const profile = mkdtempSync(join(tmpdir(), "pig-"))
  const browser = spawn(
    process.env.CHROME ?? process.env.CHROME_PATH ?? "chromium",
    [...flags, `--user-data-dir=${profile}`],
    { stdio: ["ignore", "ignore", "ignore", "pipe", "pipe"] },
  )
  const exited = new Promise(resolve => browser.on("exit", resolve))
  const send = devToolsOf(browser)
  try {
    const { targetId } = await send("Target.createTarget", { url: "about:blank" })
    const { sessionId } = await send("Target.attachToTarget", { targetId, flatten: true })
    await steps(new Tab(send, sessionId, `http://127.0.0.1:${server.address().port}`))
  } finally {
    browser.kill()
    await exited
    server.close()

    // Chromium's helpers go on writing here for a moment after it has gone.
    await rm(profile, { recursive: true, force: true, maxRetries: 20 })
  }
}

function serveSite() {
  const server = createServer((request, response) => {
    const { pathname } = new URL(request.url, "http://127.0.0.1")
    const file = join(process.env.SITE, pathname === "/" ? "index.html" : pathname)
    if (!existsSync(file)) return response.writeHead(404).end()
    response.writeHead(200, { "content-type": contentTypes[extname(file)] }).end(readFileSync(file))
  })
  return new Promise(resolve => server.listen(0, "127.0.0.1", () => resolve(server)))
}

// Returns a function that sends a command, and waits for its answer. A zero ends each message.
function devToolsOf(browser) {
  const waiting = new Map()
  let lastId = 0
  let unfinished = ""
  browser.stdio[4].setEncoding("utf8").on("data", text => {
    const messages = (unfinished + text).split("\0")
    unfinished = messages.pop()
    for (const message of messages.map(json => JSON.parse(json))) waiting.get(message.id)?.(message)
  })

  return async (method, params = {}, sessionId) => {
    const id = ++lastId
    browser.stdio[3].write(JSON.stringify({ id, method, params, sessionId }) + "\0")
    const { result, error } = await Promise.race([
      new Promise(resolve => waiting.set(id, resolve)),
      sleep(patience, { error: { message: "no answer" } }, { ref: false }),
    ])
    if (error) throw new Error(`${method}: ${error.message}`)
    return result
  }
}

class Tab {
  constructor(send, sessionId, site) {
    this.sendToBrowser = send
    this.send = (method, params) => send(method, params, sessionId)
    this.site = site
  }

  // Reduced motion leaves no glide to wait for. `media` has any other features, by name.
  async open(address, width, height, media = {}) {
    const features = Object.entries({ "prefers-reduced-motion": "reduce", ...media })
    await this.send("Emulation.setEmulatedMedia", {
      features: features.map(([name, value]) => ({ name, value })),
    })
    await this.send("Emulation.setDeviceMetricsOverride", {
      width,
      height,
      deviceScaleFactor: 1,
      mobile: false,
    })
    await this.send("Page.navigate", { url: this.site + address })
    await this.find("canvas")
  }

  // Calls a function in the page. It can't see this script's variables, so pass what it needs.
  async run(inPage, ...values) {
    const { result, exceptionDetails } = await this.send("Runtime.evaluate", {
      expression: `(${inPage})(...${JSON.stringify(values)})`,
      awaitPromise: true,
      returnByValue: true,
    })
    if (exceptionDetails) throw new Error(exceptionDetails.exception.description)
    return result.value
  }

  // Where each match is. With `text`, only those whose whole text it is.
  boxes(selector, text = null) {
    return this.run(
      (selector, text) =>
        [...document.querySelectorAll(selector)]
          .filter(element => text === null || element.textContent === text)
          .map(element => element.getBoundingClientRect().toJSON()),
      selector,
      text,
    )
  }

  // Waits for a match, and returns where it is.
  async find(selector, text = null) {
    const first = async () => (await this.boxes(selector, text))[0]
    await until(`there's ${text ?? selector}`, first)
    return first()
  }

  // This leaves the pointer where it is, so that nothing is hovered over in a picture.
  async click(selector, text = null) {
    await this.find(selector, text)
    await this.run(
      (selector, text) =>
        [...document.querySelectorAll(selector)]
          .find(element => text === null || element.textContent === text)
          .click(),
      selector,
      text,
    )
  }

  // Waits until the page has stopped asking for frames, and its styles have stopped changing.
  finishPainting() {
    return this.run(async () => {
      const request = requestAnimationFrame
      let quietFrames = 0
      window.requestAnimationFrame = callback => {
        quietFrames = 0
        return request(callback)
      }
      while (quietFrames++ < 5) await new Promise(request)
      window.requestAnimationFrame = request
      await Promise.allSettled(document.getAnimations().map(animation => animation.finished))
    })
  }

  async picture() {
    await this.finishPainting()
    const { data } = await this.send("Page.captureScreenshot", { optimizeForSpeed: true })
    return new Picture(Buffer.from(data, "base64"))
  }
}
