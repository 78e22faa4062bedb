// Drives the built site in a real Chromium, for what a page test can't do to a browser.
import { spawn } from "node:child_process"
import { mkdtempSync, readFileSync, rmSync } from "node:fs"
import { createServer } from "node:http"
import { tmpdir } from "node:os"
import { extname, join } from "node:path"
import { setTimeout as sleep } from "node:timers/promises"

const patience = 60_000

const contentTypes = {
  ".css": "text/css",
  ".html": "text/html",
  ".js": "text/javascript",
  ".svg": "image/svg+xml",
  ".wasm": "application/wasm",
}

const server = createServer((request, response) => {
  const path = request.url === "/" ? "/index.html" : request.url
  try {
    const body = readFileSync(join(process.env.SITE, path))
    response.writeHead(200, { "content-type": contentTypes[extname(path)] ?? "text/plain" })
    response.end(body)
  } catch {
    response.writeHead(404).end()
  }
})
await new Promise(resolve => server.listen(0, "127.0.0.1", resolve))
server.unref()

const scratch = mkdtempSync(join(tmpdir(), "stitching-"))
const running = new Set()
process.on("exit", () => {
  for (const child of running) process.kill(-child.pid, "SIGKILL")
  rmSync(scratch, { recursive: true, force: true, maxRetries: 10 })
})
for (const signal of ["SIGINT", "SIGTERM"]) process.on(signal, () => process.exit(1))

// A folder for all that one browser keeps.
export const newProfile = () => mkdtempSync(join(scratch, "profile-"))

export async function until(what, condition) {
  for (const deadline = Date.now() + patience; Date.now() < deadline; await sleep(25)) {
    if (await condition()) return
  }

  throw new Error(`gave up waiting until ${what}`)
}

export class Browser {
  #child
  #ended
  #replies = new Map()
  #sent = 0

  constructor({ profile = newProfile(), flags = [] } = {}) {
    this.#child = spawn(
      process.env.CHROME_PATH ?? process.env.CHROME ?? "chromium",
      ["--headless", "--no-sandbox", "--remote-debugging-pipe", `--user-data-dir=${profile}`, ...flags],
      { stdio: ["ignore", "ignore", "ignore", "pipe", "pipe"], detached: true },
    )
    running.add(this.#child)
    this.#ended = new Promise(resolve => this.#child.on("exit", resolve))
    this.#ended.then(() => running.delete(this.#child))

    // Killing the browser breaks both pipes.
    for (const pipe of this.#child.stdio.slice(3)) pipe.on("error", () => {})
    let unread = ""
    this.#child.stdio[4].setEncoding("utf8").on("data", text => {
      const messages = (unread + text).split("\0")
      unread = messages.pop()
      for (const message of messages.map(JSON.parse)) this.#replies.get(message.id)?.(message)
    })
  }

  send(method, params = {}, sessionId) {
    const id = ++this.#sent
    this.#child.stdio[3].write(`${JSON.stringify({ id, method, params, sessionId })}\0`)
    return new Promise((resolve, reject) => {
      const fail = why => reject(new Error(`${method} ${JSON.stringify(params)}: ${why}`))
      const timer = setTimeout(fail, patience, "no reply").unref()
      this.#replies.set(id, ({ result, error }) => {
        clearTimeout(timer)
        error ? fail(error.message) : resolve(result)
      })
    })
  }

  // The tab is blank until `load` or `visit`.
  async newTab() {
    const { targetId } = await this.send("Target.createTarget", { url: "about:blank" })
    const { sessionId } = await this.send("Target.attachToTarget", { targetId, flatten: true })
    const tab = new Tab((method, params) => this.send(method, params, sessionId))
    await tab.send("Page.enable")
    await tab.send("Emulation.setDeviceMetricsOverride", {
      width: 1300, height: 850, deviceScaleFactor: 1, mobile: false,
    })
    await tab.setMedia({})
    return tab
  }

  async close() {
    await this.send("Browser.close")
    await this.#ended
  }

  async kill() {
    process.kill(-this.#child.pid, "SIGKILL")
    await this.#ended
  }
}

class Tab {
  constructor(send) { this.send = send }

  // Motion is always reduced, so that a picture is finished as soon as it's begun.
  setMedia(media) {
    const features = Object.entries({ "prefers-reduced-motion": "reduce", ...media })
    return this.send("Emulation.setEmulatedMedia", {
      features: features.map(([name, value]) => ({ name, value })),
    })
  }

  // Calls a function in the page.
  async run(code, ...values) {
    const { result, exceptionDetails } = await this.send("Runtime.evaluate", {
      expression: `(${code})(...${JSON.stringify(values)})`, awaitPromise: true, returnByValue: true,
    })
    if (exceptionDetails) throw new Error(exceptionDetails.exception.description)
    return result.value
  }

  load(path) {
    return this.send("Page.navigate", { url: `http://127.0.0.1:${server.address().port}${path}` })
  }

  async visit() {
    await this.load("/")
    await until("the hoop is there", () => this.has(".front"))
  }

  // Gives the page time to finish what it has begun. A slow machine takes longer over each turn.
  settle() {
    return this.run(async () => {
      for (let turn = 0; turn < 10; turn++) {
        await indexedDB.databases().catch(() => {})
        await new Promise(resolve => setTimeout(resolve, 40))
      }
    })
  }

  has(selector) { return this.run(selector => !!document.querySelector(selector), selector) }

  texts(selector) {
    return this.run(
      selector => [...document.querySelectorAll(selector)].map(it => it.textContent),
      selector,
    )
  }

  click(label) {
    return this.run(label => {
      const buttons = [...document.querySelectorAll("button")]
      buttons.find(it => (it.ariaLabel ?? it.textContent) === label).click()
    }, label)
  }

  // Places are in millimeters from the middle of the hoop, which is 166 across. One place is a tap.
  async draw(...places) {
    const box = await this.run(() => document.querySelector(".hoop").getBoundingClientRect().toJSON())
    const mouse = (type, [x, y]) => this.send("Input.dispatchMouseEvent", {
      type,
      x: box.x + box.width * (0.5 + x / 166),
      y: box.y + box.height * (0.5 + y / 166),
      button: "left",
      clickCount: 1,
    })
    await mouse("mousePressed", places[0])
    for (const place of places.slice(1)) await mouse("mouseMoved", place)
    await mouse("mouseReleased", places.at(-1))
  }
}
