// Drives the built page in Chromium, for what a page test can't do: kill the browser, or force its
// colors.
import { spawn, spawnSync } from "node:child_process"
import { once } from "node:events"
import { mkdtempSync, readFileSync, rmSync, writeFileSync } from "node:fs"
import { createServer } from "node:http"
import { tmpdir } from "node:os"
import { extname, join } from "node:path"
import { setTimeout as sleep } from "node:timers/promises"

export { sleep }

const chromium = [process.env.CHROME, process.env.CHROME_PATH, "chromium", "chromium-browser", "google-chrome"]
  .find(command => command && spawnSync(command, ["--version"]).status === 0)

if (!chromium) {
  writeFileSync(process.env.SKIP_FILE, "Chromium wasn't found.")
  process.exit(0)
}

const types = { ".html": "text/html", ".js": "text/javascript", ".css": "text/css", ".svg": "image/svg+xml" }

// Any other path is a blank page, from which storage can be set up before the game opens.
const server = createServer((request, response) => {
  const path = request.url === "/" ? "/index.html" : request.url
  const type = types[extname(path)]
  response.writeHead(200, { "content-type": type ?? "text/html" })
  response.end(type ? readFileSync(join(process.env.SITE, path)) : "")
})

await once(server.listen(0, "127.0.0.1").unref(), "listening")
const address = `http://127.0.0.1:${server.address().port}`

const profiles = mkdtempSync(join(tmpdir(), "nap-"))
const running = new Set()
process.on("exit", () => {
  for (const child of running) process.kill(-child.pid, "SIGKILL")
  rmSync(profiles, { recursive: true, force: true, maxRetries: 10 })
})
for (const signal of ["SIGINT", "SIGTERM"]) process.on(signal, () => process.exit(1))

// Runs them side by side, and ends the script.
export async function run_tests(tests) {
  const results = await Promise.allSettled(tests.map(test => test()))
  const failures = results.filter(result => result.status === "rejected")
  for (const failure of failures) console.error(failure.reason)
  process.exit(failures.length === 0 ? 0 : 1)
}

// A browser with one tab, and a profile of its own that outlasts a crash.
export class Browser {
  #profile = mkdtempSync(join(profiles, "profile-"))
  #replies = new Map()
  #calls = 0
  #child
  #session

  static async start(stored = {}) {
    const browser = new Browser()
    await browser.launch()
    await browser.store(stored)
    return browser
  }

  async launch() {
    const flags = ["--headless", "--no-sandbox", "--disable-gpu", "--disable-background-networking"]
    this.#child = spawn(chromium, [...flags, "--remote-debugging-pipe", `--user-data-dir=${this.#profile}`], {
      detached: true,
      stdio: ["ignore", "ignore", "ignore", "pipe", "pipe"],
    })

    running.add(this.#child)
    let unread = ""
    this.#child.stdio[4].setEncoding("utf8").on("error", () => {}).on("data", text => {
      const messages = (unread + text).split("\0")
      unread = messages.pop()
      for (const message of messages.map(each => JSON.parse(each))) this.#replies.get(message.id)?.(message)
    })

    this.#session = undefined
    const { targetId } = await this.send("Target.createTarget", { url: "about:blank" })
    this.#session = (await this.send("Target.attachToTarget", { targetId, flatten: true })).sessionId
    await this.resize(1280, 800)
  }

  // Kills all of the browser's processes at once, so that none can save anything.
  async kill() {
    process.kill(-this.#child.pid, "SIGKILL")
    running.delete(this.#child)
    await once(this.#child, "close")
  }

  async send(method, params = {}) {
    const id = ++this.#calls
    this.#child.stdio[3].write(JSON.stringify({ id, method, params, sessionId: this.#session }) + "\0")
    const { result, error } = await new Promise(resolve => this.#replies.set(id, resolve))
    if (error) throw new Error(`${method}: ${error.message}`)
    return result
  }

  // Calls a function in the page.
  async run(code, ...values) {
    const expression = `(${code})(...${JSON.stringify(values)})`
    const reply = await this.send("Runtime.evaluate", { expression, awaitPromise: true, returnByValue: true })
    if (reply.exceptionDetails) throw new Error(`${expression}: ${reply.exceptionDetails.exception.description}`)
    return reply.result.value
  }

  resize(width, height) {
    return this.send("Emulation.setDeviceMetricsOverride", { width, height, deviceScaleFactor: 1, mobile: false })
  }

  // Leaves the game, and puts these texts in local storage.
  async store(texts) {
    await this.send("Page.navigate", { url: `${address}/blank` })
    await this.run(texts => Object.assign(localStorage, texts) && true, texts)
  }

  async open() {
    await this.send("Page.navigate", { url: address })
    await this.expect("h1", "The King Will Not Nap")
  }

  // The text of everything that matches, in one line.
  read(selector) {
    return this.run(selector => [...document.querySelectorAll(selector)].map(it => it.textContent).join(" | "), selector)
  }

  // The page has ten seconds to show it.
  async expect(selector, expected) {
    for (let tries = 0; tries < 200; tries++) {
      if (await this.read(selector) === expected) return
      await sleep(50)
    }

    throw new Error(`${selector} should be "${expected}", and is "${await this.read(selector)}"`)
  }

  async click(selector) {
    await this.run(async selector => {
      document.querySelector(selector).click()
      await new Promise(requestAnimationFrame)
    }, selector)
  }
}
