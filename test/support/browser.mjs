// A real Chromium on the built site, with a profile on disk that outlasts it. A page test has no way
// to kill its browser.
import { spawn } from "node:child_process"
import { once } from "node:events"
import { mkdirSync, mkdtempSync, readFileSync, rmSync, writeFileSync } from "node:fs"
import { createServer } from "node:http"
import { tmpdir } from "node:os"
import { extname, join } from "node:path"
import { test } from "node:test"
import { setTimeout as sleep } from "node:timers/promises"
import { oldSave } from "./saves.mjs"

const types = { ".html": "text/html", ".js": "text/javascript", ".css": "text/css", ".svg": "image/svg+xml" }

// Gives `steps` a browser that has never seen the site, and clears up after it.
export async function withBrowser(steps) {
  const server = createServer((request, response) => {
    const path = request.url === "/" ? "index.html" : request.url
    try {
      const body = readFileSync(join(process.env.SITE, path))
      response.writeHead(200, { "content-type": types[extname(path)] ?? "text/plain" }).end(body)
    } catch {
      response.writeHead(404).end()
    }
  })
  await once(server.listen(0, "127.0.0.1"), "listening")
  const profile = mkdtempSync(join(tmpdir(), "tortoise-"))
  const browser = new Browser(`http://127.0.0.1:${server.address().port}`, profile)
  try {
    await steps(browser)
  } finally {
    await browser.kill()
    server.close()
    rmSync(profile, { recursive: true, maxRetries: 5 })
  }
}

// A test that has such a browser to itself.
export const scenario = (title, steps) => test(title, { timeout: 120_000 }, () => withBrowser(steps))

class Browser {
  #process
  #session
  #replies = new Map()
  #lastId = 0

  constructor(origin, profile) {
    this.origin = origin
    this.profile = profile
  }

  // Starts the browser if it isn't running, and loads this path of the site.
  async open(path = "/") {
    if (!this.#process) await this.#start()
    await this.send("Page.navigate", { url: this.origin + path })
    await this.until(`location.pathname == "${path}" && document.readyState == "complete"`)
  }

  // Chooses "Don't allow sites to save data", before the browser first starts.
  blockSiteData() {
    mkdirSync(join(this.profile, "Default"))
    const preferences = { profile: { default_content_setting_values: { cookies: 2 } } }
    writeFileSync(join(this.profile, "Default", "Preferences"), JSON.stringify(preferences))
  }

  async #start() {
    const flags = ["--headless", "--no-sandbox", "--remote-debugging-pipe", `--user-data-dir=${this.profile}`]
    this.#process = spawn(process.env.CHROME_PATH || "chromium", flags, {
      detached: true, // Its helpers are then in a process group of their own, and die with it.
      stdio: ["ignore", "ignore", "ignore", "pipe", "pipe"],
    })
    let unread = ""
    this.#process.stdio[4].setEncoding("utf8").on("data", text => {
      const messages = (unread + text).split("\0")
      unread = messages.pop()
      for (const message of messages.map(it => JSON.parse(it))) this.#replies.get(message.id)?.(message)
    })
    this.#session = undefined
    const { targetId } = await this.send("Target.createTarget", { url: "about:blank" })
    this.#session = (await this.send("Target.attachToTarget", { targetId, flatten: true })).sessionId
  }

  async send(method, params) {
    const id = ++this.#lastId
    this.#process.stdio[3].write(JSON.stringify({ id, method, params, sessionId: this.#session }) + "\0")
    const { result, error } = await new Promise(resolve => this.#replies.set(id, resolve))
    if (error) throw new Error(`${method}: ${error.message}`)
    return result
  }

  async run(expression) {
    const { result, exceptionDetails } =
      await this.send("Runtime.evaluate", { expression, returnByValue: true, awaitPromise: true })
    if (exceptionDetails) throw new Error(`${expression}: ${result.description}`)
    return result.value
  }

  async until(expression) {
    for (const end = Date.now() + 60_000; !(await this.run(expression)); await sleep(50)) {
      if (Date.now() > end) throw new Error(`This never came true: ${expression}`)
    }
  }

  // Waits for a button with this label that's ready to be pressed, and presses it.
  async click(label) {
    const button = `[...document.querySelectorAll("button:not([aria-disabled=true])")]
      .find(it => (it.ariaLabel ?? it.textContent) == ${JSON.stringify(label)})`
    await this.until(`(it => (it?.click(), !!it))(${button})`)
  }

  // Opens a save that an earlier version of the page left, long enough ago to be on disk.
  async openOldSave(save = oldSave) {
    await this.open("/rain.svg")
    await this.run(`localStorage.setItem("tortoise", ${JSON.stringify(save)})`)
    await this.quit()
    await this.open()
  }

  // Puts a save where a rollback would have set it aside. There has to be a tortoise already.
  async setOldSaveAside(save = oldSave) {
    const key = await this.run(`Object.keys(localStorage).find(it => it.endsWith("/tortoise"))`)
    await this.run(`localStorage.setItem("${key}.unread", ${JSON.stringify(save)})`)
  }

  // Takes up all the room that the site has left, under the key "filler".
  async fillStorage() {
    await this.run(`for (let size = 2 ** 22; size >= 1; size /= 2) {
      try { localStorage.filler = (localStorage.filler ?? "") + "x".repeat(size) } catch {}
    }`)
  }

  async kill() { await this.#end(({ pid }) => process.kill(-pid, "SIGKILL")) }

  // Closes the browser as a person would, which lets it write everything to disk.
  async quit() { await this.#end(() => this.send("Browser.close")) }

  async #end(how) {
    if (!this.#process) return
    const ended = once(this.#process, "close")
    how(this.#process)
    await ended
    this.#process = undefined
  }
}
