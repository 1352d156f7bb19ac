// Drives the built page in Chromium, for what a page test can't set up.
import { spawn } from "node:child_process"
import { mkdtemp, readFile, rm } from "node:fs/promises"
import { createServer } from "node:http"
import { tmpdir } from "node:os"
import { extname, join } from "node:path"
import { setTimeout as sleep } from "node:timers/promises"

const types = { ".html": "text/html", ".js": "text/javascript", ".svg": "image/svg+xml" }

// Serves the site to a browser that has nothing stored or cached, and hands its tab to `steps`.
export async function withTab(steps) {
  const tab = new Tab()
  const server = createServer((request, response) => {
    const file = request.url === "/" ? "/index.html" : request.url
    response.setHeader("content-type", types[extname(file)] ?? "text/plain")
    readFile(join(process.env.SITE, file))
      .then(body => tab.connection(response, body), () => response.destroy())
  })

  await new Promise(resolve => server.listen(0, "127.0.0.1", resolve))
  tab.address = `http://127.0.0.1:${server.address().port}/`
  const profile = await mkdtemp(join(tmpdir(), "lunch-"))
  const browser = spawn(
    process.env.CHROME ?? process.env.CHROME_PATH ?? "chromium",
    ["--headless", "--no-sandbox", "--remote-debugging-pipe", `--user-data-dir=${profile}`],
    { stdio: ["ignore", "ignore", "ignore", "pipe", "pipe"], timeout: 300_000 },
  )

  const closed = new Promise(resolve => browser.on("close", resolve))
  const call = connect(browser)
  try {
    const { targetId } = await call("Target.createTarget", { url: "about:blank" })
    const { sessionId } = await call("Target.attachToTarget", { targetId, flatten: true })
    tab.call = (method, params) => call(method, params, sessionId)
    await steps(tab)
  } finally {
    call("Browser.close")
    await closed
    server.close().closeAllConnections()
    await rm(profile, { recursive: true, force: true, maxRetries: 5 })
  }
}

// Chromium's protocol is JSON, with a zero byte after each message.
function connect(browser) {
  const waiting = []
  let unread = ""
  browser.stdio[4].setEncoding("utf8").on("data", text => {
    const messages = (unread + text).split("\0")
    unread = messages.pop()
    for (const message of messages.map(it => JSON.parse(it))) waiting[message.id]?.(message)
  })

  return (method, params, sessionId) => new Promise((resolve, reject) => {
    const id = waiting.length
    waiting.push(({ result, error }) => error ? reject(Error(error.message)) : resolve(result))
    browser.stdio[3].write(JSON.stringify({ id, method, params, sessionId }) + "\0")
  })
}

class Tab {
  // How a request is answered, which a script may change.
  connection = (response, body) => response.end(body)

  // Runs a function in the page.
  async run(work, ...values) {
    const { result, exceptionDetails } = await this.call("Runtime.evaluate", {
      expression: `(${work})(...${JSON.stringify(values)})`,
      awaitPromise: true,
      returnByValue: true,
    })

    if (exceptionDetails) throw Error(result.description)
    return result.value
  }

  async open(night) {
    await this.call("Emulation.setDeviceMetricsOverride", {
      width: 1366, height: 768, deviceScaleFactor: 1, mobile: false,
    })

    await this.call("Page.enable")
    await this.call("Page.addScriptToEvaluateOnNewDocument", {
      source: `localStorage.night = '${JSON.stringify(night)}'; localStorage.sound = false`,
    })

    await this.call("Page.navigate", { url: this.address })
    await this.waitFor(".rooms")
  }

  texts(selector) {
    return this.run(it => [...document.querySelectorAll(it)].map(one => one.textContent), selector)
  }

  box(selector) {
    return this.run(it => document.querySelector(it).getBoundingClientRect().toJSON(), selector)
  }

  async hover(selector) {
    const { x, y } = await this.box(selector)
    await this.call("Input.dispatchMouseEvent", { type: "mouseMoved", x: x + 10, y: y + 10 })
  }

  async waitFor(selector) {
    const deadline = Date.now() + 30_000
    while ((await this.texts(selector)).length === 0) {
      if (Date.now() > deadline) throw Error(`${selector} didn't come in 30 seconds`)
      await sleep(25)
    }
  }

  async click(selector) {
    await this.waitFor(`${selector}:enabled`)
    await this.run(it => document.querySelector(it).click(), selector)
  }

  // Sends a tile, and skips its lap.
  async send(tool, room) {
    await this.click(`[aria-label="${tool}"]`)
    await this.click(`#room-${room}`)
    await this.click(".levers .primary")
    await this.skipLap()
  }

  skipLap() { return this.click(".skip") }
}
