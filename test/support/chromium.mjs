// Opens the built site in Chromium, with the settings that a page test can't make.
import { spawn } from "node:child_process"
import { once } from "node:events"
import { mkdtemp, readFile, rm } from "node:fs/promises"
import { createServer } from "node:http"
import { tmpdir } from "node:os"
import { extname, join } from "node:path"
import { setTimeout as sleep } from "node:timers/promises"

const types = { ".html": "text/html", ".js": "text/javascript", ".svg": "image/svg+xml" }

async function serveSite() {
  const server = createServer(async (request, response) => {
    const { pathname } = new URL(request.url, "http://site")
    const file = pathname == "/" ? "index.html" : pathname
    const body = await readFile(join(process.env.SITE, file)).catch(() => null)
    response.writeHead(body ? 200 : 404, { "content-type": types[extname(file)] ?? "text/plain" })
    response.end(body)
  })

  await once(server.listen(0, "127.0.0.1"), "listening")
  return server
}

// Chromium's DevTools protocol, over a pipe. Each message is JSON, and ends with a zero byte.
function connect(browser) {
  const waiting = new Map()
  let unread = "", lastId = 0
  browser.stdio[4].setEncoding("utf8").on("data", chunk => {
    const messages = (unread + chunk).split("\0")
    unread = messages.pop()
    for (const message of messages.map(text => JSON.parse(text))) waiting.get(message.id)?.(message)
  })

  return (method, params, sessionId) => new Promise((resolve, reject) => {
    waiting.set(++lastId, ({ result, error }) => error ? reject(Error(error.message)) : resolve(result))
    browser.stdio[3].write(JSON.stringify({ id: lastId, method, params, sessionId }) + "\0")
  })
}

class Tab {
  constructor(send, address) { Object.assign(this, { send, address }) }

  // Calls a function in the page, where it can't see this script's names.
  async run(code, ...args) {
    const { result, exceptionDetails } = await this.send("Runtime.evaluate", {
      expression: `(${code})(...${JSON.stringify(args)})`, awaitPromise: true, returnByValue: true,
    })

    if (exceptionDetails) throw Error(exceptionDetails.exception.description)
    return result.value
  }

  async waitFor(selector) {
    for (let tries = 0; !await this.run(it => !!document.querySelector(it), selector); tries++) {
      if (tries == 1000) throw Error(`The page never showed ${selector}`)
      await sleep(20)
    }
  }

  resize(width, height, deviceScaleFactor = 1) {
    return this.send("Emulation.setDeviceMetricsOverride", { width, height, deviceScaleFactor, mobile: false })
  }

  // Opens the page on this saved text, or on none.
  async open(saved) {
    await this.send("Page.navigate", { url: `${this.address}/frog.svg` })
    await this.waitFor("svg:root")
    await this.run(saved => { localStorage.clear(); if (saved) localStorage.match = saved }, saved)
    await this.send("Page.navigate", { url: this.address })
    await this.waitFor(".board")
  }

  // Moves the mouse to the middle of an element, and gives that point.
  async hover(selector) {
    const point = await this.run(selector => {
      const element = document.querySelector(selector)
      element.scrollIntoView({ block: "nearest" })
      const { x, y, width, height } = element.getBoundingClientRect()
      return { x: x + width / 2, y: y + height / 2 }
    }, selector)

    await this.send("Input.dispatchMouseEvent", { type: "mouseMoved", ...point })
    return point
  }

  async click(selector) {
    const point = await this.hover(selector)
    for (const type of ["mousePressed", "mouseReleased"]) {
      await this.send("Input.dispatchMouseEvent", { type, ...point, button: "left", clickCount: 1 })
    }

    await this.run(() => new Promise(requestAnimationFrame))
  }
}

// Prints what's wrong, and fails the script if anything is.
export function report(situation, faults) {
  for (const fault of new Set(faults)) {
    console.error(`${situation}: ${fault}`)
    process.exitCode = 1
  }
}

export async function withTab(steps) {
  const server = await serveSite()
  const profile = await mkdtemp(join(tmpdir(), "frogs-"))

  // It only opens this site, and Chromium's own sandbox doesn't start in a container.
  const browser = spawn(
    process.env.CHROME_PATH ?? process.env.CHROME ?? "chromium",
    ["--headless", "--no-sandbox", "--remote-debugging-pipe", `--user-data-dir=${profile}`],
    { stdio: ["ignore", "ignore", "ignore", "pipe", "pipe"], timeout: 300_000 },
  )

  const send = connect(browser)
  const exited = once(browser, "exit").finally(() => server.close())
  try {
    const { targetId } = await send("Target.createTarget", { url: "about:blank" })
    const { sessionId } = await send("Target.attachToTarget", { targetId, flatten: true })
    const address = `http://127.0.0.1:${server.address().port}`
    const tab = new Tab((method, params) => send(method, params, sessionId), address)

    // With no timers, the page never takes its turn and a toast never goes, so each screen stays.
    await tab.send("Page.enable")
    await tab.send("Page.addScriptToEvaluateOnNewDocument", { source: "setTimeout = () => 0" })
    await steps(tab)
  } finally {
    send("Browser.close")
    await exited
    await rm(profile, { recursive: true, force: true, maxRetries: 5 })
  }
}
