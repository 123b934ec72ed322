// What the scripts share. They open the built page in Chromium, to do what a page test can't.
import { spawn } from "node:child_process"
import { once } from "node:events"
import { mkdtemp, readFile, rm } from "node:fs/promises"
import { createServer } from "node:http"
import { tmpdir } from "node:os"
import { extname, join } from "node:path"
import { setTimeout as sleep } from "node:timers/promises"

const contentTypes = { ".html": "text/html", ".js": "text/javascript", ".svg": "image/svg+xml" }
const timeLimit = 240_000

async function serveSite() {
  const server = createServer(async (request, response) => {
    const path = request.url === "/" ? "/index.html" : request.url
    const body = await readFile(join(process.env.SITE, path)).catch(() => null)
    response.writeHead(body ? 200 : 404, { "content-type": contentTypes[extname(path)] ?? "" })
    response.end(body)
  })

  await once(server.listen(0, "127.0.0.1"), "listening")
  return server
}

// Returns a function that sends one command of the DevTools protocol, and gives its answer.
function connect(chromium) {
  const waiting = new Map()
  let lastId = 0
  let unread = ""
  chromium.stdio[4].setEncoding("utf8").on("data", text => {
    const messages = (unread + text).split("\0")
    unread = messages.pop()
    for (const message of messages.map(json => JSON.parse(json))) waiting.get(message.id)?.(message)
  })

  return async (method, params = {}, sessionId = undefined) => {
    const id = ++lastId
    chromium.stdio[3].write(JSON.stringify({ id, method, params, sessionId }) + "\0")
    const { result, error } = await new Promise(resolve => waiting.set(id, resolve))
    if (error) throw new Error(`${method}: ${error.message}`)
    return result
  }
}

class Tab {
  constructor(send) {
    this.send = send
  }

  // Runs a function in the page.
  async run(code, ...values) {
    const { result, exceptionDetails } = await this.send("Runtime.evaluate", {
      expression: `(${code})(...${JSON.stringify(values)})`,
      awaitPromise: true,
      returnByValue: true,
    })

    if (exceptionDetails) throw new Error(result.description)
    return result.value
  }

  async waitUntil(condition) {
    while (!(await this.run(condition))) await sleep(50)
    await this.settle()
  }

  async settle() {
    for (let frame = 0; frame < 4; frame++) await this.run(() => new Promise(requestAnimationFrame))
  }

  // The middle of the button whose label begins with these words.
  middleOf(label) {
    return this.run(label => {
      const { x, y, width, height } = [...document.querySelectorAll("button")]
        .find(button => (button.ariaLabel ?? button.textContent).trim().startsWith(label))
        .getBoundingClientRect()
      return { x: x + width / 2, y: y + height / 2 }
    }, label)
  }

  async hover(point) {
    await this.send("Input.dispatchMouseEvent", { type: "mouseMoved", ...point })
    await this.settle()
  }

  async click(...labels) {
    for (const label of labels) {
      const point = await this.middleOf(label)
      for (const type of ["mousePressed", "mouseReleased"]) {
        await this.send("Input.dispatchMouseEvent", { type, ...point, button: "left", clickCount: 1 })
      }

      await this.settle()
    }
  }

  // What a screen reader hears of each square that has anything on it.
  floor() {
    return this.run(() =>
      [...document.querySelectorAll(".squares button")]
        .map(square => square.ariaLabel)
        .filter(label => !label.endsWith("undecided")),
    )
  }
}

// Plays a fresh game in a browser of its own. Motion is reduced, so that every picture keeps still.
export async function withGame({ width, height, media = {}, flags = [] }, play) {
  const server = await serveSite()
  const profile = await mkdtemp(join(tmpdir(), "sliding-hoard-"))

  // Chromium's own sandbox won't start as root.
  const sandbox = process.getuid() === 0 ? ["--no-sandbox"] : []
  const chromium = spawn(
    process.env.CHROME_PATH ?? "chromium",
    ["--headless", "--remote-debugging-pipe", `--user-data-dir=${profile}`, ...sandbox, ...flags],
    { stdio: ["ignore", "ignore", "ignore", "pipe", "pipe"], timeout: timeLimit },
  )

  const ended = once(chromium, "exit")
  const browser = connect(chromium)
  async function openAndPlay() {
    const { targetId } = await browser("Target.createTarget", { url: "about:blank" })
    const { sessionId } = await browser("Target.attachToTarget", { targetId, flatten: true })
    const tab = new Tab((method, params) => browser(method, params, sessionId))
    const features = Object.entries({ "prefers-reduced-motion": "reduce", ...media })
      .map(([name, value]) => ({ name, value }))
    await tab.send("Emulation.setEmulatedMedia", { features })
    await tab.send("Emulation.setDeviceMetricsOverride", {
      width,
      height,
      deviceScaleFactor: 2,
      mobile: width < height,
    })

    await tab.send("Page.navigate", { url: `http://127.0.0.1:${server.address().port}/` })
    await tab.waitUntil(() => document.querySelector(".squares") !== null)
    await play(tab, browser)
  }

  try {
    const failIfEnded = ended.then(() => Promise.reject(new Error("Chromium ended or timed out")))
    await Promise.race([openAndPlay(), failIfEnded])
  } finally {
    chromium.kill()
    server.close()
    await ended
    await rm(profile, { recursive: true, maxRetries: 10 })
  }
}
