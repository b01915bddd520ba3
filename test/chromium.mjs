// Opens the built site in Chromium, for what a page test can't do: turning on forced colors, and
// reading the screen's own pixels.
import { spawn } from "node:child_process"
import { once } from "node:events"
import { mkdtemp, readFile, rm } from "node:fs/promises"
import { createServer } from "node:http"
import { tmpdir } from "node:os"
import { extname, join } from "node:path"
import { setTimeout as sleep } from "node:timers/promises"

const types = { ".html": "text/html", ".css": "text/css", ".js": "text/javascript" }

async function serve(site) {
  const server = createServer(async (request, response) => {
    const path = new URL(request.url, "http://127.0.0.1").pathname.replace(/\/$/, "/index.html")
    const body = await readFile(join(site, path)).catch(() => null)
    response.writeHead(body ? 200 : 404, { "content-type": types[extname(path)] ?? "" }).end(body)
  })

  await once(server.listen(0, "127.0.0.1"), "listening")
  return server
}

// Chromium's DevTools protocol is JSON messages, each ended by a zero byte.
function connect(browser) {
  const waiting = new Map()
  let [sent, unread] = [0, ""]
  browser.stdio[4].setEncoding("utf8").on("data", text => {
    const messages = (unread + text).split("\0")
    unread = messages.pop()
    for (const message of messages.map(it => JSON.parse(it))) waiting.get(message.id)?.(message)
  })

  return (method, params, sessionId) => new Promise((resolve, reject) => {
    waiting.set(++sent, it => it.error ? reject(Error(it.error.message)) : resolve(it.result))
    browser.stdio[3].write(JSON.stringify({ id: sent, method, params, sessionId }) + "\0")
  })
}

// Gives `use` a new game, in a browser of its own that has these media features.
export async function withPage(media, use) {
  const server = await serve(process.env.SITE)
  const profile = await mkdtemp(join(tmpdir(), "circus-"))
  const browser = spawn(
    process.env.CHROME ?? process.env.CHROME_PATH ?? "chromium",
    ["--headless", "--no-sandbox", "--remote-debugging-pipe", `--user-data-dir=${profile}`],
    { stdio: ["ignore", "ignore", "ignore", "pipe", "pipe"], timeout: 300_000 },
  )
  const [call, exited] = [connect(browser), once(browser, "exit")]
  async function session() {
    const { targetId } = await call("Target.createTarget", { url: "about:blank" })
    const { sessionId } = await call("Target.attachToTarget", { targetId, flatten: true })
    const page = pageOf((method, params) => call(method, params, sessionId))
    await page.open(`http://127.0.0.1:${server.address().port}/`, media)
    await use(page)
  }

  try {
    await Promise.race([session(), exited.then(() => Promise.reject(Error("Chromium stopped")))])
  } finally {
    if (browser.stdio[3].writable) call("Browser.close")
    await exited
    server.close()
    await rm(profile, { recursive: true, maxRetries: 5 })
  }
}

// The window holds the whole page, with this many of the screen's pixels across each of its own.
const screen = { width: 1280, height: 2000, deviceScaleFactor: 2, mobile: false }

function pageOf(send) {
  // Calls a function in the page.
  async function run(code, ...values) {
    const expression = `(${code})(...${JSON.stringify(values)})`
    const answer =
      await send("Runtime.evaluate", { expression, awaitPromise: true, returnByValue: true })
    if (answer.exceptionDetails) throw Error(answer.exceptionDetails.exception.description)
    return answer.result.value
  }

  async function open(url, media) {
    const features = Object.entries(media).map(([name, value]) => ({ name, value }))
    await send("Emulation.setEmulatedMedia", { features })
    await send("Emulation.setDeviceMetricsOverride", screen)
    await send("Page.navigate", { url })
    while (!await run(() => document.querySelector("main") !== null)) await sleep(50)
  }

  // The pointer stays where it clicked. The pause keeps two clicks from being a double click.
  async function click(label) {
    const { x, y, width, height } = await run(label => {
      const button = [...document.querySelectorAll("button")]
        .find(it => (it.ariaLabel ?? it.textContent).trim() === label)
      return button.getBoundingClientRect().toJSON()
    }, label)
    const point = { x: x + width / 2, y: y + height / 2, button: "left", clickCount: 1 }
    await send("Input.dispatchMouseEvent", { type: "mousePressed", ...point })
    await send("Input.dispatchMouseEvent", { type: "mouseReleased", ...point })
    await sleep(600)
  }

  // Takes a picture, and calls a function in the page with a way to read it. That takes a box, and
  // gives the relative luminance of each pixel in it.
  async function look(code) {
    const { data } = await send("Page.captureScreenshot")
    return run(`async (...values) => (${code})(await (${readerOf})(...values))`, data)
  }

  return { open, click, look }
}

async function readerOf(png) {
  const bytes = Uint8Array.from(atob(png), it => it.charCodeAt())
  const picture = await createImageBitmap(new Blob([bytes]))
  const pen = new OffscreenCanvas(picture.width, picture.height).getContext("2d")
  pen.drawImage(picture, 0, 0)
  const linear = it => it <= 10 ? it / 3294.6 : ((it / 255 + 0.055) / 1.055) ** 2.4
  return ({ x, y, width, height }) => {
    const { data } = pen.getImageData(...[x, y, width, height].map(it => it * devicePixelRatio))
    return Array.from({ length: data.length / 4 }, (_, i) => {
      const [red, green, blue] = [...data.subarray(4 * i, 4 * i + 3)].map(linear)
      return 0.2126 * red + 0.7152 * green + 0.0722 * blue
    })
  }
}
