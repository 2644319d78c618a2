// Serves the built page, and drives it in Chromium.
import assert from "node:assert/strict"
import { spawn, spawnSync } from "node:child_process"
import { once } from "node:events"
import { existsSync, mkdtempSync, readFileSync, writeFileSync } from "node:fs"
import { rm } from "node:fs/promises"
import { createServer } from "node:http"
import { tmpdir } from "node:os"
import { extname, join } from "node:path"

const { SITE, SKIP_FILE, CHROME_PATH = "chromium" } = process.env

function serveSite(scripts, network) {
  return createServer((request, response) => {
    if (network.fail) return network.fail(response)
    if (request.url in scripts) {
      return response.writeHead(200, { "content-type": "text/javascript" }).end(scripts[request.url])
    }

    const file = join(SITE, request.url === "/" ? "index.html" : request.url)
    if (!existsSync(file)) return response.writeHead(404).end()
    response.setHeader("content-type", { ".js": "text/javascript", ".css": "text/css" }[extname(file)] ?? "text/html")
    response.end(readFileSync(file))
  }).listen(0, "127.0.0.1")
}

// Returns a function that sends a DevTools command, and waits for its answer.
function connectTo(browser) {
  const waiting = new Map()
  let unread = "", lastId = 0
  browser.stdio[4].setEncoding("utf8").on("data", (text) => {
    const messages = (unread + text).split("\0")
    unread = messages.pop()
    for (const message of messages.map((it) => JSON.parse(it))) waiting.get(message.id)?.(message.result)
  })
  return (method, params, sessionId) => new Promise((resolve) => {
    waiting.set(++lastId, resolve)
    browser.stdio[3].write(JSON.stringify({ id: lastId, method, params, sessionId }) + "\0")
  })
}

// The source of a call. Each argument is data or another function, and no function keeps its scope.
function sourceOf(code, ...args) {
  return `(${code})(${args.map((it) => typeof it === "function" ? it : JSON.stringify(it))})`
}

// Opens the page in a new tab with its own storage, and returns a function that runs another in it.
// Each of `firstCalls` is a function and its arguments, to run before the page's own script.
export async function openTab(send, url, firstCalls, width) {
  const { browserContextId } = await send("Target.createBrowserContext", {})
  const { targetId } = await send("Target.createTarget", { url: "about:blank", browserContextId })
  const { sessionId } = await send("Target.attachToTarget", { targetId, flatten: true })
  await send("Page.enable", {}, sessionId)
  if (width) {
    await send("Emulation.setDeviceMetricsOverride", { width, height: 740, deviceScaleFactor: 1, mobile: false }, sessionId)
  }
  for (const call of firstCalls) {
    await send("Page.addScriptToEvaluateOnNewDocument", { source: sourceOf(...call) }, sessionId)
  }
  await send("Page.navigate", { url }, sessionId)
  return async (code, ...args) => {
    const expression = sourceOf(code, ...args)
    const request = { expression, awaitPromise: true, returnByValue: true, userGesture: true }
    const { result, exceptionDetails } = await send("Runtime.evaluate", request, sessionId)
    assert(!exceptionDetails, result.description)
    return result.value
  }
}

// Runs `check`, which gets the first two arguments for `openTab`. `scripts` are served beside the site.
// Its third is the network. While that has a function `fail`, every response is left to it.
export async function inChromium(check, scripts = {}) {
  if (spawnSync(CHROME_PATH, ["--version"]).error) {
    writeFileSync(SKIP_FILE, "Chromium wasn't found")
    process.exit(0)
  }

  const network = {}, server = serveSite(scripts, network), profile = mkdtempSync(join(tmpdir(), "chromium-"))
  const flags = [
    "--headless", "--no-sandbox", "--remote-debugging-pipe", `--user-data-dir=${profile}`,
    "--force-prefers-reduced-motion",  // Several pages play at once, and drawing them would be slow.
  ]
  const browser = spawn(CHROME_PATH, flags, { stdio: ["ignore", "ignore", "ignore", "pipe", "pipe"] })
  const tooLong = new Promise((_, reject) => setTimeout(reject, 240_000, new Error("timed out")).unref())
  try {
    await once(server, "listening")
    const url = `http://127.0.0.1:${server.address().port}/`
    await Promise.race([check(connectTo(browser), url, network), tooLong])
  } finally {
    browser.kill()
    await once(browser, "exit")
    server.close()

    // Chromium's helpers may still be writing here, and rmSync doesn't look again for new files.
    await rm(profile, { recursive: true, force: true, maxRetries: 10 })
  }
}
