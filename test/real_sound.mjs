#!/usr/bin/env node
// Plays the built page in Chromium, and measures what reaches the browser's output. The page tests
// use a fake speaker, so this is the one check of the audio thread and of the wires that lead to it.
import assert from "node:assert/strict"
import { spawn, spawnSync } from "node:child_process"
import { once } from "node:events"
import { existsSync, mkdtempSync, readFileSync, rmSync, writeFileSync } from "node:fs"
import { createServer } from "node:http"
import { tmpdir } from "node:os"
import { join } from "node:path"

const { SITE, SKIP_FILE, CHROME_PATH = "chromium" } = process.env

// Runs in the page before its own script, and puts an analyzer on whatever is sent to the output.
function installTap() {
  localStorage.settings = JSON.stringify({ hunt: "whines", range: "high", volume: 0 })
  const connect = AudioNode.prototype.connect
  AudioNode.prototype.connect = function (target) {
    window.tap = new AnalyserNode(this.context, { fftSize: 16384, smoothingTimeConstant: 0 })
    connect.call(this, window.tap)
    return connect.call(this, target)
  }
}

// Runs in the page. It waits by the audio's own clock, so a slow machine only makes it slower.
async function pressAndMeasure(label) {
  const until = async (isDone) => {
    while (!isDone()) await new Promise((resolve) => setTimeout(resolve, 20))
  }
  const find = () => [...document.querySelectorAll("button")]
    .find((button) => (button.ariaLabel ?? button.textContent) === label)
  await until(find)
  find().click()
  await until(() => window.tap)
  const start = tap.context.currentTime
  await until(() => tap.context.currentTime > start + 1.5)

  const samples = new Float32Array(tap.fftSize), levels = new Float32Array(tap.fftSize / 2)
  tap.getFloatTimeDomainData(samples)
  tap.getFloatFrequencyData(levels)
  return {
    peak: Math.max(...samples.map(Math.abs)),
    levels: [...levels].map((level) => Math.max(level, -200)),
    binWidth: tap.context.sampleRate / tap.fftSize,
    heading: document.querySelector("h2").textContent,
  }
}

function serveSite() {
  return createServer((request, response) => {
    const file = join(SITE, request.url === "/" ? "index.html" : request.url)
    if (!existsSync(file)) return response.writeHead(404).end()
    response.setHeader("content-type", file.endsWith(".js") ? "text/javascript" : "text/html")
    response.end(readFileSync(file))
  }).listen(0, "127.0.0.1")
}

// Returns a function that sends a DevTools command, and waits for its answer.
function connectTo(browser) {
  const waiting = new Map()
  let unread = "", lastId = 0
  browser.stdio[4].setEncoding("utf8").on("data", (text) => {
    const messages = (unread + text).split("\0")
    unread = messages.pop()
    for (const message of messages.map((it) => JSON.parse(it))) waiting.get(message.id)?.(message.result)
  })
  return (method, params, sessionId) => new Promise((resolve) => {
    waiting.set(++lastId, resolve)
    browser.stdio[3].write(JSON.stringify({ id: lastId, method, params, sessionId }) + "\0")
  })
}

// Opens the page in a new tab, and returns a function that runs another function in it.
async function open(send, url, prepare) {
  const { targetId } = await send("Target.createTarget", { url: "about:blank" })
  const { sessionId } = await send("Target.attachToTarget", { targetId, flatten: true })
  await send("Page.enable", {}, sessionId)
  await send("Page.addScriptToEvaluateOnNewDocument", { source: `(${prepare})()` }, sessionId)
  await send("Page.navigate", { url }, sessionId)
  return async (code, argument) => {
    const expression = `(${code})(${JSON.stringify(argument)})`
    const options = { expression, awaitPromise: true, returnByValue: true, userGesture: true }
    return (await send("Runtime.evaluate", options, sessionId)).result.value
  }
}

async function checkSound(send, url) {
  const run = await open(send, url, installTap)
  const press = (label) => run(pressAndMeasure, label)
  const healthy = await press("A: Healthy"), faulty = await press("B: Faulty")
  for (const { peak } of [healthy, faulty]) assert(0.02 < peak && peak <= 0.5, `a peak of ${peak}`)

  const [, figure, kilo] = (await press("I can’t hear it")).heading.match(/at ([\d.]+) (k?)Hz/)
  const named = figure * (kilo ? 1000 : 1)
  assert(prominence(faulty, named) > 16, `B has no whine at ${named} Hz`)
  assert(prominence(healthy, named) < 16, `A has a whine at ${named} Hz`)

  assert.equal((await press("Stop")).peak, 0)
}

// A page that can't make sound says so, and takes no answers.
async function checkSilence(send, url, breakSound) {
  const run = await open(send, url, breakSound)
  const buttons = await run(async () => {
    const until = async (selector) => {
      while (!document.querySelector(selector)) await new Promise((resolve) => setTimeout(resolve, 20))
      return document.querySelector(selector)
    }
    ;(await until("[aria-label='B: Faulty']")).click()
    await until(".alert.danger")
    return [...document.querySelectorAll(".actions button")].map((button) => button.disabled)
  })
  assert.deepEqual(buttons, [true, true])
}

async function check(send, url) {
  await checkSound(send, url)
  await checkSilence(send, url, () => delete window.AudioContext)
  await checkSilence(send, url, () => delete BaseAudioContext.prototype.audioWorklet)
}

// How many decibels the spectrum stands above its surroundings at this frequency. The whine of a
// first round gives at least 23, and noise alone about 10 at most.
function prominence({ levels, binWidth }, hertz) {
  const within = (share) => levels
    .slice(Math.round(hertz * (1 - share) / binWidth), Math.round(hertz * (1 + share) / binWidth) + 1)
    .sort((a, b) => a - b)
  const around = within(0.25)
  return within(0.005).at(-1) - around[around.length >> 1]
}

if (spawnSync(CHROME_PATH, ["--version"]).error) {
  writeFileSync(SKIP_FILE, "Chromium wasn't found")
  process.exit(0)
}

const server = serveSite(), profile = mkdtempSync(join(tmpdir(), "real-sound-"))
const flags = ["--headless", "--no-sandbox", "--remote-debugging-pipe", `--user-data-dir=${profile}`]
const browser = spawn(CHROME_PATH, flags, { stdio: ["ignore", "ignore", "ignore", "pipe", "pipe"] })
const tooLong = new Promise((_, reject) => setTimeout(reject, 120_000, new Error("timed out")).unref())
try {
  await once(server, "listening")
  const url = `http://127.0.0.1:${server.address().port}/`
  await Promise.race([check(connectTo(browser), url), tooLong])
} finally {
  browser.kill()
  await once(browser, "exit")
  server.close()
  rmSync(profile, { recursive: true, force: true, maxRetries: 10 })
}
