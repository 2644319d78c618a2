#!/usr/bin/env node
// Holds up or breaks the built page's sound in Chromium. No answer may be taken to what hasn't
// sounded, and the page has to carry on once the trouble is over.
import assert from "node:assert/strict"
import { setTimeout as pause } from "node:timers/promises"
import { inChromium } from "./chromium.mjs"
import { openPage } from "./page.mjs"
import { openPlayer, scripts } from "./player.mjs"

// These three run in the page, and keep it silent until `mend` is called there. Mending only takes
// the obstacle away, and starts no sound itself.
function stallDownload() {
  const { addModule } = AudioWorklet.prototype
  const mended = new Promise((resolve) => { window.mend = resolve })
  AudioWorklet.prototype.addModule = function (...args) {
    return mended.then(() => addModule.apply(this, args))
  }
}

async function keepPaused() {
  const { context } = recorder
  context.resume = () => Promise.reject(new DOMException("interrupted", "InvalidStateError"))
  await context.suspend()
  window.mend = () => delete context.resume
}

function keepDeviceBusy() {
  const real = AudioContext
  window.AudioContext = function () { throw new DOMException("busy", "NotSupportedError") }
  window.mend = () => { window.AudioContext = real }
}

const mishaps = [
  { name: "a call", isMidRound: true, begin: () => recorder.context.suspend() },
  { name: "a call that won't give way", isMidRound: true, begin: keepPaused },
  { name: "a slow download of the synthesizer", begin: stallDownload },
  { name: "a busy device", begin: keepDeviceBusy },
]

// No answer is taken in silence. Once the trouble is over, pressing B is enough to carry on.
async function checkMishap(send, url, { name, isMidRound, begin }) {
  const player = await openPlayer(send, url, {})
  if (isMidRound) {
    await player.press("B: Faulty")
    await player.record()
  }

  await player.run(begin)
  if (await player.run(() => "mend" in window)) {
    await player.press("A: Healthy")
    await player.press("B: Faulty")
  }

  await player.until(`no answer should be taken during ${name}`, () =>
    document.querySelector("[aria-label='B: Faulty'][aria-pressed=true]")
      && document.querySelector(".actions button").disabled)

  await player.run(() => { window.mend?.() })
  await player.press("B: Faulty")
  await player.until(`the round should go on after ${name}`, () =>
    window.recorder?.context.state === "running"
      && !document.querySelector(".actions button").disabled && !document.querySelector(".alert"))
  assert((await player.record()).peak > 0.01, `B should be heard after ${name}`)
}

// Keeps the sound from loading, or pauses it if it has loaded, until `release`.
async function hold(player) {
  const isLoaded = await player.run(() => "recorder" in window)
  await player.run(isLoaded ? keepPaused : stallDownload)
}

// The sound then flows without another press.
async function release(player) {
  await player.run(async () => {
    mend()
    await window.recorder?.context.resume()
  })
  await expectLoaded(player)
}

const expectLoaded = (player) => player.until("the sound should load", () => window.recorder)

// The dice for a peak at 1 kHz, which is just what Explore begins with.
const peakAt1k = [0, 3, 6, 0, 20, 20]

const areAnswersDisabled = () => [...document.querySelectorAll(".actions button")].map((button) => button.disabled)

async function expectNoAnswerTaken(player) {
  await player.pressOnScale("ArrowRight")
  await player.pressOnScale("Enter")
  assert.equal(await player.run(() => textOf(".hint")), "Listen to B before you answer.")
  assert.deepEqual(await player.run(areAnswersDisabled), [true, true])
  assert.equal(await player.run(() => localStorage.getItem("profile")), null)
}

async function expectAnswerTaken(player) {
  await player.until("an answer should be taken", () => !document.querySelector(".actions button").disabled)
  await player.press("I can’t hear it")
  await player.until("the answer should be saved", () => localStorage.profile)
}

// B is pressed while the sound is loading or paused, and counts only if it's still chosen afterward.
async function checkHeldFault(send, url, { isPaused, goesBackToA }) {
  const player = await openPlayer(send, url, { draws: peakAt1k })
  if (isPaused) {
    await player.press("A: Healthy")
    await expectLoaded(player)
  }

  await hold(player)
  await player.press("B: Faulty")
  if (goesBackToA) await player.press("A: Healthy")
  await expectNoAnswerTaken(player)
  await release(player)
  if (goesBackToA) {
    assert((await player.record()).peak > 0.01, "A should be heard")
    await expectNoAnswerTaken(player)
    await player.press("B: Faulty")
  }

  await expectAnswerTaken(player)
}

// B sounds, but the page is too busy to hear of that before the next press. It counts for its own
// round, and not for a new one.
async function checkBriefFault(send, url, { next, expectation }) {
  const player = await openPlayer(send, url, { draws: peakAt1k })
  await player.press("A: Healthy")
  await player.record()
  await player.run(async (next) => {
    const { postMessage } = MessagePort.prototype
    await new Promise((resolve) => {
      MessagePort.prototype.postMessage = function (...args) { postMessage.apply(this, args); resolve() }
      findButton("B: Faulty").click()
    })
    for (const end = recorder.context.currentTime + 0.1; recorder.context.currentTime < end;);
    findButton(next).click()
  }, next)
  await pause(500)
  await expectation(player)
}

// Whatever is pressed, and whenever the sound is held up, a round is opened just by its own B being
// chosen while the sound flows. The first hold is on loading, and the rest are pauses.
async function checkDrawnPresses(send, url, seed) {
  const player = await openPlayer(send, url, { draws: peakAt1k })
  await player.until("the page should be drawn", () => document.querySelector(".hint"))
  const state = { side: null, isHeld: false, hasSounded: false, hunt: "Both" }
  const moves = {
    async a() { await player.press("A: Healthy"); state.side = "A" },
    async b() { await player.press("B: Faulty"); state.side = "B" },
    async stop() { if (state.side) await player.press("Stop"); state.side = null },
    async explore() {
      for (const label of ["Explore", "B: Faulty"]) await player.press(label)
      await pause(200)
      await player.press("Train")
      state.side = null
    },
    async deal() {
      await player.press(state.hunt = state.hunt === "Both" ? "Peaks" : "Both")
      Object.assign(state, { side: state.side && "A", hasSounded: false })
    },
    async hold() {
      await (state.isHeld ? release(player) : hold(player))
      state.isHeld = !state.isHeld
    },
  }

  const draw = (choices) => choices[(seed = seed * 48271 % 2147483647) % choices.length]
  const names = ["hold", "b", ...Array.from({ length: 40 }, () => draw([...Object.keys(moves), "b", "deal", "hold"]))]
  for (const [i, name] of names.entries()) {
    await moves[name]()
    state.hasSounded ||= state.side === "B" && !state.isHeld
    const story = names.slice(0, i + 1).join(", ")
    if (state.hasSounded) {
      await player.until(`B has sounded, after ${story}`, () =>
        document.querySelector(".hint").textContent !== "Listen to B before you answer.")
    } else {
      await pause(200)
      assert.equal(await player.run(() => textOf(".hint")), "Listen to B before you answer.",
        `B hasn't sounded, after ${story}`)
    }
  }
}

const warning = () => textOf(".alert")
const hasNoWarning = () => !textOf(".alert")

async function expectLoadFailure(player) {
  await player.until("the page should warn", warning)
  assert.equal(await player.run(warning), "The sound couldn’t be loaded. Check your connection, and press A or B to try again.")
}

// The connection is down at the first press. Once it's back, B plays the round that was dealt.
async function checkFailedDownload(send, url, network) {
  const player = await openPlayer(send, url, { draws: peakAt1k })
  await player.press("Train")
  network.fail = (response) => response.destroy()
  await player.press("B: Faulty")
  await expectLoadFailure(player)
  await expectNoAnswerTaken(player)

  delete network.fail
  await player.press("B: Faulty")
  await player.until("the warning should go", hasNoWarning)
  assert((await player.record()).peak > 0.01, "B should be heard")
  await expectAnswerTaken(player)
  assert.equal(await player.revealedHertz(), 1000)
}

const failures = {
  dropped: (response) => response.destroy(),
  refused: (response) => response.writeHead(503).end(),
  "cut short": (response) => response.writeHead(200, { "content-type": "text/javascript" }).write("//", () => response.destroy()),
  "a login page": (response) => response.writeHead(200, { "content-type": "text/html" }).end("<h1>Log in</h1>"),
}

const retries = [["B: Faulty"], ["A: Healthy"], ["Stop", "B: Faulty"], ["Explore", "A: Healthy"]]

// Runs in the page, and lists the audio contexts that it makes.
function watchContexts() {
  window.contexts = []
  window.AudioContext = class extends AudioContext {
    constructor(options) {
      super(options)
      contexts.push(this)
      const addModule = this.audioWorklet.addModule.bind(this.audioWorklet)
      this.audioWorklet.addModule = (...args) => addModule(...args).finally(() => { this.hasTried = true })
    }
  }
}

// However the download fails, and however often, doing as the page says brings the sound.
async function checkRetries(send, url, network, [name, fail]) {
  const players = await Promise.all(retries.map(() => openPlayer(send, url, {})))
  const inEach = (step) => Promise.all(players.map((player, i) => step(player, retries[i], i)))
  await inEach(async (player) => { await player.press("Train"); await player.run(watchContexts) })
  network.fail = fail
  await inEach(async (player, _, i) => {
    for (let tries = 0; tries <= i; tries++) {
      await player.press("B: Faulty")
      await player.until("the download should be tried", () => contexts.every((it) => it.hasTried))
      await pause(100)
      await expectLoadFailure(player)
    }
  })

  delete network.fail
  await inEach(async (player, labels) => {
    for (const label of labels) await player.press(label)
    await player.until(`${labels} should bring the sound, after ${name}`, hasNoWarning)
    await player.until("the sound should run", () => window.recorder?.context.state === "running")

    // A browser allows a page only a few.
    assert.equal(await player.run(() => contexts.filter((it) => it.state !== "closed").length), 1)
  })
  await inEach((player) => player.press("Stop"))
}

// A page that can't make sound says so, and takes no answers.
async function checkSilence(send, url, breakSound) {
  const page = await openPage(send, url, breakSound)
  await page.press("B: Faulty")
  await page.until("the page should warn", () => document.querySelector(".alert.danger"))
  assert.deepEqual(await page.run(areAnswersDisabled), [true, true])
  assert.equal(await page.run(warning), "This browser couldn’t start the sound. The page needs Web Audio, and an https address.")
}

async function check(send, url, network) {
  await Promise.all(mishaps.map((mishap) => checkMishap(send, url, mishap)))
  await Promise.all([false, true].flatMap((isPaused) =>
    [true, false].map((goesBackToA) => checkHeldFault(send, url, { isPaused, goesBackToA }))))
  await Promise.all([
    checkBriefFault(send, url, { next: "A: Healthy", expectation: expectAnswerTaken }),
    checkBriefFault(send, url, { next: "Whines", expectation: expectNoAnswerTaken }),
  ])
  await Promise.all([1, 2, 3, 4].map((seed) => checkDrawnPresses(send, url, seed)))
  await checkFailedDownload(send, url, network)
  for (const failure of Object.entries(failures)) await checkRetries(send, url, network, failure)
  await checkSilence(send, url, () => delete window.AudioContext)
  await checkSilence(send, url, () => delete BaseAudioContext.prototype.audioWorklet)
}

await inChromium(check, scripts)
