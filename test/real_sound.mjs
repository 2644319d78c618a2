#!/usr/bin/env node
// Plays the built page in Chromium, and measures what reaches the browser's output. The page tests
// use a fake speaker, so this is the one check of the audio thread and of the wires that lead to it.
import assert from "node:assert/strict"
import { setTimeout as pause } from "node:timers/promises"
import { inChromium, open } from "./chromium.mjs"
import { aWeightedLevel, prominence, spectrumOf } from "./meter.mjs"

// Runs on the audio thread. It watches every sample for the largest, and when it's asked, waits a
// second for the sound to settle and records the next 2.7. It keeps time by counting samples, so a
// slow machine only makes it slower.
function defineRecorder() {
  registerProcessor("recorder", class extends AudioWorkletProcessor {
    samples = null
    largest = 0

    constructor() {
      super()
      this.port.onmessage = () => { this.samples = [] }
    }

    process([[block = new Float32Array(128)]]) {
      this.largest = Math.max(this.largest, ...block.map(Math.abs))
      if (this.samples?.push(...block) >= sampleRate + 2 ** 17) {
        const samples = this.samples.slice(-(2 ** 17))
        this.port.postMessage({ samples, largest: this.largest, rate: sampleRate })
        this.samples = null
      }
      return true
    }
  })
}

// Runs in the page before its own script. The page is handed a mixer in place of the real output, so
// the recorder hears the sum of all that's played, after anything that's been done to it.
function prepare({ settings, draws }) {
  if (settings) localStorage.settings = JSON.stringify(settings)

  const realOutput = Object.getOwnPropertyDescriptor(BaseAudioContext.prototype, "destination").get
  let mixer
  Object.defineProperty(BaseAudioContext.prototype, "destination", {
    get() {
      if (mixer) return mixer
      mixer = new GainNode(this)
      mixer.connect(realOutput.call(this))
      this.audioWorklet.addModule("/recorder.js").then(() => {
        window.recorder = mixer.connect(new AudioWorkletNode(this, "recorder", { numberOfOutputs: 0 }))
      })
      return mixer
    },
  })

  // This loads the first round's dice. The page asks for a batch of words, and takes each draw as
  // the remainder of one, from the last backward. Every die's size divides the padding.
  if (draws) {
    const padding = 5 * 7 * 12 * 41 * 1000
    crypto.getRandomValues = (words) => {
      words.fill(padding).set(draws.map((draw) => padding + draw))
      return words.reverse()
    }
  }

  window.until = async (find) => {
    while (!find()) await new Promise((resolve) => setTimeout(resolve, 20))
    return find()
  }
}

// Opens the page, and returns the things that a listener can do with it.
async function openPlayer(send, url, options) {
  const run = await open(send, url, prepare, options)
  return {
    run,

    press: (label) => run(async (label) => {
      const button = await until(() => [...document.querySelectorAll("button:enabled")]
        .find((it) => (it.ariaLabel ?? it.textContent) === label))
      button.click()
    }, label),

    pressOnScale: (key) => run((key) => {
      document.querySelector("#scale").dispatchEvent(new KeyboardEvent("keydown", { key, bubbles: true }))
    }, key),

    setVolume: (value) => run((value) => {
      const slider = Object.assign(document.querySelector("[aria-label=Volume]"), { value })
      slider.dispatchEvent(new Event("input", { bubbles: true }))
    }, value),

    revealedHertz: () => run(async () => {
      const heading = () => document.querySelector("h2").textContent
      const [, figure, kilo] = await until(() => heading().match(/at ([\d.]+) (k?)Hz/))
      return figure * (kilo ? 1000 : 1)
    }),

    async record() {
      const { samples, largest, rate } = await run(async () => {
        const { port } = await until(() => window.recorder)
        port.postMessage("record")
        return new Promise((resolve) => { port.onmessage = (message) => resolve(message.data) })
      })
      assert(largest <= 0.5, `a sample of ${largest} passed the ceiling`)
      const spectrum = spectrumOf(samples, rate)
      const peak = samples.reduce((most, sample) => Math.max(most, Math.abs(sample)), 0)
      return { peak, spectrum, level: aWeightedLevel(spectrum) }
    },
  }
}

// A recording of noise this short is out by about 0.1 dB.
async function expectLevel(player, what, expected, margin = 0.5) {
  const recording = await player.record()
  console.log(`${what}: ${recording.level.toFixed(2)} dB`)
  assert(Math.abs(recording.level - expected) <= margin, `${what} should be at ${expected} dB`)
  return recording
}

// With the browser's own dice, each side is within 2 dB of its level, and the whine is where the page
// says. B seems as loud as A, but a first round's whine adds from 0 to 2.5 dB to what a meter reads.
async function checkRandomRound(send, url) {
  const player = await openPlayer(send, url, { settings: { hunt: "whines", range: "high", volume: 0 } })
  await player.press("A: Healthy")
  const healthy = await expectLevel(player, "A, by chance", -36, 2.5)
  await player.press("B: Faulty")
  const faulty = await expectLevel(player, "B, by chance", -36 + 1.25, 2.5 + 1.25)
  for (const { peak } of [healthy, faulty]) assert(0.02 < peak && peak <= 0.5, `a peak of ${peak}`)

  // The whine of a first round stands out by at least 23 dB, and noise alone by about 10 at most.
  await player.press("I can’t hear it")
  const named = await player.revealedHertz()
  assert(prominence(faulty.spectrum, named) > 16, `B has no whine at ${named} Hz`)
  assert(prominence(healthy.spectrum, named) < 16, `A has a whine at ${named} Hz`)

  await player.press("Stop")
  assert.equal((await player.record()).peak, 0)
}

// With loaded dice, each side is at -36 dB, plus the volume, plus just what was rolled for it.
async function checkLoadedRound(send, url, { name, fault, machine, hertz, volume, a, b, excess }) {
  const draws = [...fault, machine, 10 * a + 20, 10 * b + 20]
  const player = await openPlayer(send, url, { settings: { volume }, draws })
  await player.press("A: Healthy")
  await expectLevel(player, `A, for ${name}`, -36 + volume + a)
  await player.press("B: Faulty")
  await expectLevel(player, `B, for ${name}`, -36 + volume + b + excess)

  await player.pressOnScale("End")
  await player.press("Lock in")
  assert.equal(await player.revealedHertz(), hertz, "the dice weren't loaded as this script expects")
  await player.press("C: Your guess")
  await expectLevel(player, `C, for ${name}`, -36 + volume + b)
}

// A fault is its kind, band and offset, and like the machine, each is a position in its list. `excess`
// is what it adds to the A-weighted level, as in scene.tests. C's fault, at 16 kHz, adds under 0.1 dB.
const loadedRounds = [
  { name: "a whine", fault: [1, 3, 9], machine: 1, hertz: 1190, volume: 0, a: 2, b: -2, excess: 2.3 },
  { name: "a peak", fault: [0, 6, 1], machine: 2, hertz: 5990, volume: -11, a: -1.5, b: 1, excess: 0.5 },
]

// Explore has no random amount, so it shows the slider by itself, from its default to both its ends.
async function checkVolume(send, url) {
  const excess = 2.2
  const player = await openPlayer(send, url, {})
  for (const label of ["Explore", "Whine", "A: Healthy"]) await player.press(label)
  await expectLevel(player, "A, at the default volume", -42)
  await player.setVolume(-30)
  await expectLevel(player, "A, turned right down", -66)
  await player.press("B: Faulty")
  await expectLevel(player, "B, turned right down", -66 + excess)
  await player.setVolume(0)
  await expectLevel(player, "B, turned right up", -36 + excess)
}

// Waits until something is true in the page.
async function expectSoon(player, what, condition) {
  const deadline = Date.now() + 20_000
  while (!await player.run(`() => Boolean((${condition})())`)) {
    assert(Date.now() < deadline, what)
    await pause(50)
  }
}

// Each of these runs in the page, and keeps it silent for a while. Those that won't pass by
// themselves set `mend`.
const mishaps = [
  { name: "a call", isMidRound: true, begin: () => recorder.context.suspend() },
  {
    name: "a call that won't give way",
    isMidRound: true,
    begin: async () => {
      const { context } = recorder
      await context.suspend()
      context.resume = () => Promise.reject(new DOMException("interrupted", "InvalidStateError"))
      window.mend = () => delete context.resume
    },
  },
  {
    name: "a slow download of the synthesizer",
    begin: () => {
      const { addModule } = AudioWorklet.prototype
      const mended = new Promise((resolve) => { window.mend = resolve })
      AudioWorklet.prototype.addModule = function (...args) {
        return mended.then(() => addModule.apply(this, args))
      }
    },
  },
  {
    name: "a busy device",
    begin: () => {
      const real = AudioContext
      window.AudioContext = function () { throw new DOMException("busy", "NotSupportedError") }
      window.mend = () => { window.AudioContext = real }
    },
  },
]

// No answer is taken in silence. Once the trouble is over, pressing B is enough to carry on.
async function checkMishap(send, url, { name, isMidRound, begin }) {
  const player = await openPlayer(send, url, {})
  if (isMidRound) {
    await player.press("B: Faulty")
    await player.record()
  }

  await player.run(begin)
  if (await player.run(() => "mend" in window)) {
    await player.press("A: Healthy")
    await player.press("B: Faulty")
  }

  await expectSoon(player, `no answer should be taken during ${name}`, () =>
    document.querySelector("[aria-label='B: Faulty'][aria-pressed=true]")
      && document.querySelector(".actions button").disabled)

  await player.run(() => { window.mend?.() })
  await player.press("B: Faulty")
  await expectSoon(player, `the round should go on after ${name}`, () =>
    window.recorder?.context.state === "running"
      && !document.querySelector(".actions button").disabled && !document.querySelector(".alert"))
  assert((await player.record()).peak > 0.01, `B should be heard after ${name}`)
}

// Runs in the page. `hold` keeps the sound from loading, or pauses it if it has, until `release`.
function prepareToHold() {
  const { addModule } = AudioWorklet.prototype
  let loading
  AudioWorklet.prototype.addModule = async function (...args) {
    await loading
    return addModule.apply(this, args)
  }

  window.hold = async () => {
    const context = window.recorder?.context
    if (!context) return void (loading = new Promise((resolve) => { window.release = resolve }))
    context.resume = () => Promise.reject(new DOMException("interrupted", "InvalidStateError"))
    await context.suspend()
    window.release = () => { delete context.resume; return context.resume() }
  }
}

// The dice for a peak at 1 kHz, which is just what Explore begins with.
const peakAt1k = [0, 3, 6, 0, 20, 20]

async function expectNoAnswerTaken(player) {
  await player.pressOnScale("ArrowRight")
  await player.pressOnScale("Enter")
  assert.deepEqual(await player.run(() => ({
    hint: document.querySelector(".hint")?.textContent,
    disabled: [...document.querySelectorAll(".actions button")].map((button) => button.disabled),
    saved: localStorage.getItem("profile"),
  })), { hint: "Listen to B before you answer.", disabled: [true, true], saved: null })
}

async function expectAnswerTaken(player) {
  await expectSoon(player, "an answer should be taken", () => !document.querySelector(".actions button").disabled)
  await player.press("I can’t hear it")
  await expectSoon(player, "the answer should be saved", () => localStorage.profile)
}

// B is pressed while the sound is loading or paused, and counts only if it's still chosen afterward.
async function checkHeldFault(send, url, { isPaused, goesBackToA }) {
  const player = await openPlayer(send, url, { draws: peakAt1k })
  await player.run(prepareToHold)
  if (isPaused) {
    await player.press("A: Healthy")
    await player.run(async () => { await until(() => window.recorder) })
  }

  await player.run(() => hold())
  await player.press("B: Faulty")
  if (goesBackToA) await player.press("A: Healthy")
  await expectNoAnswerTaken(player)
  await player.run(() => release())
  if (goesBackToA) {
    assert((await player.record()).peak > 0.01, "A should be heard")
    await expectNoAnswerTaken(player)
    await player.press("B: Faulty")
  }

  await expectAnswerTaken(player)
}

// B sounds, but the page is too busy to hear of that before the next press. It counts for its own
// round, and not for a new one.
async function checkBriefFault(send, url, { next, expectation }) {
  const player = await openPlayer(send, url, { draws: peakAt1k })
  await player.press("A: Healthy")
  await player.record()
  await player.run(async (next) => {
    const find = (label) => [...document.querySelectorAll("button")].find((it) => (it.ariaLabel ?? it.textContent) === label)
    const { postMessage } = MessagePort.prototype
    await new Promise((resolve) => {
      MessagePort.prototype.postMessage = function (...args) { postMessage.apply(this, args); resolve() }
      find("B: Faulty").click()
    })
    for (const end = recorder.context.currentTime + 0.1; recorder.context.currentTime < end;);
    find(next).click()
  }, next)
  await pause(500)
  await expectation(player)
}

// Whatever is pressed, and whenever the sound is held up, a round is opened just by its own B being
// chosen while the sound flows. The first hold is on loading, and the rest are pauses.
async function checkDrawnPresses(send, url, seed) {
  const player = await openPlayer(send, url, { draws: peakAt1k })
  await player.run(prepareToHold)
  const state = { side: null, isHeld: false, hasSounded: false, hunt: "Both" }
  const moves = {
    async a() { await player.press("A: Healthy"); state.side = "A" },
    async b() { await player.press("B: Faulty"); state.side = "B" },
    async stop() { if (state.side) await player.press("Stop"); state.side = null },
    async explore() {
      for (const label of ["Explore", "B: Faulty"]) await player.press(label)
      await pause(200)
      await player.press("Train")
      state.side = null
    },
    async deal() {
      await player.press(state.hunt = state.hunt === "Both" ? "Peaks" : "Both")
      Object.assign(state, { side: state.side && "A", hasSounded: false })
    },
    async hold() {
      await player.run(state.isHeld ? async () => { await release(); await until(() => window.recorder) } : () => hold())
      state.isHeld = !state.isHeld
    },
  }

  const draw = (choices) => choices[(seed = seed * 48271 % 2147483647) % choices.length]
  const names = ["hold", "b", ...Array.from({ length: 40 }, () => draw([...Object.keys(moves), "b", "deal", "hold"]))]
  for (const [i, name] of names.entries()) {
    await moves[name]()
    state.hasSounded ||= state.side === "B" && !state.isHeld
    const isWaiting = () => document.querySelector(".hint").textContent === "Listen to B before you answer."
    const story = names.slice(0, i + 1).join(", ")
    if (state.hasSounded) {
      await expectSoon(player, `B has sounded, after ${story}`, `() => !(${isWaiting})()`)
    } else {
      await pause(200)
      assert(await player.run(isWaiting), `B hasn't sounded, after ${story}`)
    }
  }
}

const warning = () => document.querySelector(".alert")?.textContent

async function expectLoadFailure(player) {
  await expectSoon(player, "the page should warn", warning)
  assert.equal(await player.run(warning), "The sound couldn’t be loaded. Check your connection, and press A or B to try again.")
}

// The connection is down at the first press. Once it's back, B plays the round that was dealt.
async function checkFailedDownload(send, url, network) {
  const player = await openPlayer(send, url, { draws: peakAt1k })
  await player.press("Train")
  network.fail = (response) => response.destroy()
  await player.press("B: Faulty")
  await expectLoadFailure(player)
  await expectNoAnswerTaken(player)

  delete network.fail
  await player.press("B: Faulty")
  await expectSoon(player, "the warning should go", `() => !(${warning})()`)
  assert((await player.record()).peak > 0.01, "B should be heard")
  await expectAnswerTaken(player)
  assert.equal(await player.revealedHertz(), 1000)
}

const failures = {
  dropped: (response) => response.destroy(),
  refused: (response) => response.writeHead(503).end(),
  "cut short": (response) => response.writeHead(200, { "content-type": "text/javascript" }).write("//", () => response.destroy()),
  "a login page": (response) => response.writeHead(200, { "content-type": "text/html" }).end("<h1>Log in</h1>"),
}

const retries = [["B: Faulty"], ["A: Healthy"], ["Stop", "B: Faulty"], ["Explore", "A: Healthy"]]

// Runs in the page, and lists the audio contexts that it makes.
function watchContexts() {
  window.contexts = []
  window.AudioContext = class extends AudioContext {
    constructor(options) {
      super(options)
      contexts.push(this)
      const addModule = this.audioWorklet.addModule.bind(this.audioWorklet)
      this.audioWorklet.addModule = (...args) => addModule(...args).finally(() => { this.hasTried = true })
    }
  }
}

// However the download fails, and however often, doing as the page says brings the sound.
async function checkRetries(send, url, network, [name, fail]) {
  const players = await Promise.all(retries.map(() => openPlayer(send, url, {})))
  const inEach = (step) => Promise.all(players.map((player, i) => step(player, retries[i], i)))
  await inEach(async (player) => { await player.press("Train"); await player.run(watchContexts) })
  network.fail = fail
  await inEach(async (player, _, i) => {
    for (let tries = 0; tries <= i; tries++) {
      await player.press("B: Faulty")
      await player.run(async () => { await until(() => contexts.every((it) => it.hasTried)) })
      await pause(100)
      await expectLoadFailure(player)
    }
  })

  delete network.fail
  await inEach(async (player, labels) => {
    for (const label of labels) await player.press(label)
    await expectSoon(player, `${labels} should bring the sound, after ${name}`, `() => !(${warning})()`)
    await player.run(async () => { await until(() => window.recorder?.context.state === "running") })

    // A browser allows a page only a few.
    assert.equal(await player.run(() => contexts.filter((it) => it.state !== "closed").length), 1)
  })
  await inEach((player) => player.press("Stop"))
}

// A page that can't make sound says so, and takes no answers.
async function checkSilence(send, url, breakSound) {
  const run = await open(send, url, breakSound)
  const buttons = await run(async () => {
    const until = async (selector) => {
      while (!document.querySelector(selector)) await new Promise((resolve) => setTimeout(resolve, 20))
      return document.querySelector(selector)
    }
    ;(await until("[aria-label='B: Faulty']")).click()
    await until(".alert.danger")
    return [...document.querySelectorAll(".actions button")].map((button) => button.disabled)
  })
  assert.deepEqual(buttons, [true, true])
  assert.equal(await run(warning), "This browser couldn’t start the sound. The page needs Web Audio, and an https address.")
}

async function check(send, url, network) {
  await Promise.all([
    checkRandomRound(send, url),
    ...loadedRounds.map((round) => checkLoadedRound(send, url, round)),
    checkVolume(send, url),
  ])
  await Promise.all(mishaps.map((mishap) => checkMishap(send, url, mishap)))
  await Promise.all([false, true].flatMap((isPaused) =>
    [true, false].map((goesBackToA) => checkHeldFault(send, url, { isPaused, goesBackToA }))))
  await Promise.all([
    checkBriefFault(send, url, { next: "A: Healthy", expectation: expectAnswerTaken }),
    checkBriefFault(send, url, { next: "Whines", expectation: expectNoAnswerTaken }),
  ])
  await Promise.all([1, 2, 3, 4].map((seed) => checkDrawnPresses(send, url, seed)))
  await checkFailedDownload(send, url, network)
  for (const failure of Object.entries(failures)) await checkRetries(send, url, network, failure)
  await checkSilence(send, url, () => delete window.AudioContext)
  await checkSilence(send, url, () => delete BaseAudioContext.prototype.audioWorklet)
}

await inChromium(check, { "/recorder.js": `(${defineRecorder})()` })
