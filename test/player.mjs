// Opens the built page with a recorder on its output, for the scripts that listen to it.
import assert from "node:assert/strict"
import { aWeightedLevel, spectrumOf } from "./meter.mjs"
import { openPage } from "./page.mjs"

// Runs on the audio thread. It watches every sample for the largest, and when it's asked, waits a
// second for the sound to settle and records the next 2.7. It keeps time by counting samples, so a
// slow machine only makes it slower.
function defineRecorder() {
  registerProcessor("recorder", class extends AudioWorkletProcessor {
    samples = null
    largest = 0

    constructor() {
      super()
      this.port.onmessage = () => { this.samples = [] }
    }

    process([[block = new Float32Array(128)]]) {
      this.largest = Math.max(this.largest, ...block.map(Math.abs))
      if (this.samples?.push(...block) >= sampleRate + 2 ** 17) {
        const samples = this.samples.slice(-(2 ** 17))
        this.port.postMessage({ samples, largest: this.largest, rate: sampleRate })
        this.samples = null
      }
      return true
    }
  })
}

export const scripts = { "/recorder.js": `(${defineRecorder})()` }

// Runs in the page before its own script. The page is handed a mixer in place of the real output, so
// the recorder hears the sum of all that's played, after anything that's been done to it.
function prepare({ settings, draws }) {
  if (settings) localStorage.settings = JSON.stringify(settings)

  const realOutput = Object.getOwnPropertyDescriptor(BaseAudioContext.prototype, "destination").get
  let mixer
  Object.defineProperty(BaseAudioContext.prototype, "destination", {
    get() {
      if (mixer) return mixer
      mixer = new GainNode(this)
      mixer.connect(realOutput.call(this))
      this.audioWorklet.addModule("/recorder.js").then(() => {
        window.recorder = mixer.connect(new AudioWorkletNode(this, "recorder", { numberOfOutputs: 0 }))
      })
      return mixer
    },
  })

  // This loads the first round's dice. The page asks for a batch of words, and takes each draw as
  // the remainder of one, from the last backward. Every die's size divides the padding.
  if (draws) {
    const padding = 5 * 7 * 12 * 41 * 1000
    crypto.getRandomValues = (words) => {
      words.fill(padding).set(draws.map((draw) => padding + draw))
      return words.reverse()
    }
  }
}

// Opens the page, and returns the things that a listener can do with it.
export async function openPlayer(send, url, options) {
  const page = await openPage(send, url, prepare, options), { run } = page
  return {
    ...page,

    pressOnScale: (key) => run((key) => {
      document.querySelector("#scale").dispatchEvent(new KeyboardEvent("keydown", { key, bubbles: true }))
    }, key),

    setVolume: (value) => run((value) => {
      const slider = Object.assign(document.querySelector("[aria-label=Volume]"), { value })
      slider.dispatchEvent(new Event("input", { bubbles: true }))
    }, value),

    revealedHertz: () => run(async () => {
      const [, figure, kilo] = await until("the fault should be revealed", () => textOf("h2").match(/at ([\d.]+) (k?)Hz/))
      return figure * (kilo ? 1000 : 1)
    }),

    async record() {
      const { samples, largest, rate } = await run(async () => {
        const { port } = await until("the sound should load", () => window.recorder)
        port.postMessage("record")
        return new Promise((resolve) => { port.onmessage = (message) => resolve(message.data) })
      })
      assert(largest <= 0.5, `a sample of ${largest} passed the ceiling`)
      const spectrum = spectrumOf(samples, rate)
      const peak = samples.reduce((most, sample) => Math.max(most, Math.abs(sample)), 0)
      return { peak, spectrum, level: aWeightedLevel(spectrum) }
    },
  }
}
