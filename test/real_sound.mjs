#!/usr/bin/env node
// Plays the built page in Chromium, and measures what reaches the browser's output. The page tests
// use a fake speaker, so this checks the audio thread, and the wires that lead to it.
import assert from "node:assert/strict"
import { inChromium } from "./chromium.mjs"
import { prominence } from "./meter.mjs"
import { openPlayer, scripts } from "./player.mjs"

// A recording of noise this short is out by about 0.1 dB.
async function expectLevel(player, what, expected, margin = 0.5) {
  const recording = await player.record()
  console.log(`${what}: ${recording.level.toFixed(2)} dB`)
  assert(Math.abs(recording.level - expected) <= margin, `${what} should be at ${expected} dB`)
  return recording
}

// With the browser's own dice, each side is within 2 dB of its level, and the whine is where the page
// says. B seems as loud as A, but a first round's whine adds from 0 to 2.5 dB to what a meter reads.
async function checkRandomRound(send, url) {
  const player = await openPlayer(send, url, { settings: { hunt: "whines", range: "high", volume: 0 } })
  await player.press("A: Healthy")
  const healthy = await expectLevel(player, "A, by chance", -36, 2.5)
  await player.press("B: Faulty")
  const faulty = await expectLevel(player, "B, by chance", -36 + 1.25, 2.5 + 1.25)
  for (const { peak } of [healthy, faulty]) assert(0.02 < peak && peak <= 0.5, `a peak of ${peak}`)

  // The whine of a first round stands out by at least 23 dB, and noise alone by about 10 at most.
  await player.press("I can’t hear it")
  const named = await player.revealedHertz()
  assert(prominence(faulty.spectrum, named) > 16, `B has no whine at ${named} Hz`)
  assert(prominence(healthy.spectrum, named) < 16, `A has a whine at ${named} Hz`)

  await player.press("Stop")
  assert.equal((await player.record()).peak, 0)
}

// With loaded dice, each side is at -36 dB, plus the volume, plus just what was rolled for it.
async function checkLoadedRound(send, url, { name, fault, machine, hertz, volume, a, b, excess }) {
  const draws = [...fault, machine, 10 * a + 20, 10 * b + 20]
  const player = await openPlayer(send, url, { settings: { volume }, draws })
  await player.press("A: Healthy")
  await expectLevel(player, `A, for ${name}`, -36 + volume + a)
  await player.press("B: Faulty")
  await expectLevel(player, `B, for ${name}`, -36 + volume + b + excess)

  await player.pressOnScale("End")
  await player.press("Lock in")
  assert.equal(await player.revealedHertz(), hertz, "the dice weren't loaded as this script expects")
  await player.press("C: Your guess")
  await expectLevel(player, `C, for ${name}`, -36 + volume + b)
}

// A fault is its kind, band and offset, and like the machine, each is a position in its list. `excess`
// is what it adds to the A-weighted level, as in scene.tests. C's fault, at 16 kHz, adds under 0.1 dB.
const loadedRounds = [
  { name: "a whine", fault: [1, 3, 9], machine: 1, hertz: 1190, volume: 0, a: 2, b: -2, excess: 2.3 },
  { name: "a peak", fault: [0, 6, 1], machine: 2, hertz: 5990, volume: -11, a: -1.5, b: 1, excess: 0.5 },
]

// Explore has no random amount, so it shows the slider by itself, from its default to both its ends.
async function checkVolume(send, url) {
  const excess = 2.2
  const player = await openPlayer(send, url, {})
  for (const label of ["Explore", "Whine", "A: Healthy"]) await player.press(label)
  await expectLevel(player, "A, at the default volume", -42)
  await player.setVolume(-30)
  await expectLevel(player, "A, turned right down", -66)
  await player.press("B: Faulty")
  await expectLevel(player, "B, turned right down", -66 + excess)
  await player.setVolume(0)
  await expectLevel(player, "B, turned right up", -36 + excess)
}

async function check(send, url) {
  await Promise.all([
    checkRandomRound(send, url),
    ...loadedRounds.map((round) => checkLoadedRound(send, url, round)),
    checkVolume(send, url),
  ])
}

await inChromium(check, scripts)
