#!/usr/bin/env node
// Tries what the simulated browser can't: the largest history in real storage, a clock that jumps, and
// where lines break.
import assert from "node:assert/strict"
import { inChromium } from "./chromium.mjs"
import { openPage } from "./page.mjs"

// Twenty answers that test every kind and band, and figures with all their digits.
function fullSession(number) {
  const began = new Date(Date.UTC(2020, 0, number)).toISOString()
  const figures = Array(7).fill({ settled: 8 * Math.exp(-number / 300) })
  const turns = Array.from({ length: 20 }, (_, i) => ({
    kind: i % 2 ? "peak" : "whine",
    answer: { truth: 12 * (i % 7) - 36, strength: 12, guess: -24 },
    shift: { from: 12, to: 14 },
  }))
  return { id: { number, began }, turns, latest: began, figures: { peaks: figures, whines: figures } }
}

// Runs in the page before its own script.
function prepare(profile) {
  localStorage.profile = JSON.stringify(profile)
  window.savedSessions = () => JSON.parse(localStorage.profile).sessions

  const realNow = Date.now
  window.setClock = (hours) => { Date.now = () => realNow() + hours * 3_600_000 }
}

// Saved data calls the ladders "tracks", and a session's entries "turns".
const tracks = Array(14).fill({})

// Most presses take under 0.1 s. The limit leaves room for a slow, busy machine.
async function pressQuickly(page, labels) {
  for (const label of labels) {
    const took = await page.press(label)
    console.log(`${label}: ${took} ms`)
    assert(took < 3000, `${label} is slow`)
  }
}

async function checkLargestHistory(send, url) {
  const ended = Array.from({ length: 500 }, (_, i) => fullSession(i + 1))
  const page = await openPage(send, url, prepare, { tracks, sessions: { ended } })
  await pressQuickly(page, ["Progress", "4k"])
  assert.equal(await page.run(() => textOf(".improvement strong")), "keener")

  // The chart itself is empty, so the 501st session has no firm figure.
  await pressQuickly(page, ["Train", "B: Faulty", "I can’t hear it", "End session", "All sessions"])
  assert.equal(await page.run(() => textOf(".improvement strong")), "too soon to tell")
  const kept = await page.run(() => savedSessions().ended)
  assert.equal(kept.length, 500)
  assert.deepEqual(kept.slice(0, 499), ended.slice(1))
}

// The device sleeps for two hours, and then its clock is put back by three.
async function checkJumpingClock(send, url) {
  const page = await openPage(send, url, prepare, { tracks })
  const [first, second] = await page.run(async () => {
    for (const label of ["B: Faulty", "I can’t hear it", "Next round"]) await press(label)
    await until("the session should go on", () => textOf(".session-bar p") === "Round 2 of 20")
    setClock(2)
    await until("the session should end", () => textOf(".session-bar p") === "Round 1 of 20")
    setClock(-1)
    for (const label of ["B: Faulty", "I can’t hear it", "End session"]) await press(label)
    return savedSessions().ended
  })
  assert.deepEqual([first.turns.length, second.turns.length], [1, 1])
  assert(second.id.began < first.id.began, "sessions should stay in the order played")
}

// Every ladder is full, and there are 500 sessions, and 18 answers in an open one.
async function checkLargestTakeBack(send, url) {
  const full = tracks.map((_, i) => ({
    strength: 9,
    answers: Array.from({ length: 50 }, (_, n) => ({ truth: 12 * (i % 7) - 36, strength: n % 16, guess: 0 })),
  }))
  const ended = Array.from({ length: 500 }, (_, i) => fullSession(i + 1))
  const current = { ...fullSession(501), latest: new Date().toISOString() }
  current.turns.length = 17
  const page = await openPage(send, url, prepare, { tracks: full, sessions: { ended, open: current } })
  await pressQuickly(page, ["B: Faulty", "I can’t hear it", "Next round"])
  const before = await page.run(() => localStorage.profile)
  await pressQuickly(page, ["B: Faulty", "I can’t hear it"])
  assert(await page.run(() => localStorage.profile) !== before, "the answer should be saved")
  await pressQuickly(page, ["Take back"])
  assert(await page.run(() => localStorage.profile) === before, "the answer should leave no trace")
}

// Take back is pressed before the page has heard that it's too late: because another tab has saved an
// answer, or because the device has slept for two hours.
async function checkLateTakeBack(send, url, cause) {
  const page = await openPage(send, url, prepare, { tracks })
  const [profile, notice] = await page.run(async (cause) => {
    for (const label of ["B: Faulty", "I can’t hear it"]) await press(label)
    const button = await until("Take back should be offered", () => findButton("Take back"))
    if (cause === "sleep") {
      setClock(2)
    } else {
      const newer = JSON.parse(localStorage.profile)
      newer.sessions.open.turns.push(newer.sessions.open.turns[0])
      localStorage.profile = JSON.stringify(newer)
    }

    button.click()
    await until("Take back should go", () => !button.isConnected)
    return [JSON.parse(localStorage.profile), textOf(".take-back")]
  }, cause)
  const { ended, open: current } = profile.sessions
  assert.equal(notice, "")
  assert.equal(profile.tracks.flatMap((it) => it.answers).length, 1)
  assert.equal((cause === "sleep" ? ended[0] : current).turns.length, cause === "sleep" ? 1 : 2)
}

// Runs in the page. Returns each score, band and time that's drawn, and how many lines it takes.
function measurePieces() {
  const pieces = [], texts = document.createTreeWalker(document.querySelector("main"), NodeFilter.SHOW_TEXT)
  while (texts.nextNode()) {
    const node = texts.currentNode
    if (node.parentElement.closest("svg, .sr-only")) continue
    for (const { 0: text, index } of node.data.matchAll(/\d+\sof\s\d+|\d+\sk?Hz|\d+:\d\d\s[AP]M/g)) {
      const range = new Range()
      range.setStart(node, index)
      range.setEnd(node, index + text.length)
      pieces.push({ text, lines: new Set([...range.getClientRects()].map((it) => it.top)).size })
    }
  }
  return pieces
}

async function checkPhone(send, url, width) {
  const ended = Array.from({ length: 500 }, (_, i) => fullSession(i + 1))
  for (const { figures, turns } of ended.slice(-3)) {
    figures.peaks = figures.whines = Array(7).fill({ searching: 12 })
    for (const { answer } of turns.slice(0, 14)) answer.guess = answer.truth
  }

  const page = await openPage(send, url, prepare, { tracks, sessions: { ended } }, width)
  await page.press("Progress")
  for (const band of ["1k", "125"]) {
    await page.press(band)
    const pieces = await page.run(measurePieces)

    // Each of the fifteen rows has a time and a score, and two headers have the band.
    assert.equal(pieces.length, 32)
    assert.deepEqual(pieces.filter((it) => it.lines !== 1), [], `at ${width} px`)
    const scrolled = await page.run(() => [...document.querySelectorAll("html, .band-table")]
      .filter((it) => it.scrollWidth > it.clientWidth).length)
    assert.equal(scrolled, 0, `Progress scrolls sideways at ${width} px`)
  }
}

await inChromium(async (send, url) => {
  await checkLargestHistory(send, url)
  await checkJumpingClock(send, url)
  await checkLargestTakeBack(send, url)
  for (const cause of ["sleep", "another tab"]) await checkLateTakeBack(send, url, cause)
  for (const width of [340, 360, 390]) await checkPhone(send, url, width)
})
