// Opens the built page, with the ways of waiting and pressing that every script uses.
import { openTab } from "./chromium.mjs"

// Runs in the page before its own script, so any function that's run there can use these.
function defineHelpers() {
  window.pause = (ms) => new Promise((resolve) => setTimeout(resolve, ms))

  // Waits for `find` to return something, and returns that. After 20 seconds, it fails with `what`.
  // It doesn't go by Date, since a script may make that jump.
  window.until = async (what, find) => {
    const deadline = performance.now() + 20_000
    while (!find()) {
      if (performance.now() > deadline) throw new Error(what)
      await pause(20)
    }
    return find()
  }

  window.findButton = (label) => [...document.querySelectorAll("button:enabled")]
    .find((it) => (it.ariaLabel ?? it.textContent) === label)

  // Waits for the button, presses it, and returns how many milliseconds the page took over that.
  window.press = async (label) => {
    const button = await until(`"${label}" should be offered`, () => findButton(label))
    const start = performance.now()
    button.click()
    await pause(0)
    document.body.getBoundingClientRect()
    return Math.round(performance.now() - start)
  }

  window.textOf = (selector) => document.querySelector(selector)?.textContent
}

// `prepare(options)` runs in the page before its own script.
export async function openPage(send, url, prepare, options, width) {
  const run = await openTab(send, url, [[defineHelpers], [prepare, options]], width)
  return {
    run,
    press: (label) => run((label) => press(label), label),
    until: (what, condition) => run(async (...args) => { await until(...args) }, what, condition),
  }
}
