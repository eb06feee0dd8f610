// How every script opens the built page and plays it. Importing this starts Chromium, which stops
// when the script's tests are over.
import { after } from "node:test"
import { openBrowser } from "./chromium.mjs"

const browser = await openBrowser(process.env.SITE)
after(() => browser.close())

// Runs in the page, and gives it `driver`, which a script's own functions may use there too.
function installDriver() {
  const pause = () => new Promise(done => setTimeout(done))

  // Waits until `look` returns something, and returns that.
  async function until(look, complaint) {
    const deadline = performance.now() + 60_000
    for (;;) {
      const found = look()
      if (found) return found
      if (performance.now() > deadline) throw new Error(complaint)
      await pause()
    }
  }

  const find = selector => until(() => document.querySelector(selector), `Nothing matches ${selector}.`)

  // Each step gives the page a turn to answer it.
  const step = act => async (selector, value) => {
    act(await find(selector), value)
    await pause()
  }

  window.driver = {
    until,
    find,
    click: step(element => element.click()),
    press: step((element, key) => element.dispatchEvent(new KeyboardEvent("keydown", { key, bubbles: true }))),
    type: step((field, text) => {
      field.value = text
      field.dispatchEvent(new InputEvent("input", { bubbles: true }))
    }),
    paint: () => new Promise(done => requestAnimationFrame(() => requestAnimationFrame(done))),
  }
}

// The selector of a place on the strip, which is written like "G5 3".
export const spot = place => `[aria-label="${place.replace(" ", " at step ")}"]`

// Opens an address in a fresh browser. Each option may be left out.
//   prepare       a function to run in the page, before its own script
//   saved         what the page finds in its storage
//   screen        { width, height, isTouch }
//   media         media features, as in { "forced-colors": "active" }
//   paintsClicks  whether each click waits until it has been painted
export async function open(address, { prepare, saved, screen, media, paintsClicks } = {}) {
  const setup = [`(${installDriver})()`]
  if (prepare) setup.push(`(${prepare})()`)
  if (saved) setup.push(`localStorage.setItem("music-box", ${JSON.stringify(JSON.stringify(saved))})`)
  const { run, send } = await browser.openTab(address, setup.join(";"))

  if (media) {
    const features = Object.entries(media).map(([name, value]) => ({ name, value }))
    await send("Emulation.setEmulatedMedia", { features })
  }

  if (screen) {
    const { width, height, isTouch = false } = screen
    await send("Emulation.setTouchEmulationEnabled", { enabled: isTouch })
    await send("Emulation.setDeviceMetricsOverride", { width, height, deviceScaleFactor: 1, mobile: isTouch })
  }

  async function click(...selectors) {
    for (const selector of selectors) {
      await run(target => driver.click(target), selector)
      if (paintsClicks) await run(() => driver.paint())
    }
  }

  return {
    run,
    send,
    click,
    punch: (...places) => click(...places.map(spot)),
    press: key => run(pressed => driver.press(".spot", pressed), key),
    type: (selector, text) => run((...both) => driver.type(...both), selector, text),
    text: selector => run(async target => (await driver.find(target)).textContent, selector),
    close: () => send("Page.close"),

    // The name and the rectangle of each match.
    boxes: selector => run(target => [...document.querySelectorAll(target)].map(it => ({
      name: it.ariaLabel ?? it.parentElement.textContent,
      ...it.getBoundingClientRect().toJSON(),
    })), selector),
  }
}
