#!/usr/bin/env node
// The page tests can't take the clipboard away. This does, and follows the link that's shown instead.
import assert from "node:assert/strict"
import { after, test } from "node:test"
import { openBrowser } from "./chromium.mjs"

const browser = await openBrowser(process.env.SITE)
after(() => browser.close())

function refuseClipboard() {
  navigator.clipboard.writeText = () => Promise.reject(new Error("Copying isn't allowed."))
  document.execCommand = () => false
}

// Runs in the page.
async function copyAndOpen(typed) {
  async function found(selector) {
    while (!document.querySelector(selector)) await new Promise(done => setTimeout(done, 10))
    return document.querySelector(selector)
  }

  const field = await found(".intro input")
  field.value = typed
  field.dispatchEvent(new InputEvent("input", { bubbles: true }))
  document.querySelector(".report button").click()
  const toast = await found(".toast")
  const isCutOff = [toast, ...toast.querySelectorAll("*")]
    .some(part => part.clientWidth > 1 && part.scrollWidth > part.clientWidth + 1)

  location.hash = toast.textContent.match(/#named\S*cotocoorocotc/)[0]
  await found(".intro button")
  return { isCutOff, heading: document.querySelector("h2").textContent }
}

test("a huge paste is cut to thirty, and its link shows whole and opens", { timeout: 60_000 }, async () => {
  const family = "👩‍👩‍👧"
  const run = await browser.openTab("/#workshop", refuseClipboard)
  assert.deepEqual(await run(copyAndOpen, family.repeat(10_000)), { isCutOff: false, heading: family.repeat(30) })
})

// Runs in the page. Copies a few times, and names each control that a notice then hides any of, at
// the top of the page, its middle or its foot.
async function hiddenAfterCopying(typed) {
  const pause = () => new Promise(done => setTimeout(done, 10))
  while (!document.querySelector(".intro input")) await pause()
  const [field, button] = [".intro input", ".report button"].map(it => document.querySelector(it))
  field.value = typed
  field.dispatchEvent(new InputEvent("input", { bubbles: true }))

  const hidden = new Set(), toasts = () => [...document.querySelectorAll(".toast")]
  for (let copies = 1; copies <= 4; copies++) {
    const earlier = toasts()
    button.click()
    while (toasts().every(toast => earlier.includes(toast))) await pause()
    for (const animation of document.getAnimations()) animation.finish()
    for (const part of [0, 0.5, 1]) {
      scrollTo(0, part * (document.documentElement.scrollHeight - innerHeight))
      const notices = document.querySelector(".toasts").getBoundingClientRect()
      if (notices.top < 0 || notices.height < 50) hidden.add("the notice itself")
      for (const control of [field, button]) {
        const { left, right, top, bottom } = control.getBoundingClientRect()
        const isApart = left >= notices.right || right <= notices.left || top >= notices.bottom || bottom <= notices.top
        if (!isApart) hidden.add(control.localName)
      }
    }
  }

  return [...hidden]
}

function allowClipboard() {
  navigator.clipboard.writeText = () => Promise.resolve()
}

const screens = [
  [320, 480], [320, 568], [390, 800], [568, 320], [667, 375], [832, 600], [833, 400], [990, 700],
  [1280, 800], [1536, 730], [1920, 1080],
]

test("whatever copying says, the Name field and the button stay in sight, on any screen", { timeout: 120_000 }, async () => {
  const faults = []
  for (const clipboard of [allowClipboard, refuseClipboard]) {
    for (const isTouch of [false, true]) {
      for (const [width, height] of screens) {
        const run = await browser.openTab("/#workshop", clipboard)
        await run.send("Emulation.setTouchEmulationEnabled", { enabled: isTouch })
        await run.send("Emulation.setDeviceMetricsOverride", { width, height, deviceScaleFactor: 1, mobile: isTouch })
        const hidden = await run(hiddenAfterCopying, "Лунная соната")
        if (hidden.length > 0) faults.push(`${clipboard.name} at ${width} by ${height}: ${hidden}`)
        await run.send("Page.close")
      }
    }
  }

  assert.deepEqual(faults, [])
})
