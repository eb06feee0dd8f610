#!/usr/bin/env node
// The notices that "Copy as a puzzle" gives: where they lie on each screen, and that the link which
// one shows can be followed. This is a script because the page tests can't take the clipboard away.
import assert from "node:assert/strict"
import { test } from "node:test"
import { open } from "./driver.mjs"

const nameField = ".intro input", copyButton = ".report button"

function allowClipboard() {
  navigator.clipboard.writeText = () => Promise.resolve()
}

function refuseClipboard() {
  navigator.clipboard.writeText = () => Promise.reject(new Error("Copying isn't allowed."))
  document.execCommand = () => false
}

// Runs in the page.
async function followShownLink() {
  const toast = await driver.find(".toast")
  const isCutOff = [toast, ...toast.querySelectorAll("*")]
    .some(part => part.clientWidth > 1 && part.scrollWidth > part.clientWidth + 1)

  location.hash = toast.textContent.match(/#named\S*cotocoorocotc/)[0]
  await driver.find(".intro button")
  return { isCutOff, heading: document.querySelector("h2").textContent }
}

test("a huge paste is cut to thirty, and its link shows whole and opens", { timeout: 60_000 }, async () => {
  const family = "👩‍👩‍👧"
  const tab = await open("/#workshop", { prepare: refuseClipboard })
  await tab.type(nameField, family.repeat(10_000))
  await tab.click(copyButton)
  assert.deepEqual(await tab.run(followShownLink), { isCutOff: false, heading: family.repeat(30) })
})

// Runs in the page. Copies a few times, and names each control that a notice then hides any of, at
// the top of the page, its middle or its foot.
async function hiddenAfterCopying(...selectors) {
  const [field, button] = await Promise.all(selectors.map(driver.find))
  const hidden = new Set(), toasts = () => [...document.querySelectorAll(".toast")]
  for (let copies = 1; copies <= 4; copies++) {
    const earlier = toasts()
    button.click()
    await driver.until(() => toasts().some(toast => !earlier.includes(toast)), "Copying gave no notice.")
    for (const animation of document.getAnimations()) animation.finish()
    for (const part of [0, 0.5, 1]) {
      scrollTo(0, part * (document.documentElement.scrollHeight - innerHeight))
      const notices = document.querySelector(".toasts").getBoundingClientRect()
      if (notices.top < 0 || notices.height < 50) hidden.add("the notice itself")
      for (const control of [field, button]) {
        const { left, right, top, bottom } = control.getBoundingClientRect()
        const isApart = left >= notices.right || right <= notices.left || top >= notices.bottom || bottom <= notices.top
        if (!isApart) hidden.add(control.localName)
      }
    }
  }

  return [...hidden]
}

const screens = [
  [320, 480], [320, 568], [390, 800], [568, 320], [667, 375], [832, 600], [833, 400], [990, 700],
  [1280, 800], [1536, 730], [1920, 1080],
]

test("whatever copying says, the Name field and the button stay in sight, on any screen", { timeout: 120_000 }, async () => {
  const faults = []
  for (const clipboard of [allowClipboard, refuseClipboard]) {
    for (const isTouch of [false, true]) {
      for (const [width, height] of screens) {
        const tab = await open("/#workshop", { prepare: clipboard, screen: { width, height, isTouch } })
        await tab.type(nameField, "Лунная соната")
        const hidden = await tab.run(hiddenAfterCopying, nameField, copyButton)
        if (hidden.length > 0) faults.push(`${clipboard.name} at ${width} by ${height}: ${hidden}`)
        await tab.close()
      }
    }
  }

  assert.deepEqual(faults, [])
})
