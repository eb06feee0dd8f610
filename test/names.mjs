#!/usr/bin/env node
// The page tests can't take the clipboard away. This does, and follows the link that's shown instead.
import assert from "node:assert/strict"
import { after, test } from "node:test"
import { openBrowser } from "./chromium.mjs"

const browser = await openBrowser(process.env.SITE)
after(() => browser.close())

function refuseClipboard() {
  navigator.clipboard.writeText = () => Promise.reject(new Error("Copying isn't allowed."))
  document.execCommand = () => false
}

// Runs in the page.
async function copyAndOpen(typed) {
  async function found(selector) {
    while (!document.querySelector(selector)) await new Promise(done => setTimeout(done, 10))
    return document.querySelector(selector)
  }

  const field = await found(".intro input")
  field.value = typed
  field.dispatchEvent(new InputEvent("input", { bubbles: true }))
  document.querySelector(".report button").click()
  const toast = await found(".toast")
  const isCutOff = [toast, ...toast.querySelectorAll("*")]
    .some(part => part.clientWidth > 1 && part.scrollWidth > part.clientWidth + 1)

  location.hash = toast.textContent.match(/#named\S*cotocoorocotc/)[0]
  await found(".intro button")
  return { isCutOff, heading: document.querySelector("h2").textContent }
}

test("a huge paste is cut to thirty, and its link shows whole and opens", { timeout: 60_000 }, async () => {
  const family = "👩‍👩‍👧"
  const run = await browser.openTab("/#workshop", refuseClipboard)
  assert.deepEqual(await run(copyAndOpen, family.repeat(10_000)), { isCutOff: false, heading: family.repeat(30) })
})
