#!/usr/bin/env node
// The page tests see which notes, holes and combs are marked as wrong. This sees that the style
// sheets then draw them in red.
import assert from "node:assert/strict"
import { after, test } from "node:test"
import { openBrowser } from "./chromium.mjs"
import { installRecorder } from "./recorder.mjs"

const browser = await openBrowser(process.env.SITE)
after(() => browser.close())

// Runs in the page. Whether an element, or a part of it, is filled or ringed with a strong red.
function isRed(selector) {
  for (const animation of document.getAnimations()) animation.cancel()
  const element = document.querySelector(selector)
  const styles = [element, ...element.querySelectorAll("*")]
    .flatMap(part => [null, "::before", "::after"].map(pseudo => getComputedStyle(part, pseudo)))
    .filter(style => style.content != "none")
  const paint = styles.map(style => `${style.backgroundColor} ${style.boxShadow}`).join(" ")
  return [...paint.matchAll(/rgb\((\d+), (\d+), (\d+)\)/g)]
    .some(([, red, green, blue]) => red > 200 && green < 120 && blue < 120)
}

test("a wrong note is red, with its hole and its comb, and the right ones aren't", async () => {
  const run = await browser.openTab("/#echo", installRecorder)
  const [wrongHole, rightHole] = ['[aria-label="G5 at step 1"]', '[aria-label="C5 at step 5"]']
  for (const target of ["#peg-3", wrongHole, rightHole]) {
    await run(selector => recorder.click(selector), target)
  }

  for (const selector of ['[aria-label^="Wrong: G5 on beat 3"]', wrongHole, "#peg-3"]) {
    assert.equal(await run(isRed, selector), true, `${selector} isn't red`)
  }

  for (const selector of ['[aria-label^="Played: G5 on beat 1"]', rightHole, "#peg-1"]) {
    assert.equal(await run(isRed, selector), false, `${selector} is red`)
  }
})
