#!/usr/bin/env node
// The page tests see which notes, holes and combs are marked as wrong. This sees that the style
// sheets then draw them in red.
import assert from "node:assert/strict"
import { test } from "node:test"
import { open, spot } from "./driver.mjs"
import { isRed } from "./pictures.mjs"

// Runs in the page. The colors that an element, or a part of it, is filled or ringed with.
function colorsOf(selector) {
  for (const animation of document.getAnimations()) animation.cancel()
  const element = document.querySelector(selector)
  const styles = [element, ...element.querySelectorAll("*")]
    .flatMap(part => [null, "::before", "::after"].map(pseudo => getComputedStyle(part, pseudo)))
    .filter(style => style.content != "none")
  const paint = styles.map(style => `${style.backgroundColor} ${style.boxShadow}`).join(" ")
  return [...paint.matchAll(/rgb\((\d+), (\d+), (\d+)\)/g)].map(match => match.slice(1).map(Number))
}

test("a wrong note is red, with its hole and its comb, and the right ones aren't", async () => {
  const tab = await open("/#echo")
  const [wrongHole, rightHole] = [spot("G5 1"), spot("C5 5")]
  await tab.click("#peg-3", wrongHole, rightHole)

  const hasRed = async selector => (await tab.run(colorsOf, selector)).some(isRed)
  for (const selector of ['[aria-label^="Wrong: G5 on beat 3"]', wrongHole, "#peg-3"]) {
    assert.equal(await hasRed(selector), true, `${selector} isn't red`)
  }

  for (const selector of ['[aria-label^="Played: G5 on beat 1"]', rightHole, "#peg-1"]) {
    assert.equal(await hasRed(selector), false, `${selector} is red`)
  }
})
