#!/usr/bin/env node
// A high-contrast theme replaces the page's colors after the style sheets have had their say, so
// these tests look at the pixels.
import assert from "node:assert/strict"
import { test } from "node:test"
import { open } from "./driver.mjs"
import { background, contrast, isRed, photograph } from "./pictures.mjs"

const contrastThemes = ["dark", "light"]

function openInTheme(address, theme, saved = {}) {
  const media = { "prefers-reduced-motion": "reduce" }
  if (contrastThemes.includes(theme)) Object.assign(media, { "forced-colors": "active", "prefers-color-scheme": theme })

  // Each click is painted, as a player's would be, since Chromium may keep colors from the last frame.
  return open(address, { saved, media, screen: { width: 1280, height: 800 }, paintsClicks: true })
}

const share = (items, isCounted) => items.filter(isCounted).length / items.length

// Whether a sign is a red shape, a disc or a ring. The inner circle misses a note's letter.
async function shapeOf(tab, box) {
  const picture = await photograph(tab, box, box.width)
  const paper = background(picture), standsOut = color => contrast(color, paper) >= 3
  const circle = radius => Array.from({ length: 24 }, (_, at) => picture.at(
    box.x + box.width / 2 + radius * Math.cos(at * Math.PI / 12),
    box.y + box.height / 2 + radius * Math.sin(at * Math.PI / 12),
  ))

  const [inside, edge] = [circle(0.32 * box.width), circle(box.width / 2 + 0.75)]
  if (share(inside, isRed) > 0.8) return "wrong"
  if (share(inside, standsOut) > 0.8) return "played"
  return share(edge, standsOut) > 0.6 ? "wanted" : "bare"
}

// The duet's notes by how they look, as in { wrong: "A5 4, A5 8" }.
async function notesByLook(tab) {
  const notes = new Map()
  for (const box of await tab.boxes(".note")) notes.set(box.name.replace(/.*: (..) on beat (\d+).*/, "$1 $2"), box)

  const looks = {}
  for (const name of [...notes.keys()].sort()) {
    const look = await shapeOf(tab, notes.get(name))
    looks[look] = looks[look] ? `${looks[look]}, ${name}` : name
  }

  return looks
}

// The names of the matches that have a patch of red.
async function red(tab, selector) {
  const names = []
  for (const box of await tab.boxes(selector)) {
    const { colors } = await photograph(tab, box)
    if (colors.filter(isRed).length > 200) names.push(box.name.split(":")[0])
  }

  return names
}

// How much of a rectangle differs from its background by a ratio.
async function inkIn(tab, box, ratio, margin = 0) {
  const picture = await photograph(tab, box, margin), paper = background(picture)
  return share(picture.colors, color => contrast(color, paper) >= ratio)
}

for (const theme of contrastThemes) {
  test(`in a ${theme} theme, wrong notes light up with their hole and combs`, async () => {
    const tab = await openInTheme("/#brother-john", theme)
    await tab.punch("C5 1", "D5 2", "E5 3", "A5 4")
    assert.deepEqual(await notesByLook(tab), {
      wrong: "A5 4, A5 8",
      played: "C5 1, C5 5, D5 2, D5 6, E5 3, E5 7",
      wanted: "C5 4, C5 8, E5 5, E5 9, F5 10, F5 6, G5 11, G5 7",
    })

    for (const sign of await tab.boxes(".legend i")) assert.equal(await shapeOf(tab, sign), sign.name)
    assert.deepEqual(await red(tab, ".peg"), ["Peg 1", "Peg 5"])
    assert.deepEqual(await red(tab, ".spot[aria-pressed=true]"), ["A5 at step 4"])
    for (const hole of await tab.boxes(".spot[aria-pressed=true]:not(.wrong)")) {
      const picture = await photograph(tab, hole)
      const middle = picture.at(hole.x + hole.width / 2 + 3, hole.y + hole.height / 2 + 3)
      assert.ok(contrast(middle, background(picture)) >= 3, `${hole.name} doesn't stand out`)
    }

    await tab.punch("A5 4")
    assert.deepEqual(await red(tab, ".note, .peg, .spot[aria-pressed=true], #spot-3-A5"), [])
  })

  test(`in a ${theme} theme, the duet's lines and the words on a picked part can be seen`, async () => {
    const tab = await openInTheme("/#apprentice-01", theme)
    await tab.punch("G4 1", "G4 5", "A4 3", "A4 7", "B5 8")
    await tab.click("#peg-1", "#peg-2", "#tray-twist", "#peg-3", "#tray-comb", "#peg-4", "#tray-twist")
    for (const words of await tab.boxes("#tray-twist[aria-pressed=true] :is(b, small)")) {
      assert.ok(await inkIn(tab, words, 4.5) > 0.05, "the half twist's words can't be read")
    }

    // A line's middle is clear of the notes at its ends.
    for (const { x, y, width, height } of await tab.boxes(".roll :is(.thread, .rule:not(.faint))")) {
      const middle = { x: x + width * 0.5, y: y + height * 0.5, width: 0, height: 0 }
      assert.ok(await inkIn(tab, middle, 3, 5) > 0.03, `a line at ${middle.x}, ${middle.y} can't be seen`)
    }

    assert.equal((await notesByLook(tab)).wrong, "B5 8, B5 9, F4 11")
    assert.deepEqual(await red(tab, ".peg"), ["Peg 1", "Peg 2", "Peg 4"])
  })
}

// Runs in the page. Lists one of each kind of thing that the top row and the case show, and of each
// mark that one of them has. `signs[n].toggle()` then takes that away, or puts it back.
function listSigns() {
  const marks = ["aria-pressed", "aria-current", "data-award"], signs = new Map()
  for (const it of document.querySelectorAll("nav .entry, .case *")) {
    const held = marks.filter(mark => it.hasAttribute(mark))
    const states = held.map(mark => `[${mark}=${it.getAttribute(mark)}]`).join("")
    const kind = `${it.parentElement.classList} > ${[it.localName, ...it.classList].join(".")}${states}`
    const add = (name, toggle) => signs.set(name, { name, toggle, ...it.getBoundingClientRect().toJSON() })
    if (it.childElementCount == 0) add(kind, () => { it.style.opacity = it.style.opacity ? "" : "0" })
    for (const mark of ["wrong", "lit", "ringing"].filter(name => it.classList.contains(name))) {
      add(`${mark} on ${kind}`, () => it.classList.toggle(mark))
    }

    for (const mark of held) {
      const value = it.getAttribute(mark)
      add(`${mark} on ${kind}`, () => (it.hasAttribute(mark) ? it.removeAttribute(mark) : it.setAttribute(mark, value)))
    }
  }

  window.signs = [...signs.values()]
  return window.signs
}

// The signs that can be plainly seen, in a game with every part, a wrong note that's being traced,
// a beat that's sounding, and both awards.
async function plainSigns(theme) {
  const tab = await openInTheme("/#master-01", theme, {
    drafts: { "master-01": "0e1b2j4g-cctc_rc______" },
    fewest_holes: { echo: 7, twinkle: 8 },
  })

  await tab.click("#tray-reversal")
  for (const key of "bbt") await tab.press(key)

  const plain = []
  for (const [at, sign] of (await tab.run(listSigns)).entries()) {
    const middle = part(sign, 48), toggle = () => tab.run(number => { signs[number].toggle() }, at)
    const shown = await photograph(tab, middle, 8)
    await toggle()
    const hidden = await photograph(tab, middle, 8)
    await toggle()
    if (shown.colors.filter((color, place) => differ(color, hidden.colors[place])).length >= 40) plain.push(sign.name)
  }

  return plain
}

// The middle of a rectangle, no wider than this.
function part({ x, y, width, height }, most) {
  return { x: x + Math.max(width - most, 0) / 2, y, width: Math.min(width, most), height }
}

const differ = (first, second) => contrast(first, second) >= 3 || (isRed(first) != isRed(second))

test("whatever is plain in the ordinary colors is plain in a high-contrast theme", async () => {
  const [ordinary, ...others] = await Promise.all(["ordinary", ...contrastThemes].map(plainSigns))
  for (const thing of ["note", "spot", "peg"]) {
    for (const mark of ["wrong", "lit", "ringing"]) {
      assert.ok(ordinary.some(name => name.startsWith(mark) && name.includes(`.${thing}.`)), `no ${thing} is ${mark}`)
    }
  }

  const lost = others.flatMap((plain, at) =>
    ordinary.filter(name => !plain.includes(name)).map(name => `${contrastThemes[at]}: ${name}`))
  assert.deepEqual(lost, [])
})
