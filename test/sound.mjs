#!/usr/bin/env node
// Listens to the built page. The page tests hear which notes are sent to the speaker, and these
// measure the sound that comes out of it.
import assert from "node:assert/strict"
import { test } from "node:test"
import { setTimeout as sleep } from "node:timers/promises"
import { open } from "./driver.mjs"
import { installRecorder } from "./recorder.mjs"

// Concert pitch, in hertz.
const scale = {
  F4: 349.23, G4: 392, A4: 440, B4: 493.88, C5: 523.25, D5: 587.33,
  E5: 659.26, F5: 698.46, G5: 783.99, A5: 880, B5: 987.77,
}

// A note's level is about 0.12, its octave's is 0.012, and a buzz's is 0.008.
const audible = 0.05, silent = 0.001

// A note has died away after this many seconds.
const gap = 3

async function openAndRecord(address) {
  const tab = await open(address, { prepare: installRecorder })
  const { run } = tab
  const levels = (time, frequencies) => run((...all) => recorder.levels(...all), time, frequencies)

  return {
    ...tab,
    levels,
    setTime: time => run(now => { recorder.time = now }, time),
    peak: (from, to) => run((...times) => recorder.peak(...times), from, to),
    crankOneBeat: () => tab.press("b"),

    // The notes that are heard at a time, from low to high, as in "A4 G5".
    async notesAt(time) {
      assert.deepEqual(await run(() => recorder.errors), [])
      const heard = await levels(time, Object.values(scale))
      return Object.keys(scale).filter((_, at) => Math.max(...heard[at]) > audible).join(" ")
    },
  }
}

// Cranks by hand, with a gap before each beat, and returns the time of each.
async function crank(tab, beats, seconds = gap) {
  const times = Array.from({ length: beats }, (_, beat) => gap + beat * seconds)
  for (const time of times) {
    await tab.setTime(time)
    await tab.crankOneBeat()
  }

  return times
}

test("each line sounds its own note, in tune, and then dies away", async () => {
  const tab = await openAndRecord("/#workshop")
  await tab.click('[aria-label="Start over"]')
  const notes = Object.entries(scale).map(([name, hertz], at) => [name, hertz, gap * (at + 1)])
  for (const [name, , time] of notes) {
    await tab.setTime(time)
    await tab.punch(`${name} 1`)
  }

  for (const [name, hertz, time] of notes) {
    assert.equal(await tab.notesAt(time), name)
    assert.ok(await tab.peak(time - 0.5, time) < silent, `there's a sound before ${name}`)

    // It's stronger at its own pitch than a tenth of a semitone to either side.
    const near = [-0.1, 0, 0.1].map(semitones => hertz * 2 ** (semitones / 12))
    const [flat, exact, sharp] = (await tab.levels(time, near)).map(([left]) => left)
    assert.ok(exact > flat && exact > sharp, `${name} is out of tune`)
  }
})

test("a box that passes sounds the duet beat by beat, a comb on each side", async () => {
  const tab = await openAndRecord("/#still-water")
  await tab.punch("A4 1", "F4 2", "A4 3", "C5 4", "B4 5", "D5 6", "E5 7")
  await tab.click("#peg-5")
  await tab.click("#peg-3")
  const times = await crank(tab, 14)
  assert.match(await tab.text(".report p"), /box passes/)

  assert.deepEqual(
    await Promise.all(times.map(time => tab.notesAt(time))),
    ["A4", "F4", "A4", "C5", "B4 G5", "D5 B5", "E5 G5", "E5", "F5", "D5", "C5", "", "", ""],
  )

  const [first, second] = await tab.levels(times[4], [scale.B4, scale.G5])
  assert.ok(first[0] > first[1] && second[1] > second[0], "the combs aren't on their own sides")
})

test("a wrong note keeps its pitch and has a buzz, which a right one hasn't", async () => {
  const tab = await openAndRecord("/#echo")
  await tab.punch("G5 1")
  await tab.punch("B4 2")
  const [right, wrong] = await crank(tab, 2)
  assert.deepEqual([await tab.notesAt(right), await tab.notesAt(wrong)], ["G5", "B4"])

  const buzz = async (time, name) => Math.max(...(await tab.levels(time, [scale[name] * 0.26]))[0])
  assert.ok(await buzz(right, "G5") < silent, "the right note buzzes")
  assert.ok(await buzz(wrong, "B4") > 3 * silent, "the wrong note doesn't buzz")
})

// Twelve holes at four combs are the most that any box can play.
for (const [names, steps] of [["C5 E5 G5", 4], ["F4 A4 C5 E5 G5 B5", 2]]) {
  test(`a thick chord of ${names} doesn't clip, at the motor's speed or all at once`, async () => {
    for (const seconds of [0.34, 0]) {
      const tab = await openAndRecord("/#workshop")
      await tab.click('[aria-label="Start over"]')
      for (const name of names.split(" ")) {
        for (let step = 1; step <= steps; step++) await tab.punch(`${name} ${step}`)
      }

      for (const peg of [1, 2, 3, 4]) await tab.click(`#peg-${peg}`)
      await crank(tab, 7, seconds)
      const peak = await tab.peak(gap, 3 * gap)
      assert.ok(0.3 < peak && peak < 1, `it peaks at ${peak}`)
    }
  })
}

test("notes don't pile up while the sound is suspended, and it comes back afterward", async () => {
  const tab = await openAndRecord("/#echo")
  assert.equal(await tab.run(() => recorder.contexts.length), 0)
  await tab.punch("F4 1")

  await tab.setTime(gap)
  await tab.run(() => { Object.assign(recorder, { isSuspended: true, canResume: false }) })
  for (const name of ["G4", "A4", "B4", "C5"]) await tab.punch(`${name} 1`)

  await sleep(1000)
  await tab.run(() => { recorder.canResume = true })
  await tab.setTime(2 * gap)
  await tab.punch("D5 1")
  await tab.setTime(3 * gap)
  await tab.punch("E5 1")

  assert.equal(await tab.notesAt(gap), "")
  assert.equal(await tab.notesAt(2 * gap), "D5")
  assert.equal(await tab.notesAt(3 * gap), "E5")
  assert.equal(await tab.run(() => recorder.contexts.length), 1)
})

// A browser allows no sound during a finger's first drag, and its clock stands still meanwhile.
test("notes that were cranked before sound was allowed don't come with the next one", async () => {
  const tab = await openAndRecord("/#workshop")
  await tab.run(() => { recorder.canResume = false })
  await tab.setTime(gap)
  for (let beat = 0; beat < 8; beat++) await tab.crankOneBeat()

  await sleep(1000)
  await tab.run(() => { recorder.canResume = true })
  await tab.punch("G5 1")
  assert.equal(await tab.notesAt(gap), "G5")
})

for (const chord of ["A4", "A4 C5", "A4 C5 E5", "F4 A4 C5 E5"]) {
  for (const isLate of [false, true]) {
    const fate = isLate ? "dropped if the sound wakes late" : "whole if the sound wakes at once"
    test(`${chord} is ${fate}`, async () => {
      const tab = await openAndRecord("/#echo")
      for (const name of chord.split(" ")) await tab.punch(`${name} 1`)

      await tab.setTime(gap)
      const asleep = { isSuspended: true, canResume: !isLate }
      await tab.run(state => { Object.assign(recorder, state) }, asleep)
      await tab.crankOneBeat()
      if (isLate) await sleep(1000)
      await tab.run(() => { recorder.canResume = true })
      await tab.punch("B5 8")
      assert.equal(await tab.notesAt(gap), isLate ? "B5" : `${chord} B5`)
    })
  }
}
