#!/usr/bin/env node
// Chooses each ring on the built page, and measures what it sends to the speakers.
import assert from "node:assert/strict"
import { setTimeout as sleep } from "node:timers/promises"
import { until } from "./support/chromium.mjs"
import { assertSameSound, heardUntilSilence, withEar } from "./support/ear.mjs"
import { press } from "./support/input.mjs"
import { isSilent, lengthsListed, recorderSays, reload, ringIs } from "./support/page.mjs"
import { assertFileHas, getReady, play, saved } from "./support/takes.mjs"

// The mean level over the quarter of a second that begins at this time, in decibels.
function levelAt(heard, seconds) {
  const samples = heard.subarray(96_000 * seconds, 96_000 * (seconds + 0.25))
  return 10 * Math.log10(samples.reduce((power, sample) => power + sample ** 2, 0) / samples.length)
}

async function goRoundInSilence(page) {
  for (const title of ["Long", "Short", "Normal"]) {
    await press(page, "l")
    await until(page, ringIs(title))
  }

  assert.equal((await heardUntilSilence(page)).length, 0)
}

async function hearATapAtEach(page) {
  for (const [title, decibels] of [["Normal", 27], ["Long", 14], ["Short", 53]]) {
    await until(page, ringIs(title))
    await press(page, "s")
    await until(page, `!${isSilent}`)
    const heard = await heardUntilSilence(page)
    const fall = levelAt(heard, 1) - levelAt(heard, 3)
    assert.ok(Math.abs(fall - decibels) < 1, `at ${title}, a tap fell by ${fall} decibels`)
    await press(page, "l")
  }
}

async function hearATakeChangeItsRing(page) {
  await press(page, "l")
  await getReady(page)
  await press(page, "s")
  await sleep(1000)
  for (const key of "lr") await press(page, key)
  await until(page, `${lengthsListed}.endsWith("s")`)
  const heard = await heardUntilSilence(page)

  await reload(page)
  await play(page, "Take 1")
  await until(page, ringIs("Short"))
  await press(page, "l")
  await until(page, `${recorderSays("")} && ${ringIs("Normal")}`)
  assertSameSound(await heardUntilSilence(page), heard)
  assertFileHas(await saved(page, "Take 1"), heard)
}

await withEar(async page => {
  await goRoundInSilence(page)
  await hearATapAtEach(page)
  await hearATakeChangeItsRing(page)
})
