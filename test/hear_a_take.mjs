#!/usr/bin/env node
// Records a take in real time, and compares what went to the speakers with its file and its playbacks.
import assert from "node:assert/strict"
import { setTimeout as sleep } from "node:timers/promises"
import { click, until } from "./support/chromium.mjs"
import {
  assertFileHas, assertSameSound, heardUntilSilence, press, recorderSays, reload, saved, withEar,
} from "./support/takes.mjs"

async function recordThunderAndTaps(page) {
  await press(page, "r")
  await until(page, recorderSays("Ready"))
  for (const key of ["2", "q", "s", "c"]) {
    await sleep(700)
    await press(page, key)
  }

  await until(page, recorderSays("Recording"))
  await press(page, "r")
  return heardUntilSilence(page)
}

async function changeTheSheet(page) {
  for (const key of ["h", "s", "c", "4"]) await press(page, key)
  await until(page, `document.querySelectorAll(".dent").length === 5`)
  await page.send("Input.dispatchKeyEvent", { type: "keyDown", key: "ArrowRight" })
  await until(page, `document.querySelectorAll(".dent.outward").length === 5`)
  await press(page, "Escape")
  await heardUntilSilence(page)
}

async function playback(page) {
  await click(page, `[aria-label="Play Take 1"]`)
  await until(page, recorderSays("Playing Take 1"))
  await sleep(1000)
  await press(page, "s")
  await until(page, recorderSays(""))
  return heardUntilSilence(page)
}

// Some speakers take this long to wake.
const slowSpeakers = `{
  const { resume } = AudioContext.prototype
  window.AudioContext = class extends AudioContext {
    constructor(settings) { super(settings); this.suspend(); setTimeout(() => resume.call(this), 700) }
    async resume() {}
  }
}`

await withEar(process.env.SITE, async page => {
  const heard = await recordThunderAndTaps(page)
  assert.ok(heard.some(sample => sample > 0.3), "there was no thunder")
  const file = await saved(page, "Take 1")

  // In the cue's first tick, the hands haven't moved yet.
  assertFileHas(file, heard, { silentTicks: 1 })

  await changeTheSheet(page)
  assertSameSound(await playback(page), heard)

  await reload(page)
  await page.evaluate(slowSpeakers)
  assertSameSound(await playback(page), heard)
  assert.ok(file.equals(await saved(page, "Take 1")), "the two files differ")
})
