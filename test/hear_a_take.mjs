#!/usr/bin/env node
// Records a take in real time, and compares what went to the speakers with its file and its playbacks.
import assert from "node:assert/strict"
import { setTimeout as sleep } from "node:timers/promises"
import { until } from "./support/chromium.mjs"
import { assertSameSound, heardUntilSilence, slowTheSpeakers, withEar } from "./support/ear.mjs"
import { press, sendKey } from "./support/input.mjs"
import { dentCount, recorderSays, reload } from "./support/page.mjs"
import { assertFileHas, getReady, play, saved } from "./support/takes.mjs"

async function recordThunderAndTaps(page) {
  await getReady(page)
  for (const key of ["2", "q", "s", "c"]) {
    await sleep(700)
    await press(page, key)
  }

  await until(page, recorderSays("Recording"))
  await press(page, "r")
  return heardUntilSilence(page)
}

async function changeTheSheet(page) {
  for (const key of ["h", "s", "c", "4"]) await press(page, key)
  await until(page, `${dentCount} === 5`)
  await sendKey(page, "keyDown", "ArrowRight")
  await until(page, `document.querySelectorAll(".dent.outward").length === 5`)
  await press(page, "Escape")
  await heardUntilSilence(page)
}

async function playback(page) {
  await play(page, "Take 1")
  await until(page, recorderSays("Playing Take 1"))
  await sleep(1000)
  await press(page, "s")
  await until(page, recorderSays(""))
  return heardUntilSilence(page)
}

await withEar(async page => {
  const heard = await recordThunderAndTaps(page)
  assert.ok(heard.some(sample => sample > 0.3), "there was no thunder")
  const file = await saved(page, "Take 1")

  // In the cue's first tick, the hands haven't moved yet.
  assertFileHas(file, heard, { silentTicks: 1 })

  await changeTheSheet(page)
  assertSameSound(await playback(page), heard)

  await reload(page)
  await slowTheSpeakers(page, 700)
  assertSameSound(await playback(page), heard)
  assert.ok(file.equals(await saved(page, "Take 1")), "the two files differ")
})
