#!/usr/bin/env node
// Moves the slider while the built page plays a take. The take isn't bent, and the sheet comes back arched.
import assert from "node:assert/strict"
import { setTimeout as sleep } from "node:timers/promises"
import { until } from "./support/chromium.mjs"
import { assertSameSound, heardUntilSilence, withEar } from "./support/ear.mjs"
import { mouseDown } from "./support/input.mjs"
import { assertNoDentPopped, isSilent, pitchShown, recorderSays } from "./support/page.mjs"
import { play, recordATap } from "./support/takes.mjs"

const archedEnd = ["#bend", 0.999, 0.5]

await withEar(async page => {
  await recordATap(page)
  const heard = await heardUntilSilence(page)
  await play(page, "Take 1")
  await until(page, recorderSays("Playing Take 1"))
  await sleep(1000)
  const mouse = await mouseDown(page, archedEnd)
  await mouse.lift()
  await until(page, recorderSays(""))
  assertSameSound(await heardUntilSilence(page), heard)

  assert.equal(await page.evaluate(isSilent), true)
  assert.equal(await page.evaluate(pitchShown), "Whoop at 587 Hz")
  await assertNoDentPopped(page)
})
