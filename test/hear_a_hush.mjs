#!/usr/bin/env node
// Hushes the built page at Long while the sheet is held, and listens to what it sends to the speakers.
import assert from "node:assert/strict"
import { setTimeout as sleep } from "node:timers/promises"
import { until } from "./support/chromium.mjs"
import { assertSameSound, heardUntilSilence, withEar } from "./support/ear.mjs"
import { glove, mouseDown, press, sendKey, shake } from "./support/input.mjs"
import { recorderSays, ringIs } from "./support/page.mjs"
import { assertFileHas, getReady, play, saved } from "./support/takes.mjs"

// The second is counted in the sound's own time, from the frame in which the page passes the hush on.
async function assertHushedDespite(page, leftovers) {
  await page.evaluate(`addEventListener("keydown", () => requestAnimationFrame(() => {
    window.hushedAt = blocks.length
  }), { once: true })`)
  await press(page, "Escape")
  await leftovers()
  await until(page, "blocks.length > hushedAt + 2 * 375")
  const ticks = await page.evaluate(`blocks.findLastIndex(ears => ears.some(ear => ear.some(Boolean))) - hushedAt`)
  assert.ok(0 < ticks && ticks < 375, `the last sound was ${ticks} ticks after Escape`)
}

async function shakeHushAndLetGo(page, heldFor) {
  const mouse = await mouseDown(page, glove)
  await shake(mouse, { strokes: 20, pixels: 70 })
  await assertHushedDespite(page, async () => {
    await sleep(50)
    await mouse.move(1, 70)
    await sleep(heldFor - 50)
    await mouse.lift()
  })
}

async function hushAnArrow(page) {
  const arrow = (type, autoRepeat) => sendKey(page, type, "ArrowRight", { autoRepeat })
  await press(page, "s")
  await arrow("keyDown", false)
  await sleep(1000)
  await assertHushedDespite(page, async () => {
    for (let i = 0; i < 40; i++) await arrow("keyDown", true).then(() => sleep(50))
    await arrow("keyUp", false)
  })
}

async function hushATake(page) {
  await getReady(page)
  await heardUntilSilence(page)
  await shakeHushAndLetGo(page, 200)
  await press(page, "r")
  const heard = await heardUntilSilence(page)
  assertFileHas(await saved(page, "Take 1"), heard)
  await play(page, "Take 1")
  await until(page, recorderSays("Playing Take 1"))
  await until(page, recorderSays(""))
  assertSameSound(await heardUntilSilence(page), heard)
}

await withEar(async page => {
  await press(page, "l")
  await until(page, ringIs("Long"))
  for (const heldFor of [200, 3000]) await shakeHushAndLetGo(page, heldFor)
  await hushAnArrow(page)
  await hushATake(page)
})
