#!/usr/bin/env node
// Hushes the built page at Long while the sheet is held, and listens to what it sends to the speakers.
import assert from "node:assert/strict"
import { setTimeout as sleep } from "node:timers/promises"
import { click, pointIn, until } from "./support/chromium.mjs"
import {
  assertFileHas, assertSameSound, heardUntilSilence, press, recorderSays, ringIs, saved, withEar,
} from "./support/takes.mjs"

const mouse = (page, type, { x, y }) =>
  page.send("Input.dispatchMouseEvent", { type, x, y, button: "left", clickCount: 1 })

// This leaves the mouse down, and says where.
async function shakeAGlove(page) {
  const { x, y } = await pointIn(page, ".stage svg", 0.13, 0.5)
  await mouse(page, "mousePressed", { x, y })
  for (let i = 0; i < 20; i++) {
    await mouse(page, "mouseMoved", { x, y: y + (i % 2 ? 70 : -70) })
    await sleep(100)
  }

  return { x, y: y + 70 }
}

// The second is counted in the sound's own time, from the frame in which the page passes the hush on.
async function assertHushedDespite(page, leftovers) {
  await page.evaluate(`addEventListener("keydown", () => requestAnimationFrame(() => {
    window.hushedAt = blocks.length
  }), { once: true })`)
  await press(page, "Escape")
  await leftovers()
  await until(page, "blocks.length > hushedAt + 2 * 375")
  const ticks = await page.evaluate(`blocks.findLastIndex(ears => ears.some(ear => ear.some(Boolean))) - hushedAt`)
  assert.ok(0 < ticks && ticks < 375, `the last sound was ${ticks} ticks after Escape`)
}

async function shakeHushAndLetGo(page, heldFor) {
  const { x, y } = await shakeAGlove(page)
  await assertHushedDespite(page, async () => {
    await sleep(50)
    await mouse(page, "mouseMoved", { x: x + 1, y })
    await sleep(heldFor - 50)
    await mouse(page, "mouseReleased", { x: x + 1, y })
  })
}

async function hushAnArrow(page) {
  const arrow = (type, autoRepeat) => page.send("Input.dispatchKeyEvent", { type, key: "ArrowRight", autoRepeat })
  await press(page, "s")
  await arrow("keyDown", false)
  await sleep(1000)
  await assertHushedDespite(page, async () => {
    for (let i = 0; i < 40; i++) await arrow("keyDown", true).then(() => sleep(50))
    await arrow("keyUp", false)
  })
}

async function hushATake(page) {
  await press(page, "r")
  await until(page, recorderSays("Ready"))
  await heardUntilSilence(page)
  await shakeHushAndLetGo(page, 200)
  await press(page, "r")
  const heard = await heardUntilSilence(page)
  assertFileHas(await saved(page, "Take 1"), heard)
  await click(page, `[aria-label="Play Take 1"]`)
  await until(page, recorderSays("Playing Take 1"))
  await until(page, recorderSays(""))
  assertSameSound(await heardUntilSilence(page), heard)
}

await withEar(process.env.SITE, async page => {
  await press(page, "l")
  await until(page, ringIs("Long"))
  for (const heldFor of [200, 3000]) await shakeHushAndLetGo(page, heldFor)
  await hushAnArrow(page)
  await hushATake(page)
})
