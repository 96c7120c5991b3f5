#!/usr/bin/env node
// Restarts the browser's graphics under the built page, which wipes every canvas, and looks at it again.
import assert from "node:assert/strict"
import { setTimeout as sleep } from "node:timers/promises"
import { until, withPage } from "./support/chromium.mjs"
import { press } from "./support/input.mjs"
import { hush, isLoaded, isSilent } from "./support/page.mjs"

const moreFlags = [
  "--enable-gpu", "--use-angle=swiftshader", "--enable-unsafe-swiftshader", "--ignore-gpu-blocklist",
  "--enable-gpu-rasterization",
]

// A canvas is read through a copy, since Chromium takes one that's read directly off the GPU.
const prelude = `
  addEventListener("contextrestored", () => (window.isRestored = true), true)
  window.pixelsOf = selector => {
    const pen = new OffscreenCanvas(100, 66).getContext("2d")
    pen.drawImage(document.querySelector(selector), 0, 0, 100, 66)
    return [...pen.getImageData(0, 0, 100, 66).data]
  }
`

const sheetOf = page => page.evaluate(`pixelsOf(".stage canvas")`)
const countPixels = (bytes, test) => bytes.filter((_, i) => i % 4 === 0 && test(...bytes.slice(i, i + 4))).length
const redIn = bytes => countPixels(bytes, (red, _, blue, opacity) => opacity === 255 && red > 2 * blue)

async function restartGraphics(page) {
  await page.evaluate("window.isRestored = false")
  await page.call("Browser.crashGpuProcess")
  await until(page, "isRestored")
  await sleep(1000)
}

function assertLooksAs(sheet, before) {
  const changed = sheet.filter((byte, i) => Math.abs(byte - before[i]) > 40).length
  assert.ok(changed < sheet.length / 100, `${changed} of the picture's ${sheet.length} bytes have changed`)
}

async function assertPaintedAsItRings(page, atRest) {
  await press(page, "s")
  await until(page, `!${isSilent}`)
  assert.ok(redIn(await sheetOf(page)) > redIn(atRest) / 2, "it rings without its paint")
  await until(page, `pixelsOf(".score canvas").some(Boolean)`)
}

const restartWhenSilent = ({ isPlayedFirst }) => async (page, atRest) => {
  if (isPlayedFirst) await assertPaintedAsItRings(page, atRest).then(() => hush(page))
  await restartGraphics(page)
  assertLooksAs(await sheetOf(page), atRest)
}

async function restartInAWhoop(page, atRest) {
  await press(page, "1")
  await until(page, `!${isSilent}`)
  await restartGraphics(page)
  await until(page, `pixelsOf(".score canvas").some(Boolean)`)
  await hush(page)
  assertLooksAs(await sheetOf(page), atRest)
}

// The page gets no frame in which to notice either restart.
async function restartTwiceOutOfSight(page, atRest) {
  await page.openTab("about:blank")
  await until(page, "document.hidden")
  await page.call("Browser.crashGpuProcess")
  await sleep(3000)
  await page.call("Browser.crashGpuProcess")
  await sleep(3000)
  await page.send("Page.bringToFront")
  await until(page, "window.isRestored")
  await sleep(1000)
  assertLooksAs(await sheetOf(page), atRest)
}

const restarts = [
  restartWhenSilent({ isPlayedFirst: false }),
  restartWhenSilent({ isPlayedFirst: true }),
  restartInAWhoop,
  restartTwiceOutOfSight,
]

for (const restart of restarts) {
  await withPage({ prelude, moreFlags }, async page => {
    await until(page, `${isLoaded} && document.querySelector(".glove") !== null`)
    const atRest = await sheetOf(page)
    assert.ok(redIn(atRest) > 500, "there was no paint to lose")
    await restart(page, atRest)
    await assertPaintedAsItRings(page, atRest)
  })
}
