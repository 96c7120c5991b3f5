#!/usr/bin/env node
// The largest take: eight dents, a minute of dragging and tapping, and then the whole storm, all at Long.
// It takes about four minutes. Run `stet build`, and then `SITE=site/tmp/site slow/longest_take.mjs`.
import assert from "node:assert/strict"
import { setTimeout as sleep } from "node:timers/promises"
import { until } from "../test/support/chromium.mjs"
import { assertSameSound, heardUntilSilence, withEar } from "../test/support/ear.mjs"
import { press } from "../test/support/input.mjs"
import { lengthsListed, recorderSays, reload } from "../test/support/page.mjs"
import { assertFileHas, getReady, play, saved } from "../test/support/takes.mjs"

const timer = `parseFloat(document.querySelector("[role=timer]")?.textContent ?? 0)`

async function timed(what, work) {
  const start = Date.now()
  const result = await work()
  console.log(`${what}: ${Date.now() - start} ms`)
  return result
}

async function recordAMinute(page) {
  for (const key of "lhqeszcxh") await press(page, key)
  await getReady(page)
  await heardUntilSilence(page)
  await press(page, "s")

  // This is faster than any mouse reports.
  await page.evaluate(`{
    const slider = document.querySelector("#bend")
    window.shaking = setInterval(() => {
      slider.value = 100 * Math.sin(Date.now() / 50)
      slider.dispatchEvent(new Event("input", { bubbles: true }))
    }, 4)
  }`)
  while ((await page.evaluate(timer)) < 58) {
    await press(page, "c")
    await sleep(100)
  }

  await page.evaluate("clearInterval(shaking)")
  await press(page, "4")
  await until(page, recorderSays(""))
  await timed("measuring", () => until(page, `${lengthsListed}.endsWith("s")`))
  return heardUntilSilence(page)
}

await withEar(async page => {
  const heard = await recordAMinute(page)
  assert.ok(heard.length > 85 * 96_000, "the storm was cut short")
  await timed("reloading", () => reload(page))
  await play(page, "Take 1")
  const file = await timed("saving", () => saved(page, "Take 1"))
  console.log(`${heard.length / 96_000} s, in ${file.length} bytes`)
  assertFileHas(file, heard)
  await until(page, `${timer} > 50`)
  await until(page, recorderSays(""))
  assertSameSound(await heardUntilSilence(page), heard)
})
