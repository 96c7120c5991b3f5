#!/usr/bin/env node
// Leaves the built page in the middle of a take, while its sound is running.
import assert from "node:assert/strict"
import { setTimeout as sleep } from "node:timers/promises"
import { until } from "./support/chromium.mjs"
import { withEar } from "./support/ear.mjs"
import { press } from "./support/input.mjs"
import { isLoaded, lengthsListed, recorderSays, reload } from "./support/page.mjs"
import { beginWithATap, getReady } from "./support/takes.mjs"

async function reloadAtReady(page) {
  await getReady(page)
  await reload(page)
  assert.deepEqual(page.questions, [])
}

// No frame comes between the click, if there is one, and the reload.
async function reloadAndStay(page, { clicking } = {}) {
  const button = clicking ? `document.querySelector(${JSON.stringify(clicking)})` : "null"
  await page.evaluate(`setTimeout(async () => { await ${button}?.click(); location.reload() })`)
  for (let i = 0; i < 200 && page.questions.length === 0; i++) await sleep(50)
  assert.deepEqual(page.questions.splice(0), ["beforeunload"])
  await page.send("Page.handleJavaScriptDialog", { accept: false })
}

async function reloadInATake(page) {
  await getReady(page)
  await reloadAndStay(page, { clicking: "[aria-label=Thunder]" })
  await sleep(3000)
  await reloadAndStay(page)
  assert.ok(await page.evaluate(recorderSays("Recording")))
}

// This reloads in the very instant that the length shows.
async function stopAndReload(page) {
  await page.evaluate(`{
    window.isOld = true
    new MutationObserver(() => ${lengthsListed}.endsWith("s") && location.reload())
      .observe(document.querySelector(".takes"), { subtree: true, childList: true, characterData: true })
  }`)
  await press(page, "r")
  await until(page, `!window.isOld && ${isLoaded}`)
  assert.deepEqual(page.questions, [])
  assert.equal(await page.evaluate(lengthsListed), "10.9 s")
}

async function reloadAtStop(page) {
  await beginWithATap(page)
  await reloadAndStay(page, { clicking: "#stop" })
  await until(page, `${lengthsListed} === "10.9 s,7.3 s"`)
}

// Stop is pressed just too late for the last frame that the tab will have.
async function stopOutOfSight(page) {
  await beginWithATap(page)
  const other = await page.openTab()
  await until(page, "document.hidden")
  await page.evaluate(`document.querySelector("#stop").click()`)
  await until(other, `${lengthsListed} === "10.9 s,7.3 s,7.3 s"`)
}

await withEar(async page => {
  await reloadAtReady(page)
  await reloadInATake(page)
  await stopAndReload(page)
  await reloadAtStop(page)
  await stopOutOfSight(page)
})
