#!/usr/bin/env node
// Saves, records and shakes on the built page while its server can't be reached.
import assert from "node:assert/strict"
import { createHash } from "node:crypto"
import { setTimeout as sleep } from "node:timers/promises"
import { unreachable, until } from "./support/chromium.mjs"
import { isHeard, withEar } from "./support/ear.mjs"
import { click, glove, mouseDown, press, shake } from "./support/input.mjs"
import { lengthsListed, notices, reload, soundIs } from "./support/page.mjs"
import { recordATap, saved } from "./support/takes.mjs"

// site/src/take_list.tests expects this same file.
const hashOfATap = "eb8df0e3ed3e0ffc7a47c1059ba45b95609efa95136d333f4d5db528a582f567"

async function saveAgain(page) {
  await recordATap(page)
  await reload(page)
  page.network.fault = unreachable
  await click(page, `[aria-label="Save Take 1"]`)
  await until(page, notices)
  assert.equal(await page.evaluate(notices), "The file couldn’t be made. Check your connection, and press Save again.")

  page.network.fault = null
  const file = await saved(page, "Take 1")
  assert.equal(createHash("sha256").update(file).digest("hex"), hashOfATap)
  assert.equal(await page.evaluate(notices), "")
}

async function recordWithNoServer(page) {
  page.network.fault = unreachable
  await press(page, "s")
  await recordATap(page)
  assert.equal(await page.evaluate(lengthsListed), "7.3 s")

  page.network.fault = null
  await reload(page)
  assert.deepEqual(page.questions, [])
  assert.equal(await page.evaluate(lengthsListed), "7.3 s")
}

// Once the page has loaded, the sound's script is all that it asks for.
async function askOnlyWhenTouched(page) {
  const askedAt = []
  page.network.fault = response => {
    askedAt.push(performance.now())
    response.writeHead(503).end()
  }

  await press(page, "s")
  await sleep(5000)
  assert.equal(askedAt.length, 1)

  const mouse = await mouseDown(page, glove)
  await Promise.all([shake(mouse, { strokes: 50, pixels: 70 }), until(page, soundIs("Crash!"))])
  await mouse.lift()
  assert.equal(await page.evaluate(isHeard), false)
  await sleep(2000)
  const tries = askedAt.length
  await sleep(3000)
  assert.equal(askedAt.length, tries)

  const gaps = askedAt.slice(1).map((time, i) => time - askedAt[i])
  assert.ok(gaps.length > 1 && gaps.every(gap => gap >= 500), `the tries were ${gaps} ms apart`)

  // The notice stays for as long as the outage does, and withEar expects none.
  page.network.fault = null
  await reload(page)
}

for (const steps of [saveAgain, recordWithNoServer, askOnlyWhenTouched]) await withEar(steps)
