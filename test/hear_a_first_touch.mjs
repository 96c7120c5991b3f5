#!/usr/bin/env node
// Makes a phone's first gesture on the built page. The browser allows no sound until the finger lifts.
import assert from "node:assert/strict"
import { setTimeout as sleep } from "node:timers/promises"
import { until } from "./support/chromium.mjs"
import { inFreshTab, isHeard, slowTheSpeakers, withEar } from "./support/ear.mjs"
import { cancelTouch, fingerDown, glove, middle, mouseDown, shake } from "./support/input.mjs"
import { assertNoDentPopped, isSilent, notices, pitchShown, sidesShown } from "./support/page.mjs"

const paint = [".stage svg", 0.4, 0.3]
const thumb = ["#bend", 0.5, 0.5]
const track = ["#bend", 0.9, 0.5]

const notice = "Tap the sheet to turn its sound on."

const onAPhone = (page, steps) => inFreshTab(page, async tab => {
  await tab.send("Emulation.setDeviceMetricsOverride", { width: 390, height: 800, deviceScaleFactor: 1, mobile: true })
  await tab.send("Emulation.setTouchEmulationEnabled", { enabled: true })
  await until(tab, `document.querySelector(".stage canvas").width === 390`)
  return steps(tab)
})

// The energy of each tick that has had any sound.
const energies = `blocks.map(([left]) => left.reduce((sum, sample) => sum + sample ** 2, 0)).filter(Boolean)`

const untilItSounds = page => until(page, `${energies}.length > 20`)

async function onset(page) {
  await untilItSounds(page)
  return page.evaluate(`${energies}.slice(0, 20)`)
}

function assertSameOnset(heard, whole) {
  assert.ok(heard.every((energy, i) => Math.abs(energy / whole[i] - 1) < 0.05), `${heard} isn't ${whole}`)
}

async function assertAtRest(page) {
  assert.equal(await page.evaluate(isSilent), true)
  await assertNoDentPopped(page)
  assert.equal(await page.evaluate(isHeard), false)
}

async function assertRefused(page, press) {
  await until(page, `${notices} || !${isSilent}`)
  await assertAtRest(page)
  assert.equal(await page.evaluate(notices), notice)
  await press.lift()
  await until(page, `blocks.length > 100 && !document.querySelector(".alert")`)
  await assertAtRest(page)
}

const hearAShake = pointerDown => async page => {
  await shake(await pointerDown(page, glove), { strokes: 1, pixels: 40 })
  await untilItSounds(page)
}

async function hearTheSecondShake(page) {
  const first = await fingerDown(page, glove)
  await shake(first, { strokes: 30, pixels: 40 })
  await assertRefused(page, first)
  await hearAShake(fingerDown)(page)
}

const hearATap = (pointerDown, place, heldFor) => async page => {
  const press = await pointerDown(page, place)
  await sleep(heldFor)
  await press.lift()
  return onset(page)
}

const refuseADrag = place => async page => {
  const press = await fingerDown(page, place)
  for (const pixels of [20, 40, 60]) await press.move(place === track ? -pixels : pixels, 0).then(() => sleep(50))
  await assertRefused(page, press)
  assert.equal(await page.evaluate(`document.querySelector("#bend").value`), "0")
}

const withSlowSpeakers = steps => async page => {
  await slowTheSpeakers(page, 400)
  return steps(page)
}

async function tapTheSlider(page) {
  const press = await fingerDown(page, track)
  await sleep(500)
  await assertAtRest(page)
  await press.lift()
  await untilItSounds(page)
  await until(page, `${sidesShown} === "1 out,2 out,3 out" && document.querySelector("#bend").value === "85"`)
}

// The second finger's lifting allows the sound, but the first stays refused.
async function tapBesideARefusedDrag(page) {
  const first = await fingerDown(page, glove)
  await first.move(30, 0)
  await until(page, `${notices} === "${notice}"`)
  const second = await fingerDown(page, middle, { id: 1 })
  await second.lift()
  const heard = await onset(page)
  assert.equal(await page.evaluate(notices), "")

  // The tap's flapping wobbles the pitch at first.
  await sleep(2000)
  for (const pixels of [60, 90, 120]) await first.move(pixels, 0).then(() => sleep(300))
  assert.equal(await page.evaluate(pitchShown), "Whoop at 200 Hz")
  await assertNoDentPopped(page)
  return heard
}

async function tapAfterACanceledTouch(page) {
  await fingerDown(page, middle)
  await cancelTouch(page)
  await sleep(500)
  await assertAtRest(page)
  assert.equal(await page.evaluate(notices), "")
  return hearATap(fingerDown, middle, 0)(page)
}

await withEar(async page => {
  await onAPhone(page, hearTheSecondShake)
  await onAPhone(page, hearAShake(mouseDown))

  // Wherever it lands, a first gesture either leaves the sheet at rest or is heard from its start.
  const whole = await onAPhone(page, hearATap(mouseDown, paint, 0))
  const longTap = hearATap(fingerDown, paint, 700)
  for (const tap of [hearATap(fingerDown, paint, 0), longTap, withSlowSpeakers(longTap)]) {
    assertSameOnset(await onAPhone(page, tap), whole)
  }

  for (const place of [glove, paint, thumb, track]) await onAPhone(page, refuseADrag(place))
  await onAPhone(page, tapTheSlider)

  const wholeInTheMiddle = await onAPhone(page, hearATap(mouseDown, middle, 0))
  for (const tap of [tapBesideARefusedDrag, tapAfterACanceledTouch]) {
    assertSameOnset(await onAPhone(page, tap), wholeInTheMiddle)
  }
})
