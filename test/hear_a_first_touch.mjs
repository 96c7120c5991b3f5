#!/usr/bin/env node
// Makes a phone's first gesture on the built page. The browser allows no sound until the finger lifts.
import assert from "node:assert/strict"
import { setTimeout as sleep } from "node:timers/promises"
import { pointIn, until } from "./support/chromium.mjs"
import { inFreshTab, isHeard, textsOf, withEar } from "./support/takes.mjs"

const glove = [".stage svg", 0.13, 0.5]
const paint = [".stage svg", 0.4, 0.3]
const thumb = ["#bend", 0.5, 0.5]
const track = ["#bend", 0.9, 0.5]

const notice = "Tap the sheet to turn its sound on."

// Presses at a place, and returns a way to move from there and one to lift.
async function pressWith(tool, page, place) {
  const { x, y } = await pointIn(page, ...place)
  const send = (touch, mouse, by = [0, 0]) => {
    const point = { x: x + by[0], y: y + by[1] }
    return tool === "finger"
      ? page.send("Input.dispatchTouchEvent", { type: touch, touchPoints: touch === "touchEnd" ? [] : [point] })
      : page.send("Input.dispatchMouseEvent", { type: mouse, ...point, button: "left", clickCount: 1 })
  }

  await send("touchStart", "mousePressed")
  return { move: (...by) => send("touchMove", "mouseMoved", by), lift: () => send("touchEnd", "mouseReleased") }
}

const onAPhone = (page, steps) => inFreshTab(page, async tab => {
  await tab.send("Emulation.setDeviceMetricsOverride", { width: 390, height: 800, deviceScaleFactor: 1, mobile: true })
  await tab.send("Emulation.setTouchEmulationEnabled", { enabled: true })
  await until(tab, `document.querySelector(".stage canvas").width === 390`)
  return steps(tab)
})

async function shake(press, strokes) {
  for (let i = 0; i < strokes; i++) {
    await press.move(0, i % 2 ? 40 : -40)
    await sleep(100)
  }
}

// The energy of each of the sound's first ticks.
async function onset(page) {
  const energies = `blocks.map(([left]) => left.reduce((sum, sample) => sum + sample ** 2, 0)).filter(Boolean)`
  await until(page, `${energies}.length > 20`)
  return page.evaluate(`${energies}.slice(0, 20)`)
}

function assertSameOnset(heard, whole) {
  assert.ok(heard.every((energy, i) => Math.abs(energy / whole[i] - 1) < 0.05), `${heard} isn't ${whole}`)
}

async function assertAtRest(page) {
  assert.equal(await page.evaluate(textsOf(".sound")), "Silent")
  assert.equal(await page.evaluate(textsOf(".dent b")), "1 in,2 in,3 in")
  assert.equal(await page.evaluate(textsOf(".dent small")), "0 pops,0 pops,0 pops")
  assert.equal(await page.evaluate(isHeard), false)
}

async function assertRefused(page, press) {
  await until(page, `${textsOf(".alert")} || ${textsOf(".sound")} !== "Silent"`)
  await assertAtRest(page)
  assert.equal(await page.evaluate(textsOf(".alert")), notice)
  await press.lift()
  await until(page, `blocks.length > 100 && !document.querySelector(".alert")`)
  await assertAtRest(page)
}

async function hearTheSecondShake(page) {
  const first = await pressWith("finger", page, glove)
  await shake(first, 30)
  await assertRefused(page, first)
  await shake(await pressWith("finger", page, glove), 1)
  return onset(page)
}

async function hearAMousesShake(page) {
  await shake(await pressWith("mouse", page, glove), 1)
  return onset(page)
}

const hearATap = (tool, place, heldFor) => async page => {
  const press = await pressWith(tool, page, place)
  await sleep(heldFor)
  await press.lift()
  return onset(page)
}

const refuseADrag = place => async page => {
  const press = await pressWith("finger", page, place)
  for (const pixels of [20, 40, 60]) await press.move(place === track ? -pixels : pixels, 0).then(() => sleep(50))
  await assertRefused(page, press)
  assert.equal(await page.evaluate(`document.querySelector("#bend").value`), "0")
}

// Some speakers take this long to wake.
const withSlowSpeakers = steps => async page => {
  await page.evaluate(`{
    const { resume } = AudioContext.prototype
    AudioContext.prototype.resume = async function () {
      if (navigator.userActivation.hasBeenActive) setTimeout(() => resume.call(this), 400)
    }
  }`)
  return steps(page)
}

async function tapTheSlider(page) {
  const press = await pressWith("finger", page, track)
  await sleep(500)
  await assertAtRest(page)
  await press.lift()
  await onset(page)
  await until(page, `${textsOf(".dent b")} === "1 out,2 out,3 out" && document.querySelector("#bend").value === "85"`)
}

await withEar(process.env.SITE, async page => {
  await onAPhone(page, hearTheSecondShake)
  await onAPhone(page, hearAMousesShake)

  // Wherever it lands, a first gesture either leaves the sheet at rest or is heard from its start.
  const whole = await onAPhone(page, hearATap("mouse", paint, 0))
  const longTap = hearATap("finger", paint, 700)
  for (const tap of [hearATap("finger", paint, 0), longTap, withSlowSpeakers(longTap)]) {
    assertSameOnset(await onAPhone(page, tap), whole)
  }

  for (const place of [glove, paint, thumb, track]) await onAPhone(page, refuseADrag(place))
  await onAPhone(page, tapTheSlider)
})
