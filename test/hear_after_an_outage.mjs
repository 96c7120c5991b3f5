#!/usr/bin/env node
// Touches the built page while its server can't be reached, and listens once the server is back.
import assert from "node:assert/strict"
import { setTimeout as sleep } from "node:timers/promises"
import { unreachable, until, withPage } from "./support/chromium.mjs"
import { heardUntilSilence, inFreshTab, isHeard, withEar } from "./support/ear.mjs"
import { click, press } from "./support/input.mjs"
import { dentCount, hush, isLoaded, isSilent, lengthsListed, notices, ringIs, soundIs, textsOf } from "./support/page.mjs"
import { assertFileHas, beginWithATap, play, saved } from "./support/takes.mjs"

const notice = "The sound couldn’t be loaded. Check your connection, and touch the sheet again."

async function touchWithNoSound(page, fault) {
  page.network.fault = fault
  await press(page, "s")
  await until(page, `${notices} && !${isSilent}`)
  assert.equal(await page.evaluate(notices), notice)
}

async function hearThunderAtLast(page) {
  for (const key of "hel") await press(page, key)
  await until(page, `${ringIs("Long")} && ${dentCount} === 4`)
  await hush(page)
  page.network.fault = null
  await page.evaluate("blocks.length = 0")
  const start = Date.now()
  await press(page, "2")
  await until(page, "blocks.some(([left]) => left.some(sample => sample > 0.3))")
  assert.ok(Date.now() - start < 2000, "the thunder was late")
  assert.equal(await page.evaluate(notices), "")
  assert.ok(await page.evaluate(`${ringIs("Long")} && ${dentCount} === 4`))
}

const peakOfFirst = ticks =>
  `Math.max(...blocks.filter(([left]) => left.some(Boolean)).slice(0, ${ticks}).flatMap(([left]) => [...left]).map(Math.abs))`

// The page pauses after each try for the sound.
async function hushAndOutwaitThePause(page) {
  await hush(page)
  await sleep(1500)
}

// Each of these is a moment at which the connection can come back.
const moments = {
  async inSilence(page) {
    page.network.fault = null
    await press(page, "s")
    await until(page, isHeard)
    assert.ok((await page.evaluate(peakOfFirst(4))) > 0.15, "the tap lost its start")
  },

  async inACrash(page) {
    await press(page, "2")
    await until(page, soundIs("Crash!"))
    page.network.fault = null
    await press(page, "s")
    await until(page, `${peakOfFirst(2000)} > 0.3`)
    assert.ok((await page.evaluate(peakOfFirst(4))) < 0.1, "the sound cut in with a blast")
  },

  async afterARequestHasHung(page) {
    const hung = []
    page.network.fault = response => hung.push(response)
    await press(page, "s")
    await until(page, `!${isSilent}`)
    page.network.fault = null
    for (const response of hung) response.writeHead(503).end()
    await press(page, "s")
  },

  async inATake(page) {
    await beginWithATap(page)
    page.network.fault = null
    await press(page, "q")
    await sleep(1000)
    for (const key of ["Escape", "r"]) await press(page, key)
    await until(page, `${lengthsListed}.endsWith("s") && !${notices}`)
    await heardUntilSilence(page)
    await play(page, "Take 1")
    await until(page, isHeard)
    assertFileHas(await saved(page, "Take 1"), await heardUntilSilence(page))
    await press(page, "s")
  },
}

// Thunder can pop the shallow dents, so this has only the deepest one's count.
const playersSheet = `[
  ${textsOf(".rings [aria-pressed=true]")},
  ${dentCount},
  document.querySelector(".dent:nth-child(3)").ariaLabel,
  document.querySelector(".glove").getAttribute("transform"),
]`

const assertSoundComes = moment => async page => {
  await touchWithNoSound(page, unreachable)
  await click(page, ".dent:nth-child(3)")
  await click(page, "#bend")
  for (const key of "lheh") await press(page, key)
  await hushAndOutwaitThePause(page)
  const before = await page.evaluate(playersSheet)
  await moment(page)
  await until(page, `${isHeard} && !${notices}`)
  await hushAndOutwaitThePause(page)
  assert.deepEqual(await page.evaluate(playersSheet), before)
}

// Over plain http the script is refused whatever the connection, so that's still the browser's doing.
async function blameTheBrowser(page) {
  await until(page, isLoaded)
  const tab = await page.openTab((await page.evaluate("location.href")).replace("127.0.0.1", "plain.test"))
  await until(tab, isLoaded)
  await press(tab, "s")
  await until(tab, notices)
  assert.match(await tab.evaluate(notices), /^This browser can’t make the sound here/)
}

await withEar(async page => {
  const busyOnce = response => {
    page.network.fault = null
    response.writeHead(503).end()
  }

  for (const fault of [unreachable, busyOnce]) {
    await inFreshTab(page, async tab => {
      await touchWithNoSound(tab, fault)
      await hearThunderAtLast(tab)
    })
  }

  for (const moment of Object.values(moments)) await inFreshTab(page, assertSoundComes(moment))
})

const moreFlags = ["--host-resolver-rules=MAP plain.test 127.0.0.1", "--no-proxy-server"]
await withPage({ moreFlags }, blameTheBrowser)
