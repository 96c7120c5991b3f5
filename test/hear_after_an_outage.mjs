#!/usr/bin/env node
// Touches the built page while its server can't be reached, and listens once the server is back.
import assert from "node:assert/strict"
import { until } from "./support/chromium.mjs"
import { inFreshTab, press, ringIs, textsOf, withEar } from "./support/takes.mjs"

const notice = "The sound couldn’t be loaded. Check your connection, and touch the sheet again."
const isSilent = `${textsOf(".sound")} === "Silent"`

const unreachable = response => response.destroy()

async function touchWithNoSound(page, fault) {
  page.network.fault = fault
  await press(page, "s")
  await until(page, `${textsOf(".alert")} && !(${isSilent})`)
  assert.equal(await page.evaluate(textsOf(".alert")), notice)
}

async function hearThunderAtLast(page) {
  for (const key of "hel") await press(page, key)
  await until(page, `${ringIs("Long")} && document.querySelectorAll(".dent").length === 4`)
  await press(page, "Escape")
  await until(page, isSilent)
  page.network.fault = null
  await page.evaluate("blocks.length = 0")
  const start = Date.now()
  await press(page, "2")
  await until(page, "blocks.some(([left]) => left.some(sample => sample > 0.3))")
  assert.ok(Date.now() - start < 2000, "the thunder was late")
  assert.equal(await page.evaluate(textsOf(".alert")), "")
  assert.ok(await page.evaluate(`${ringIs("Long")} && document.querySelectorAll(".dent").length === 4`))
}

await withEar(process.env.SITE, async page => {
  const busyOnce = response => {
    page.network.fault = null
    response.writeHead(503).end()
  }

  for (const fault of [unreachable, busyOnce]) {
    await inFreshTab(page, async tab => {
      await touchWithNoSound(tab, fault)
      await hearThunderAtLast(tab)
    })
  }
})
