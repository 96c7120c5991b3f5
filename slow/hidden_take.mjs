#!/usr/bin/env node
// A take reaches 60 seconds in a hidden tab, which is then closed without being shown again.
// It takes 80 seconds. Run `stet build`, and then `SITE=site/tmp/site slow/hidden_take.mjs`.
import assert from "node:assert/strict"
import { setTimeout as sleep } from "node:timers/promises"
import { until, withPage } from "../test/support/chromium.mjs"
import { press } from "../test/support/input.mjs"
import { isLoaded, lengthsListed } from "../test/support/page.mjs"
import { getReady } from "../test/support/takes.mjs"

await withPage({}, async page => {
  await until(page, isLoaded)
  await getReady(page)
  await press(page, "4")
  await sleep(2000)
  await page.openTab("about:blank")
  await until(page, "document.hidden")
  await sleep(70_000)
  await page.send("Page.close")
  await sleep(1000)
  assert.deepEqual(page.questions, [])

  const again = await page.openTab()
  await until(again, isLoaded)
  assert.equal(await again.evaluate(lengthsListed), "23.2 s")
})
