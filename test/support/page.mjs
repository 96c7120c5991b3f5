// What the page shows, as expressions for it to evaluate, and the steps that most scripts take.
import assert from "node:assert/strict"
import { until } from "./chromium.mjs"
import { press } from "./input.mjs"

export const textsOf = selector => `[...document.querySelectorAll("${selector}")].map(each => each.textContent).join()`

export const isLoaded = `(document.querySelector(".record")?.disabled === false)`

export const soundIs = word => `(${textsOf(".sound")} === "${word}")`

export const isSilent = soundIs("Silent")

export const ringIs = title => `(${textsOf(".rings [aria-pressed=true]")} === "${title}")`

export const recorderSays = words => `(document.querySelector(".recorder b").textContent === "${words}")`

export const notices = textsOf(".alert")

export const pitchShown = textsOf(".pitch")

export const dentCount = `document.querySelectorAll(".dent").length`

export const sidesShown = textsOf(".dent b")

const popsShown = textsOf(".dent small")

export const lengthsListed = textsOf(".takes .number")

export async function assertNoDentPopped(page) {
  assert.equal(await page.evaluate(sidesShown), "1 in,2 in,3 in")
  assert.equal(await page.evaluate(popsShown), "0 pops,0 pops,0 pops")
}

// Unlike Page.reload, this answers only once the old page has gone.
export async function reload(page) {
  await page.send("Page.navigate", { url: await page.evaluate("location.href") })
  await until(page, isLoaded)
}

export async function hush(page) {
  await press(page, "Escape")
  await until(page, isSilent)
}
