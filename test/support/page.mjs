// What the page shows, as expressions for it to evaluate, and the steps that most scripts take.
import { until } from "./chromium.mjs"
import { press } from "./input.mjs"

export const textsOf = selector => `[...document.querySelectorAll("${selector}")].map(each => each.textContent).join()`

export const isLoaded = `(document.querySelector(".record")?.disabled === false)`

export const soundIs = word => `(${textsOf(".sound")} === "${word}")`

export const isSilent = soundIs("Silent")

export const ringIs = title => `(${textsOf(".rings [aria-pressed=true]")} === "${title}")`

export const recorderSays = words => `(document.querySelector(".recorder b").textContent === "${words}")`

export const notices = textsOf(".alert")

export const dentCount = `document.querySelectorAll(".dent").length`

export const sidesShown = textsOf(".dent b")

export const popsShown = textsOf(".dent small")

export const lengthsListed = textsOf(".takes .number")

// Unlike Page.reload, this answers only once the old page has gone.
export async function reload(page) {
  await page.send("Page.navigate", { url: await page.evaluate("location.href") })
  await until(page, isLoaded)
}

export async function hush(page) {
  await press(page, "Escape")
  await until(page, isSilent)
}
