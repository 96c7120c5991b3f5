// Records every sample that the built page sends to the speakers, and every file that it saves.
import assert from "node:assert/strict"
import { writeFileSync } from "node:fs"
import { click, findChromium, until, withPage } from "./chromium.mjs"

const ear = `registerProcessor("ear", class extends AudioWorkletProcessor {
  process([input]) {
    if (input.length === 2) this.port.postMessage(input)
    return true
  }
})`

// The page's own node isn't given to it until the ear is ready, so no sample is missed.
const prelude = `
  window.blocks = []
  window.files = []
  const { addModule } = Worklet.prototype
  const earAddress = URL.createObjectURL(new Blob([${JSON.stringify(ear)}], { type: "text/javascript" }))
  Worklet.prototype.addModule = async function (...settings) {
    await addModule.call(this, earAddress)
    return addModule.call(this, ...settings)
  }
  const { connect } = AudioNode.prototype
  AudioNode.prototype.connect = function (target) {
    const ear = new AudioWorkletNode(this.context, "ear", { numberOfOutputs: 0 })
    ear.port.onmessage = ({ data }) => blocks.push(data)
    connect.call(this, ear)
    return connect.call(this, target)
  }
  const { createObjectURL } = URL
  URL.createObjectURL = file => (files.push(file), createObjectURL(file))
  window.base64Of = blob => new Promise(resolve => {
    const reader = new FileReader()
    reader.onload = () => resolve(reader.result.split(",")[1] ?? "")
    reader.readAsDataURL(blob)
  })
  window.takeHeard = () => base64Of(new Blob(blocks.splice(0).map(([left, right]) =>
    Float32Array.from({ length: 2 * left.length }, (_, i) => (i % 2 ? right : left)[i >> 1]))))
  window.isQuiet = () => blocks.length > 20 && blocks.slice(-20).every(([left]) => left.every(sample => sample === 0))
`

export const isLoaded = `document.querySelector(".record")?.disabled === false`

// The page's own policy would refuse the ear's script.
async function admitEar(page) {
  await until(page, isLoaded)
  await page.send("Page.setBypassCSP", { enabled: true })
  await page.send("Page.setDownloadBehavior", { behavior: "deny" })
  await reload(page)
}

// A tab that has never been touched, and so isn't allowed any sound yet.
export async function inFreshTab(page, steps) {
  const tab = await page.openTab()
  await admitEar(tab)
  const result = await steps(tab)
  await tab.send("Page.close")
  return result
}

export async function withEar(site, steps) {
  const chromium = findChromium()
  if (!chromium) return writeFileSync(process.env.SKIP_FILE, "there's no Chromium")
  await withPage({ chromium, site, prelude }, async page => {
    await admitEar(page)
    await steps(page)
    assert.equal(await page.evaluate(`document.querySelector(".alert")`), null)
    assert.deepEqual(page.errors, [])
  })
}

// Unlike Page.reload, this answers only once the old page has gone.
export async function reload(page) {
  await page.send("Page.navigate", { url: await page.evaluate("location.href") })
  await until(page, isLoaded)
}

export async function press(page, key) {
  for (const type of ["keyDown", "keyUp"]) await page.send("Input.dispatchKeyEvent", { type, key })
}

export const ringIs = title => `document.querySelector(".rings [aria-pressed=true]").textContent === "${title}"`

export const isHeard = "blocks.some(([left]) => left.some(Boolean))"

export const recorderSays = words => `document.querySelector(".recorder b").textContent === "${words}"`

export const textsOf = selector => `[...document.querySelectorAll("${selector}")].map(each => each.textContent).join()`

export const lengthsListed = textsOf(".takes .number")

// The samples since this was last called, without the silence at either end.
export async function heardUntilSilence(page) {
  await until(page, `document.querySelector(".sound").textContent === "Silent" && isQuiet()`)
  const bytes = Buffer.from(await page.evaluate("takeHeard()"), "base64")
  const samples = new Float32Array(Uint8Array.from(bytes).buffer)
  const start = samples.findIndex(sample => sample !== 0)
  return samples.subarray(start - (start % 256), samples.findLastIndex(sample => sample !== 0) + 1)
}

export async function saved(page, name) {
  await click(page, `[aria-label="Save ${name}"]`)
  await until(page, "files.length > 0")
  return Buffer.from(await page.evaluate("base64Of(files.pop())"), "base64")
}

// What was heard begins at its first tick with any sound, so this is told how many came before.
export function assertFileHas(file, sound, { silentTicks = 0 } = {}) {
  const heard = new Float32Array(256 * silentTicks + sound.length)
  heard.set(sound, 256 * silentTicks)
  const size = (file.length - 44) / 3
  assert.ok(heard.length < size && size <= heard.length + 512, `${heard.length} were heard, and ${size} saved`)
  for (let i = 0; i < size; i++) {
    const error = file.readIntLE(44 + 3 * i, 3) - (heard[i] ?? 0) * 2 ** 23
    if (Math.abs(error) > 0.5) assert.fail(`sample ${i} is off by ${error} steps`)
  }
}

export function assertSameSound(heard, first) {
  assert.equal(heard.length, first.length)
  assert.equal(heard.findIndex((sample, i) => sample !== first[i]), -1)
}
