// Records every sample that the built page sends to the speakers, and every file that it saves.
import assert from "node:assert/strict"
import { until, withPage } from "./chromium.mjs"
import { isLoaded, isSilent, reload } from "./page.mjs"

const ear = `registerProcessor("ear", class extends AudioWorkletProcessor {
  process([input]) {
    if (input.length === 2) this.port.postMessage(input)
    return true
  }
})`

// The page's own node isn't given to it until the ear is ready, so no sample is missed.
const prelude = `
  window.blocks = []
  window.files = []
  const { addModule } = Worklet.prototype
  const earAddress = URL.createObjectURL(new Blob([${JSON.stringify(ear)}], { type: "text/javascript" }))
  Worklet.prototype.addModule = async function (...settings) {
    await addModule.call(this, earAddress)
    return addModule.call(this, ...settings)
  }
  const { connect } = AudioNode.prototype
  AudioNode.prototype.connect = function (target) {
    const ear = new AudioWorkletNode(this.context, "ear", { numberOfOutputs: 0 })
    ear.port.onmessage = ({ data }) => blocks.push(data)
    connect.call(this, ear)
    return connect.call(this, target)
  }
  const { createObjectURL } = URL
  URL.createObjectURL = file => (files.push(file), createObjectURL(file))
  window.base64Of = blob => new Promise(resolve => {
    const reader = new FileReader()
    reader.onload = () => resolve(reader.result.split(",")[1] ?? "")
    reader.readAsDataURL(blob)
  })
  window.takeHeard = () => base64Of(new Blob(blocks.splice(0).map(([left, right]) =>
    Float32Array.from({ length: 2 * left.length }, (_, i) => (i % 2 ? right : left)[i >> 1]))))
  window.isQuiet = () => blocks.length > 20 && blocks.slice(-20).every(([left]) => left.every(sample => sample === 0))
`

// The page's own policy would refuse the ear's script.
async function admitEar(page) {
  await until(page, isLoaded)
  await page.send("Page.setBypassCSP", { enabled: true })
  await page.send("Page.setDownloadBehavior", { behavior: "deny" })
  await reload(page)
}

// A tab that has never been touched, and so isn't allowed any sound yet.
export async function inFreshTab(page, steps) {
  const tab = await page.openTab()
  await admitEar(tab)
  const result = await steps(tab)
  await tab.send("Page.close")
  return result
}

export function withEar(steps) {
  return withPage({ prelude }, async page => {
    await admitEar(page)
    await steps(page)
    assert.equal(await page.evaluate(`document.querySelector(".alert")`), null)
  })
}

// Some speakers are slow to wake. These take this long, from when the browser allows sound.
export const slowTheSpeakers = (page, milliseconds) => page.evaluate(`{
  window.AudioContext = class extends AudioContext {
    constructor(settings) { super(settings); this.suspend(); this.resume() }
    async resume() {
      if (navigator.userActivation.hasBeenActive) setTimeout(() => super.resume(), ${milliseconds})
    }
  }
}`)

export const isHeard = "blocks.some(([left]) => left.some(Boolean))"

// The samples since this was last called, without the silence at either end.
export async function heardUntilSilence(page) {
  await until(page, `${isSilent} && isQuiet()`)
  const bytes = Buffer.from(await page.evaluate("takeHeard()"), "base64")
  const samples = new Float32Array(Uint8Array.from(bytes).buffer)
  const start = samples.findIndex(sample => sample !== 0)
  return samples.subarray(start - (start % 256), samples.findLastIndex(sample => sample !== 0) + 1)
}

export function assertSameSound(heard, first) {
  assert.equal(heard.length, first.length)
  assert.equal(heard.findIndex((sample, i) => sample !== first[i]), -1)
}
