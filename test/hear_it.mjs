#!/usr/bin/env node
// A page test never runs the audio thread, so this plays the built page in real time, and listens to
// what it sends to the speakers.
import assert from "node:assert/strict"
import { until, withPage } from "./support/chromium.mjs"
import { click, sendKey } from "./support/input.mjs"
import { isSilent } from "./support/page.mjs"

// Copies whatever is connected to the speakers into an analyser.
const prelude = `
  const connect = AudioNode.prototype.connect
  AudioNode.prototype.connect = function (target) {
    if (target instanceof AudioDestinationNode) {
      window.ear = new AnalyserNode(this.context, { fftSize: 32768, smoothingTimeConstant: 0 })
      connect.call(this, window.ear)
    }
    return connect.call(this, target)
  }
  window.peak = () => {
    const samples = new Float32Array(32768)
    window.ear?.getFloatTimeDomainData(samples)
    return samples.reduce((most, sample) => Math.max(most, Math.abs(sample)), 0)
  }
  window.loudestAbove = hertz => {
    const decibels = new Float32Array(16384)
    window.ear.getFloatFrequencyData(decibels)
    return Math.max(...decibels.slice(Math.round(hertz / 24000 * 16384)))
  }
  window.loudestHertz = () => {
    const decibels = new Float32Array(16384)
    window.ear.getFloatFrequencyData(decibels)
    return decibels.indexOf(Math.max(...decibels)) * window.ear.context.sampleRate / 32768
  }
  window.timeCue = button => {
    const start = window.ear.context.currentTime
    new MutationObserver(() => {
      if (button.ariaPressed === "false") window.cueSeconds = window.ear.context.currentTime - start
    }).observe(button, { attributeFilter: ["aria-pressed"] })
  }
`

async function hearATap(page) {
  await until(page, `${isSilent} && document.querySelector(".stage canvas").width > 300`)
  await click(page, ".stage svg")
  await until(page, `peak() > 0.02 && !${isSilent}`)
  await until(page, `peak() === 0 && ${isSilent}`)
}

async function hearThunder(page) {
  await page.evaluate(`timeCue(document.querySelector("[aria-label=Thunder]"))`)
  await click(page, "[aria-label=Thunder]")
  await until(page, `peak() > 0.3 && loudestAbove(5000) > -75`)
  assert.ok((await page.evaluate("peak()")) < 1, "the crash clips")

  // The cue is four seconds long. A slow machine can only see its end late, and never early.
  await until(page, "window.cueSeconds")
  const seconds = await page.evaluate("cueSeconds")
  assert.ok(seconds > 3.9, `the cue was over after ${seconds} s of sound, so some went unheard`)
  await until(page, `peak() === 0 && ${isSilent}`)
}

// A browser can stop the sound by itself, as a phone does for a call.
async function fadeUnheard(page) {
  await click(page, ".stage svg")
  await until(page, `!${isSilent}`)
  await page.evaluate("ear.context.suspend()")
  await until(page, `ear.context.state === "suspended" && ${isSilent}`)
}

// Once a full bend is held, the loudest tone is the one with two still lines, at
// hypot(54.1, 576) * 1.18 Hz. That would be off if the sound were played at the wrong speed.
async function hearAFullBend(page) {
  await click(page, "section:has(.dents) header button")
  await until(page, `ear.context.state === "running" && !document.querySelector(".dent")`)
  await sendKey(page, "keyDown", "ArrowRight", { code: "ArrowRight" })
  await until(page, `Math.abs(loudestHertz() - 682.7) < 2`)
}

await withPage({ prelude }, async page => {
  await hearATap(page)
  await hearThunder(page)
  await fadeUnheard(page)
  await hearAFullBend(page)
  assert.equal(await page.evaluate(`document.querySelector(".alert")`), null)
})
