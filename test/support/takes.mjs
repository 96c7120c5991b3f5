// Recording, playing and saving a take. Saving needs the ear, which catches the file.
import assert from "node:assert/strict"
import { until } from "./chromium.mjs"
import { click, press } from "./input.mjs"
import { lengthsListed, recorderSays } from "./page.mjs"

export async function getReady(page) {
  await press(page, "r")
  await until(page, recorderSays("Ready"))
}

export async function beginWithATap(page) {
  await getReady(page)
  await press(page, "s")
  await until(page, recorderSays("Recording"))
}

export async function recordATap(page) {
  await beginWithATap(page)
  await press(page, "r")
  await until(page, `${lengthsListed}.endsWith("s")`)
}

export const play = (page, name) => click(page, `[aria-label="Play ${name}"]`)

export async function saved(page, name) {
  await click(page, `[aria-label="Save ${name}"]`)
  await until(page, "files.length > 0")
  return Buffer.from(await page.evaluate("base64Of(files.pop())"), "base64")
}

// What was heard begins at its first tick with any sound, so this is told how many came before.
export function assertFileHas(file, sound, { silentTicks = 0 } = {}) {
  const heard = new Float32Array(256 * silentTicks + sound.length)
  heard.set(sound, 256 * silentTicks)
  const size = (file.length - 44) / 3
  assert.ok(heard.length < size && size <= heard.length + 512, `${heard.length} were heard, and ${size} saved`)
  for (let i = 0; i < size; i++) {
    const error = file.readIntLE(44 + 3 * i, 3) - (heard[i] ?? 0) * 2 ** 23
    if (Math.abs(error) > 0.5) assert.fail(`sample ${i} is off by ${error} steps`)
  }
}
