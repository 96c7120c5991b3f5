#!/usr/bin/env node
// The mouse's right button, and an arrow with Alt, Ctrl or ⌘, are the browser's and don't reach the sheet.
import assert from "node:assert/strict"
import { setTimeout as sleep } from "node:timers/promises"
import { until, withPage } from "./support/chromium.mjs"
import { middle, mouseDown, sendKey } from "./support/input.mjs"
import { isLoaded, isSilent, pitchShown } from "./support/page.mjs"

const modifierBits = { alt: 1, ctrl: 2, meta: 4 }
const isUntouched = `(${isSilent} && ${pitchShown} === "Whoop at 200 Hz")`

async function holdTheArrow(page, modifiers) {
  await sendKey(page, "keyDown", "ArrowRight", { modifiers })
  await sleep(500)
  await sendKey(page, "keyUp", "ArrowRight", { modifiers })
}

await withPage({}, async page => {
  await until(page, `${isLoaded} && document.querySelector(".glove") !== null`)
  await page.evaluate(`{
    window.wasTouched = !${isUntouched}
    new MutationObserver(() => (wasTouched ||= !${isUntouched}))
      .observe(document.body, { subtree: true, childList: true, characterData: true })
  }`)

  const mouse = await mouseDown(page, middle, { button: "right" })
  await mouse.lift()
  for (const modifiers of Object.values(modifierBits)) await holdTheArrow(page, modifiers)
  await sleep(500)
  assert.equal(await page.evaluate("wasTouched"), false)

  // The arrow alone does reach it.
  await holdTheArrow(page, 0)
  await until(page, "wasTouched")
})
