// The keys, the mouse and a finger.
import { setTimeout as sleep } from "node:timers/promises"

export const sendKey = (page, type, key, settings = {}) =>
  page.send("Input.dispatchKeyEvent", { type, key, ...settings })

export async function press(page, key) {
  for (const type of ["keyDown", "keyUp"]) await sendKey(page, type, key)
}

// A place is an element, and a point of it by fractions of its width and height.
export const glove = [".stage svg", 0.13, 0.5]
export const middle = [".stage svg", 0.5, 0.5]

function pointIn(page, [selector, across, down]) {
  return page.evaluate(`{
    const target = document.querySelector(${JSON.stringify(selector)})
    target.scrollIntoView({ block: "nearest" })
    const box = target.getBoundingClientRect();
    ({ x: box.x + ${across} * box.width, y: box.y + ${down} * box.height })
  }`)
}

// Each pointer lands at a place, and can then be lifted, or moved to some pixels from there.
export async function mouseDown(page, place, { button = "left" } = {}) {
  const start = await pointIn(page, place)
  let point = start
  const send = type => page.send("Input.dispatchMouseEvent", { type, ...point, button, clickCount: 1 })
  await send("mousePressed")
  return {
    move(rightward, downward) {
      point = { x: start.x + rightward, y: start.y + downward }
      return send("mouseMoved")
    },
    lift: () => send("mouseReleased"),
  }
}

// Fingers that are down together each need their own id.
export async function fingerDown(page, place, { id = 0 } = {}) {
  const start = await pointIn(page, place)
  let point = start
  const send = type => page.send("Input.dispatchTouchEvent", { type, touchPoints: [{ ...point, id }] })
  await send("touchStart")
  return {
    move(rightward, downward) {
      point = { x: start.x + rightward, y: start.y + downward }
      return send("touchMove")
    },
    lift: () => send("touchEnd"),
  }
}

export const cancelTouch = page => page.send("Input.dispatchTouchEvent", { type: "touchCancel", touchPoints: [] })

export async function click(page, selector) {
  const mouse = await mouseDown(page, [selector, 0.4, 0.4])
  await mouse.lift()
}

// Goes up and then down by this many pixels, at ten strokes a second. The pointer stays down.
export async function shake(pointer, { strokes, pixels }) {
  for (let i = 0; i < strokes; i++) {
    await pointer.move(0, i % 2 ? pixels : -pixels)
    await sleep(100)
  }
}
