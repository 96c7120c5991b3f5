// The keys, the mouse and a finger.
import { setTimeout as sleep } from "node:timers/promises"

export const sendKey = (page, type, key, settings = {}) =>
  page.send("Input.dispatchKeyEvent", { type, key, ...settings })

export async function press(page, key) {
  for (const type of ["keyDown", "keyUp"]) await sendKey(page, type, key)
}

// A place is an element, and a point of it by fractions of its width and height.
export const glove = [".stage svg", 0.13, 0.5]

function pointIn(page, [selector, across, down]) {
  return page.evaluate(`{
    const target = document.querySelector(${JSON.stringify(selector)})
    target.scrollIntoView({ block: "nearest" })
    const box = target.getBoundingClientRect();
    ({ x: box.x + ${across} * box.width, y: box.y + ${down} * box.height })
  }`)
}

// Each pointer lands at a place, and can then be lifted, or moved to some pixels from there.
export async function mouseDown(page, place) {
  const start = await pointIn(page, place)
  let point = start
  const send = type => page.send("Input.dispatchMouseEvent", { type, ...point, button: "left", clickCount: 1 })
  await send("mousePressed")
  return {
    move(rightward, downward) {
      point = { x: start.x + rightward, y: start.y + downward }
      return send("mouseMoved")
    },
    lift: () => send("mouseReleased"),
  }
}

export async function fingerDown(page, place) {
  const { x, y } = await pointIn(page, place)
  const send = (type, touchPoints) => page.send("Input.dispatchTouchEvent", { type, touchPoints })
  await send("touchStart", [{ x, y }])
  return {
    move: (rightward, downward) => send("touchMove", [{ x: x + rightward, y: y + downward }]),
    lift: () => send("touchEnd", []),
  }
}

export async function click(page, selector) {
  const mouse = await mouseDown(page, [selector, 0.4, 0.4])
  await mouse.lift()
}

// Goes up and then down by this many pixels, at ten strokes a second. The pointer stays down.
export async function shake(pointer, { strokes, pixels }) {
  for (let i = 0; i < strokes; i++) {
    await pointer.move(0, i % 2 ? pixels : -pixels)
    await sleep(100)
  }
}
