// Serves the built site, which SITE names, on the loopback address, and opens it in a real Chromium.
import assert from "node:assert/strict"
import { spawn, spawnSync } from "node:child_process"
import { once } from "node:events"
import { mkdtempSync, rmSync, writeFileSync } from "node:fs"
import { readFile } from "node:fs/promises"
import { createServer } from "node:http"
import { tmpdir } from "node:os"
import { extname, join } from "node:path"
import { setTimeout as sleep } from "node:timers/promises"

const contentTypes = { ".html": "text/html", ".js": "text/javascript", ".mjs": "text/javascript" }

function findChromium() {
  const names = [process.env.CHROME_PATH, "chromium", "chromium-browser", "google-chrome"]
  return names.find(name => name && spawnSync(name, ["--version"]).status === 0)
}

// While there's a `network.fault`, it's given each response in the server's place.
async function serve(folder, network) {
  const server = createServer(async (request, response) => {
    if (network.fault) return network.fault(response)
    const { pathname } = new URL(request.url, "http://127.0.0.1")
    const file = join(folder, pathname === "/" ? "index.html" : pathname)
    const body = await readFile(file).catch(() => null)
    const type = contentTypes[extname(file)] ?? "application/octet-stream"
    response.writeHead(body ? 200 : 404, { "content-type": type }).end(body)
  })
  await once(server.listen(0, "127.0.0.1"), "listening")
  return server
}

export const unreachable = response => response.destroy()

// Speaks the DevTools protocol, in which each message is JSON that ends in a zero byte.
function connect(browser, { errors, questions }) {
  const waiting = new Map()
  let lastId = 0
  let unread = ""
  browser.stdio[4].setEncoding("utf8").on("data", text => {
    const messages = (unread + text).split("\0")
    unread = messages.pop()
    for (const message of messages.map(each => JSON.parse(each))) {
      if (message.method === "Runtime.exceptionThrown") errors.push(JSON.stringify(message.params))
      if (message.method === "Page.javascriptDialogOpening") questions.push(message.params.type)
      waiting.get(message.id)?.(message)
    }
  })

  return (method, params = {}, sessionId) => new Promise((resolve, reject) => {
    waiting.set(++lastId, ({ result, error }) => (error ? reject(new Error(error.message)) : resolve(result)))
    browser.stdio[3].write(JSON.stringify({ id: lastId, method, params, sessionId }) + "\0")
  })
}

// Chromium's helpers can outlive it, and write to the profile as that's being removed.
function endHelpers(browser) {
  try {
    process.kill(-browser.pid, "SIGKILL")
  } catch (error) {
    if (error.code !== "ESRCH") throw error
  }
}

function skip(reason) {
  assert.ok(process.env.SKIP_FILE, reason)
  writeFileSync(process.env.SKIP_FILE, reason)
}

// `prelude` is a script that runs before the page's own. An error that the page throws is a failure.
export async function withPage({ prelude = "", moreFlags = [] }, steps) {
  const chromium = findChromium()
  if (!chromium) return skip("there's no Chromium")

  const network = { fault: null }
  const server = await serve(process.env.SITE, network)
  const profile = mkdtempSync(join(tmpdir(), "steel-sheet-"))
  const flags = ["--headless", "--no-sandbox", "--remote-debugging-pipe", "--window-size=1280,900"]
  const browser = spawn(chromium, [...flags, ...moreFlags, `--user-data-dir=${profile}`], {
    stdio: ["ignore", "ignore", "ignore", "pipe", "pipe"],
    detached: true,
    timeout: 600_000,
  })
  const exited = once(browser, "exit")
  try {
    const errors = [], questions = []
    const call = connect(browser, { errors, questions })
    const address = `http://127.0.0.1:${server.address().port}/`

    // Each tab opens in front, and so hides the others.
    async function openTab(url = address) {
      const { targetId } = await call("Target.createTarget", { url: "about:blank" })
      const { sessionId } = await call("Target.attachToTarget", { targetId, flatten: true })
      const send = (method, params) => call(method, params, sessionId)
      const evaluate = async expression =>
        (await send("Runtime.evaluate", { expression, returnByValue: true, awaitPromise: true })).result.value

      await send("Runtime.enable")
      await send("Page.enable")
      await send("Page.addScriptToEvaluateOnNewDocument", { source: prelude })
      await send("Page.navigate", { url })
      return { send, call, evaluate, openTab, network, questions }
    }

    await steps(await openTab())
    assert.deepEqual(errors, [])
  } finally {
    browser.kill()
    await exited
    endHelpers(browser)
    server.close()
    rmSync(profile, { recursive: true, force: true, maxRetries: 10 })
  }
}

export async function until(page, condition) {
  for (const deadline = Date.now() + 60_000; Date.now() < deadline; await sleep(50)) {
    if (await page.evaluate(condition)) return
  }
  assert.fail(`this never came true: ${condition}`)
}
