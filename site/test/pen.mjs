#!/usr/bin/env node
// A pen counts as a finger. Stet's page tests have no pen, so this uses the built site in Chromium.
import assert from "node:assert/strict"
import { spawn, spawnSync } from "node:child_process"
import { once } from "node:events"
import { readFile, writeFile } from "node:fs/promises"
import { createServer } from "node:http"
import { setTimeout as sleep } from "node:timers/promises"

const { SITE, DATA, SKIP_FILE, CHROME_PATH = "chromium", STET_NO_BROWSER_SANDBOX } = process.env
if (spawnSync(CHROME_PATH, ["--version"]).error) {
  await writeFile(SKIP_FILE, "Chromium wasn't found on PATH, or by CHROME_PATH.")
  process.exit(0)
}

const server = createServer(async ({ url }, response) => {
  const file = await readFile(SITE + (url === "/" ? "/index.html" : url)).catch(() => "")
  response.setHeader("content-type", url.endsWith(".js") ? "text/javascript" : "text/html")
  response.end(file)
}).listen(0, "127.0.0.1")
await once(server, "listening")

const flags = ["--headless", "--remote-debugging-pipe", `--user-data-dir=${DATA}/chromium`]
if (STET_NO_BROWSER_SANDBOX) flags.push("--no-sandbox")
const stdio = ["ignore", "ignore", "ignore", "pipe", "pipe"]
const chromium = spawn(CHROME_PATH, flags, { stdio, timeout: 180_000 })

// Chromium's DevTools protocol is JSON, with a zero byte after each message.
const waiting = []
let unread = ""
chromium.stdio[4].setEncoding("utf8").on("data", text => {
  const messages = (unread + text).split("\0")
  unread = messages.pop()
  for (const message of messages.map(it => JSON.parse(it))) waiting[message.id]?.(message)
})

async function call(method, params, sessionId) {
  const { result, error } = await new Promise(resolve => {
    const id = waiting.push(resolve) - 1
    chromium.stdio[3].write(JSON.stringify({ id, method, params, sessionId }) + "\0")
  })

  assert.equal(error, undefined)
  return result
}

// On a first visit, presses the middle of a knob, slips to the right and lifts. Gives what's shown.
async function afterPressing(label, pointerType, slip) {
  const { browserContextId } = await call("Target.createBrowserContext")
  const { targetId } = await call("Target.createTarget", { url: "about:blank", browserContextId })
  const { sessionId } = await call("Target.attachToTarget", { targetId, flatten: true })
  const send = (method, params) => call(method, params, sessionId)
  const read = async expression =>
    (await send("Runtime.evaluate", { expression, returnByValue: true })).result.value

  const screen = { width: 1440, height: 900, deviceScaleFactor: 1, mobile: false }
  await send("Emulation.setDeviceMetricsOverride", screen)
  await send("Page.navigate", { url: `http://127.0.0.1:${server.address().port}/` })
  while (!(await read(`document.querySelector(".advice strong") !== null`))) await sleep(100)

  const knob = `document.querySelector('[aria-label="${label}"]')`
  const box = await read(`${knob}.getBoundingClientRect().toJSON()`)
  const [x, y] = [box.x + box.width / 2, box.y + box.height / 2]
  const pointer = { pointerType, button: "left", clickCount: 1, y }
  const steps = [["mousePressed", x], ["mouseMoved", x + slip], ["mouseReleased", x + slip]]
  for (const [type, x] of steps) await send("Input.dispatchMouseEvent", { ...pointer, type, x })
  await sleep(1000)
  return read(`({
    points: document.querySelectorAll(".handle").length,
    pavers: document.querySelectorAll(".figures dd")[1].textContent,
    canUndo: !document.querySelector('[aria-label="Undo"]').matches(":disabled, [aria-disabled=true]"),
    chosen: document.querySelector(".chosen")?.ariaLabel,
    picked: document.querySelector(".inspector h2")?.textContent,
  })`)
}

const unchanged = { points: 7, pavers: "578", canUndo: false }
try {
  const tap = await afterPressing("Add a point after point 1", "pen", 0)
  assert.deepEqual(tap, { ...unchanged, picked: "Piece B10" })
  const slip = await afterPressing("Point 5", "pen", 6)
  assert.deepEqual(slip, { ...unchanged, chosen: "Point 5" })
  const drag = await afterPressing("Point 5", "mouse", 6)
  assert.deepEqual(drag, { points: 7, pavers: "583", canUndo: true, chosen: "Point 5" })
} finally {
  server.close()
  await call("Browser.close")
}
