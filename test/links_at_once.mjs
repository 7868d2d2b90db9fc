#!/usr/bin/env node
// Opens links in several tabs of Chromium at the same moment. A page test can't, since it takes one
// step at a time, and each tab here has its own process, with its own copy of what's saved.
import assert from "node:assert/strict"
import { spawn } from "node:child_process"
import { once } from "node:events"
import { mkdtempSync, readFile, rmSync } from "node:fs"
import { createServer } from "node:http"
import { tmpdir } from "node:os"
import { extname, join } from "node:path"
import { setTimeout as sleep } from "node:timers/promises"

const types = { ".html": "text/html", ".js": "text/javascript", ".css": "text/css" }
const server = createServer((request, response) => {
  const path = new URL(request.url, "http://localhost").pathname.replace(/\/$/, "/index.html")
  readFile(join(process.env.SITE, path), (error, body) => {
    response.writeHead(error ? 404 : 200, { "content-type": types[extname(path)] ?? "" }).end(body)
  })
})

// Only Chromium keeps this script running, so it fails at once if that dies.
server.on("connection", socket => socket.unref()).unref()
await once(server.listen(0, "127.0.0.1"), "listening")
const site = `http://127.0.0.1:${server.address().port}/`

const profile = mkdtempSync(join(tmpdir(), "regatta-"))

const sandbox = process.env.STET_NO_BROWSER_SANDBOX === "1" ? ["--no-sandbox"] : []
const chromium = spawn(
  process.env.CHROME_PATH ?? "chromium",
  ["--headless", ...sandbox, "--remote-debugging-pipe", `--user-data-dir=${profile}`],
  { stdio: ["ignore", "ignore", "ignore", "pipe", "pipe"], timeout: 300_000 },
)

// Sends a command of the DevTools protocol, and gives its result.
const replies = []
function send(method, params = {}, sessionId) {
  chromium.stdio[3].write(JSON.stringify({ id: replies.length, method, params, sessionId }) + "\0")
  return new Promise(resolve => replies.push(resolve))
}

let unread = ""
chromium.stdio[4].setEncoding("utf8").on("data", text => {
  const messages = (unread + text).split("\0")
  unread = messages.pop()
  for (const { id, result } of messages.map(it => JSON.parse(it))) replies[id]?.(result)
})

async function openTab(browserContextId) {
  const { targetId } = await send("Target.createTarget", { url: "about:blank", browserContextId })
  const { sessionId } = await send("Target.attachToTarget", { targetId, flatten: true })
  return (method, params) => send(method, params, sessionId)
}

// What a tab shows, once it has loaded and dealt with any link.
async function shownIn(tab) {
  const expression = `!location.hash && document.querySelector(".briefing h2") && {
    title: document.querySelector(".briefing h2").textContent,
    notice: document.querySelector(".notice")?.textContent ?? "",
    saved: JSON.parse(localStorage.trays ?? '{"trays":[]}').trays.map(([, tray]) => tray.name),
  }`
  for (let tries = 0; tries < 1200; tries++) {
    const shown = (await tab("Runtime.evaluate", { expression, returnByValue: true }))?.result.value
    if (shown) return shown
    await sleep(25)
  }

  assert.fail("a tab never dealt with its link")
}

function linkTo(name) {
  const berths = [60, 180, 300].map(y => ({ x: 55, y, heading: 0 }))
  const harbors = [60, 180, 300].map(y => ({ x: 470, y, radius: 52 }))
  const sent = { name, layout: { berths, harbors }, allowance: 8 }
  return `${site}#tray=${Buffer.from(JSON.stringify(sent)).toString("base64url")}`
}

// In a new browser that has this many trays, opens a link to each name, `gap` ms after the last.
async function openAtOnce(traysBefore, names, gap = 0) {
  const { browserContextId } = await send("Target.createBrowserContext")
  const earlier = Array.from({ length: traysBefore }, (_, i) => `Old ${i + 1}`)
  const first = await openTab(browserContextId)
  for (const name of earlier) {
    await first("Page.navigate", { url: linkTo(name) })
    await shownIn(first)
  }

  first("Page.close")
  const tabs = await Promise.all(names.map(() => openTab(browserContextId)))
  await Promise.all(tabs.map(async (tab, i) => {
    await sleep(i * gap)
    await tab("Page.navigate", { url: linkTo(names[i]) })
    await shownIn(tab)
  }))

  // A tab that's going to lose its tray does so when it hears of another's save.
  await sleep(300)
  const shown = await Promise.all(tabs.map(shownIn))
  const last = await openTab(browserContextId)
  await last("Page.navigate", { url: site })
  const { saved } = await shownIn(last)
  await send("Target.disposeBrowserContext", { browserContextId })

  const seen = JSON.stringify({ traysBefore, names, gap, shown, saved })
  assert.deepEqual(saved.slice(0, traysBefore), earlier, seen)
  assert.equal(saved.length, Math.min(new Set([...earlier, ...names]).size, 12), seen)
  for (const [i, { title, notice }] of shown.entries()) {
    if (saved.includes(names[i])) assert.deepEqual([title, notice], [names[i], ""], seen)
    else assert.match(notice, /You have 12 trays already/, seen)
  }
}

try {
  for (let round = 0; round < 2; round++) {
    await openAtOnce(0, ["One", "Two"])
    await openAtOnce(0, ["One", "Two", "Three"])
    await openAtOnce(0, ["One", "One"])
    await openAtOnce(11, ["One", "Two"])
  }

  // Any few links, new, repeated or there already, with room for all, some or none of them.
  let seed = 1
  const below = limit => (seed = (seed * 48271) % 2147483647) % limit
  for (let round = 0; round < 10; round++) {
    const names = Array.from({ length: 2 + below(4) }, () => ["A", "B", "C", "D", "Old 1"][below(5)])
    await openAtOnce([1, 2, 9, 10, 11, 12][below(6)], names, [0, 0, 5, 20, 50][below(5)])
  }
} finally {
  send("Browser.close")
  await once(chromium, "exit")
  rmSync(profile, { recursive: true, force: true, maxRetries: 5 })
}
