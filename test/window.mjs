#!/usr/bin/env node
// Tries the built site in a real Chromium, for what a page test has no step for. The page is in a
// frame, so that it can lose the focus and stay in view.
import assert from "node:assert/strict"
import { spawn } from "node:child_process"
import { once } from "node:events"
import { mkdtemp, readFile, rm } from "node:fs/promises"
import { createServer } from "node:http"
import { tmpdir } from "node:os"
import { join } from "node:path"
import { setTimeout as sleep } from "node:timers/promises"

const { SITE, PORT, CHROME, CHROME_PATH } = process.env
const origin = `http://127.0.0.1:${PORT}`

const server = createServer(async (request, reply) => {
  const body = request.url == "/outside"
    ? `<button>Elsewhere</button><iframe src="/index.html" width="1200" height="700"></iframe>`
    : await readFile(join(SITE, request.url)).catch(() => "")
  reply.setHeader("content-type", request.url.endsWith(".js") ? "text/javascript" : "text/html")
  reply.end(body)
}).listen(PORT, "127.0.0.1")

const profile = await mkdtemp(join(tmpdir(), "bonsai-"))
const chromium = spawn(
  CHROME ?? CHROME_PATH ?? "chromium",
  ["--headless", "--no-sandbox", "--remote-debugging-pipe", `--user-data-dir=${profile}`],
  { stdio: ["ignore", "ignore", "ignore", "pipe", "pipe"], timeout: 120_000 },
)

// Chromium's protocol is JSON, with a zero byte after each message.
const answers = []
let unread = ""
chromium.stdio[4].setEncoding("utf8").on("data", text => {
  const messages = (unread + text).split("\0")
  unread = messages.pop()
  for (const message of messages.map(it => JSON.parse(it))) answers[message.id]?.(message)
})
chromium.on("exit", () => server.close())

async function send(method, params = {}, sessionId) {
  const answer = await new Promise(resolve => {
    const id = answers.push(resolve) - 1
    chromium.stdio[3].write(JSON.stringify({ id, method, params, sessionId }) + "\0")
  })
  assert.equal(answer.error, undefined, method)
  return answer.result
}

// Opens the page in a browser of its own, whose clock is ahead by the outer page's `hours`.
async function open() {
  const { browserContextId } = await send("Target.createBrowserContext")
  const { targetId } = await send("Target.createTarget", { url: "about:blank", browserContextId })
  const { sessionId } = await send("Target.attachToTarget", { targetId, flatten: true })
  const call = (method, params) => send(method, params, sessionId)
  const run = async expression =>
    (await call("Runtime.evaluate", { expression, returnByValue: true })).result.value

  await call("Page.enable")
  await call("Emulation.setFocusEmulationEnabled", { enabled: true })
  await call("Page.addScriptToEvaluateOnNewDocument", {
    source: `var hours = 0; { const now = Date.now; Date.now = () => now() + top.hours * 3600e3 }`,
  })
  await call("Page.navigate", { url: `${origin}/outside` })

  // This waits until the page has such an element.
  async function text(selector) {
    const found = await run(`frames[0].document.querySelector("${selector}").textContent`)
    return found ?? sleep(50).then(() => text(selector))
  }

  await text(".date")
  return { run, text }
}

async function losingTheFocusIsBeingAway() {
  const { run, text } = await open()
  for (const [stay, away, season] of [[0, 4, "Autumn"], [20, 1, "Autumn"], [0, 1.5, "Winter"]]) {
    await run("frames[0].focus()")
    await run(`hours += ${stay}`)
    await run(`document.querySelector("button").focus()`)
    await run(`hours += ${away}`)
    assert.equal(await text(".date"), "Autumn, year 7")
    await run("frames[0].focus()")
    assert.equal(await text(".date"), `${season}, year 7`)
  }

  // Opening the page isn't a return until it has the focus.
  await run(`document.querySelector("button").focus()`)
  await run("hours += 6; frames[0].document.body.remove(); frames[0].location.reload()")
  assert.equal(await text(".date"), "Winter, year 7")
  await run("frames[0].focus()")
  assert.equal(await text(".date"), "Spring, year 8")
}

try {
  await losingTheFocusIsBeingAway()
} finally {
  const exit = once(chromium, "exit")
  await send("Browser.close")
  await exit
  await rm(profile, { recursive: true, force: true, maxRetries: 5 })
}
