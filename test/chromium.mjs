// What the scripts here share: a real Chromium, and a server for the built site.
import assert from "node:assert/strict"
import { spawn } from "node:child_process"
import { once } from "node:events"
import { mkdtemp, readFile, rm } from "node:fs/promises"
import { createServer } from "node:http"
import { tmpdir } from "node:os"
import { join } from "node:path"

const { SITE, CHROME, CHROME_PATH } = process.env

const server = createServer(async (request, reply) => {
  const body = request.url == "/outside"
    ? `<button>Elsewhere</button><iframe src="/index.html" width="1200" height="700"></iframe>`
    : await readFile(join(SITE, request.url)).catch(() => "")
  reply.setHeader("content-type", request.url.endsWith(".js") ? "text/javascript" : "text/html")
  reply.end(body)
}).listen(0, "127.0.0.1")

await once(server, "listening")
export const origin = `http://127.0.0.1:${server.address().port}`

const profile = await mkdtemp(join(tmpdir(), "bonsai-"))
const chromium = spawn(
  CHROME ?? CHROME_PATH ?? "chromium",
  ["--headless", "--no-sandbox", "--remote-debugging-pipe", `--user-data-dir=${profile}`],
  { stdio: ["ignore", "ignore", "ignore", "pipe", "pipe"], timeout: 240_000 },
)

// Chromium's protocol is JSON, with a zero byte after each message.
const answers = []
let unread = ""
chromium.stdio[4].setEncoding("utf8").on("data", text => {
  const messages = (unread + text).split("\0")
  unread = messages.pop()
  for (const message of messages.map(it => JSON.parse(it))) answers[message.id]?.(message)
})
chromium.on("exit", () => server.close())

export async function send(method, params = {}, sessionId) {
  const answer = await new Promise(resolve => {
    const id = answers.push(resolve) - 1
    chromium.stdio[3].write(JSON.stringify({ id, method, params, sessionId }) + "\0")
  })
  assert.equal(answer.error, undefined, method)
  return answer.result
}

// A browser has storage of its own, which its tabs share.
export const newBrowser = async () => (await send("Target.createBrowserContext")).browserContextId

// An empty tab. `call` sends it a command, and `run` gives the value of an expression in it.
export async function newTab(browserContextId) {
  const { targetId } = await send("Target.createTarget", { url: "about:blank", browserContextId })
  const { sessionId } = await send("Target.attachToTarget", { targetId, flatten: true })
  const call = (method, params) => send(method, params, sessionId)
  const run = async expression =>
    (await call("Runtime.evaluate", { expression, returnByValue: true })).result.value

  await call("Page.enable")
  return { call, run }
}

export async function runTests(...tests) {
  try {
    for (const test of tests) await test()
  } finally {
    const exit = once(chromium, "exit")
    await send("Browser.close")
    await exit
    await rm(profile, { recursive: true, force: true, maxRetries: 5 })
  }
}
