// What the scripts here share: a real Chromium, a server for the built site, and a driver for it.
import assert from "node:assert/strict"
import { spawn } from "node:child_process"
import { once } from "node:events"
import { mkdtemp, readFile, rm } from "node:fs/promises"
import { createServer } from "node:http"
import { tmpdir } from "node:os"
import { join } from "node:path"
import { setTimeout as sleep } from "node:timers/promises"

const { SITE, CHROME, CHROME_PATH } = process.env

const server = createServer(async (request, reply) => {
  const body = request.url == "/outside"
    ? `<button>Elsewhere</button><iframe src="/index.html" width="1200" height="700"></iframe>`
    : await readFile(join(SITE, request.url)).catch(() => "")
  reply.setHeader("content-type", request.url.endsWith(".js") ? "text/javascript" : "text/html")
  reply.end(body)
}).listen(0, "127.0.0.1")

await once(server, "listening")
const origin = `http://127.0.0.1:${server.address().port}`

let chromium

// Chromium's protocol is JSON, with a zero byte after each message.
const answers = []
let unread = ""

function hear(text) {
  const messages = (unread + text).split("\0")
  unread = messages.pop()
  for (const message of messages.map(it => JSON.parse(it))) answers[message.id]?.(message)
}

export async function send(method, params = {}, sessionId) {
  const answer = await new Promise(resolve => {
    const id = answers.push(resolve) - 1
    chromium.stdio[3].write(JSON.stringify({ id, method, params, sessionId }) + "\0")
  })
  assert.equal(answer.error, undefined, method)
  return answer.result
}

// A browser has storage of its own, which its tabs share.
export const newBrowser = async () => (await send("Target.createBrowserContext")).browserContextId

// An empty tab. `call` sends it a command, and `run` gives the value of an expression in it.
async function newTab(browserContextId) {
  const { targetId } = await send("Target.createTarget", { url: "about:blank", browserContextId })
  const { sessionId } = await send("Target.attachToTarget", { targetId, flatten: true })
  const call = (method, params) => send(method, params, sessionId)
  const run = async expression =>
    (await call("Runtime.evaluate", { expression, returnByValue: true })).result.value

  await call("Page.enable")
  return { call, run }
}

// Runs the tests in turn, in a Chromium that's started with these flags too.
export async function runTests(tests, flags = []) {
  const profile = await mkdtemp(join(tmpdir(), "bonsai-"))
  chromium = spawn(
    CHROME ?? CHROME_PATH ?? "chromium",
    ["--headless", "--no-sandbox", "--remote-debugging-pipe", `--user-data-dir=${profile}`, ...flags],
    { stdio: ["ignore", "ignore", "ignore", "pipe", "pipe"], timeout: 240_000 },
  )
  chromium.stdio[4].setEncoding("utf8").on("data", hear)
  chromium.on("exit", () => server.close())

  try {
    for (const test of tests) await test()
  } finally {
    const exit = once(chromium, "exit")
    await send("Browser.close")
    await exit
    await rm(profile, { recursive: true, force: true, maxRetries: 5 })
  }
}

// Waits for `condition` to give something, and returns that.
export async function until(condition) {
  for (const deadline = Date.now() + 90_000; Date.now() < deadline; await sleep(25)) {
    const answer = await condition()
    if (answer) return answer
  }
  assert.fail(`This never came true: ${condition}`)
}

// The keys that reach some of the first tree's branches, from nothing chosen.
export const toLow = "Up Up Up Right"
export const toSecond = `Up Up Up Up ${toLow}`
export const toThird = `Up Up Up ${toSecond}`
export const markTheThree = `s ${toLow} Up Up m ${toThird} m w ${toSecond} . . . . . . m s`

// Opens the page in a tab of that browser. `setup` runs before the page does, at every load. A page
// that's framed can lose the focus and stay in view, and `run` is then in the page outside it.
export async function openPage(browser, setup = "", { isFramed = false } = {}) {
  const { call, run } = await newTab(browser)
  await call("Emulation.setDeviceMetricsOverride", {
    width: 1280, height: 800, deviceScaleFactor: 1, mobile: false,
  })
  await call("Emulation.setEmulatedMedia", {
    features: [{ name: "prefers-reduced-motion", value: "reduce" }],
  })
  await call("Page.addScriptToEvaluateOnNewDocument", { source: setup })

  const page = isFramed ? "frames[0]" : "window"
  const all = selector => `[...${page}.document.querySelectorAll("${selector}")]`
  const texts = selector => run(`${all(selector)}.map(it => it.textContent)`)
  const button = label => `${all("button")}.find(it => it.textContent.startsWith("${label}"))`

  const visit = path => call("Page.navigate", { url: origin + path })
  const drawn = () => until(async () => (await texts(".date"))?.length)

  async function load() {
    await run(`${page}.document.body.remove()`)
    await (isFramed ? run(`${page}.location.reload()`) : visit("/index.html"))
    await drawn()
  }

  async function click(label) {
    await until(() => run(`${button(label)}?.disabled === false`))
    await run(`${button(label)}.click()`)
  }

  // Presses each of these keys in turn, on the tree.
  const press = keys => run(`for (const key of "${keys}".split(" ")) {
    const event = { key: key.replace(/Up|Right/, "Arrow$&"), bubbles: true }
    ${page}.document.querySelector(".stage")
      .dispatchEvent(new ${page}.KeyboardEvent("keydown", event))
  }`)

  // The page objects to being left for as long as it has shapes to save.
  const saved = () =>
    until(() => run(`${page}.dispatchEvent(new Event("beforeunload", { cancelable: true }))`))

  // The gallery's count, once it has been read.
  const shapeCount = async () =>
    Number(await until(async () => (await texts("footer")).join().match(/Gallery \((\d+)/)?.[1]))

  // A frame is loaded twice, since `setup` may first have run in its blank document.
  if (isFramed) {
    await call("Emulation.setFocusEmulationEnabled", { enabled: true })
    await visit("/outside").then(drawn)
  }

  await load()
  return { call, run, texts, button, click, press, saved, shapeCount, reload: load }
}

// Passes up six cuts under five kinds of care, in each of the next ten seasons.
export async function hang300Shapes(tab) {
  for (let season = 0; season < 10; season++) {
    await tab.press("n")
    for (const care of ["Left", "Rich", "Right", "Lean", "Above"]) {
      await tab.click(care)
      await tab.press([1, 2, 3, 4, 5, 6].map(steps => `${"Up ".repeat(steps)}l`).join(" "))
    }
  }

  await tab.saved()
}
