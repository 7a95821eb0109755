#!/usr/bin/env node
// Tries the built site in a real Chromium, for what a page test can't do or see. The page is in a
// frame, so that it can lose the focus and stay in view.
import assert from "node:assert/strict"
import { setTimeout as sleep } from "node:timers/promises"
import { newBrowser, newTab, origin, runTests } from "./chromium.mjs"

// Opens the page in a browser of its own, whose clock is ahead by the outer page's `hours`.
// `setup` runs before the page does.
async function open(setup = "") {
  const { call, run } = await newTab(await newBrowser())
  await call("Emulation.setFocusEmulationEnabled", { enabled: true })
  await call("Page.addScriptToEvaluateOnNewDocument", {
    source: `var hours = 0; { const now = Date.now; Date.now = () => now() + top.hours * 3600e3 }
      ${setup}`,
  })
  await call("Page.navigate", { url: `${origin}/outside` })

  // This waits until the page has such an element.
  async function text(selector) {
    const found = await run(`frames[0].document.querySelector("${selector}").textContent`)
    return found ?? sleep(50).then(() => text(selector))
  }

  async function reload() {
    await run("frames[0].document.body.remove(); frames[0].location.reload()")
    await text(".date")
  }

  // The first time, `setup` may have run in the frame's blank document.
  await text(".date")
  await reload()
  return { run, text, reload }
}

const pressOnTree = (run, key) => run(`frames[0].document.querySelector(".stage")
  .dispatchEvent(new frames[0].KeyboardEvent("keydown", { key: "${key}", bubbles: true }))`)

async function losingTheFocusIsBeingAway() {
  const { run, text, reload } = await open()
  for (const [stay, away, season] of [[0, 4, "Autumn"], [20, 1, "Autumn"], [0, 1.5, "Winter"]]) {
    await run("frames[0].focus()")
    await run(`hours += ${stay}`)
    await run(`document.querySelector("button").focus()`)
    await run(`hours += ${away}`)
    assert.equal(await text(".date"), "Autumn, year 7")
    await run("frames[0].focus()")
    assert.equal(await text(".date"), `${season}, year 7`)
  }

  // Opening the page isn't a return until it has the focus.
  await run(`document.querySelector("button").focus()`)
  await run("hours += 6")
  await reload()
  assert.equal(await text(".date"), "Winter, year 7")
  await run("frames[0].focus()")
  assert.equal(await text(".date"), "Spring, year 8")
}

async function theClickThatBringsSeasonsDoesntCarryOutThePlan() {
  const { run, text } = await open()
  const carryOut = `frames[0].document.querySelector(".plan-decision .primary")`
  await run("frames[0].focus()")
  for (const key of ["ArrowUp", "m"]) await pressOnTree(run, key)
  await run(`document.querySelector("button").focus()`)
  await run("hours += 6")
  await run(`frames[0].focus(); setTimeout(() => { ${carryOut}.click(); window.hasClicked = true })`)
  while (!await run("window.hasClicked")) await sleep(50)
  assert.equal(await text(".date"), "Winter, year 7")
  assert.match(await text(".facts"), /· 0 scars/)
  while (await run(`${carryOut}.disabled`)) await sleep(50)
  await run(`${carryOut}.click()`)
  assert.match(await text(".facts"), /· 1 scar/)
}

// Notes all that the gallery's button and wall say, however briefly.
const watchGallery = `
  var said = new Set()
  new MutationObserver(() => {
    const parts = [...document.querySelectorAll(".desk > footer > :first-child, .gallery > p")]
    if (parts.length) said.add(parts.map(it => it.textContent).join(" | "))
  }).observe(document, { subtree: true, childList: true, characterData: true })`

const loading = "Gallery loading… | The gallery is loading…"

async function saidOnceRead(run) {
  const said = await run("[...frames[0].said]")
  return said.at(-1) == loading ? sleep(50).then(() => saidOnceRead(run)) : said
}

// Passes up five cuts under each of six kinds of care, and waits for the next season.
const passUpThirty = `{
  const find = selector => frames[0].document.querySelectorAll(selector)
  const press = key =>
    find(".stage")[0].dispatchEvent(new frames[0].KeyboardEvent("keydown", { key, bubbles: true }))
  for (const sun of find("[aria-labelledby=sun] button"))
    for (const feed of find("[aria-labelledby=feed] button"))
      for (let steps = 1; steps <= 5; steps++) {
        sun.click()
        feed.click()
        for (const key of [...Array(steps).fill("ArrowUp"), "l"]) press(key)
      }
  press("n")
}`

// The page objects to being left for as long as it has shapes to save.
const isSaved = `frames[0].dispatchEvent(new Event("beforeunload", { cancelable: true }))`

async function theGalleryIsLoadingUntilItsRead() {
  const { run, reload } = await open(watchGallery)
  assert.deepEqual(await saidOnceRead(run), [
    loading,
    "Gallery (0) | Each time you cut, wire or leave a branch, the future that you didn’t choose will hang here.",
  ])

  for (let season = 0; season < 10; season++) await run(passUpThirty)
  while (!await run(isSaved)) await sleep(50)
  await reload()
  assert.deepEqual(await saidOnceRead(run), [loading, "Gallery (300)"])
}

async function aGalleryThatCantBeReadSaysSo() {
  const { run } = await open(`${watchGallery}
    indexedDB.open = () => { throw new DOMException("Refused", "SecurityError") }`)
  assert.deepEqual(await saidOnceRead(run), [
    loading,
    "Gallery unreadable | The gallery couldn’t be read.",
  ])
}

// Marks every branch of the saved tree, and gives the counts. Its ends are cut, and the rest wired.
const markEverything = `{
  const key = Object.keys(localStorage).find(it => it.endsWith("garden"))
  const garden = JSON.parse(localStorage[key])
  const parents = new Set(garden.tree.shoots.map(([, shoot]) => shoot.parent))
  const branches = garden.tree.shoots.map(([id]) => id).filter(id => id != 0)
  garden.plan = { marks: branches.map(id => [id, parents.has(id) ? { wire: 5 } : "cut"]) }
  localStorage[key] = JSON.stringify(garden)
  const wires = branches.filter(id => parents.has(id)).length;
  [branches.length - wires, wires]
}`

async function everyBranchOfAnOldTreeCanBeInOnePlan() {
  const { run, text, reload } = await open(watchGallery)
  await run(`frames[0].document.querySelector("[aria-labelledby=feed] :last-child").click()`)
  for (let season = 0; season < 176; season++) await pressOnTree(run, "n")
  const [cuts, wires] = await run(markEverything)
  assert.ok(cuts + wires > 500)
  await reload()
  assert.equal(await text(".plan h2 span"), `Your plan: ${cuts} cuts and ${wires} wires`)
  for (const key of ["ArrowUp", "w", ".", "ArrowUp", ",", "m"]) await pressOnTree(run, key)

  // It's passed up and marked again first, which has to give the same plan.
  const plan = await text(".plan")
  for (const button of [".plan-decision button", ".frame", "dialog .primary"]) {
    await text(button)
    await run(`frames[0].document.querySelector("${button}").click()`)
  }
  assert.equal(await text(".plan"), plan)

  await run(`frames[0].document.querySelector(".plan-decision .primary").click()`)
  assert.match(await text(".facts"), new RegExp(`· ${cuts} scars`))
  while (!await run(isSaved)) await sleep(50)
  await reload()
  assert.equal((await saidOnceRead(run)).at(-1), "Gallery (1)")
  assert.match(await text(".frame b"), new RegExp(`${cuts} cuts and ${wires} wires`))
}

await runTests([
  losingTheFocusIsBeingAway,
  theClickThatBringsSeasonsDoesntCarryOutThePlan,
  theGalleryIsLoadingUntilItsRead,
  aGalleryThatCantBeReadSaysSo,
  everyBranchOfAnOldTreeCanBeInOnePlan,
])
