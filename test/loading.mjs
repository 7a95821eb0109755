#!/usr/bin/env node
// Work that's done while the gallery is loading, which a page test is too slow to do.
import assert from "node:assert/strict"
import { setTimeout as sleep } from "node:timers/promises"
import {
  hang300Shapes, newBrowser, openPage, runTests, toLow, toSecond, toThird, until,
} from "./chromium.mjs"

// While `sessionStorage.held` is set, this keeps the page's database busy, so it can't be read.
const holdDatabase = `{
  const open = indexedDB.open
  indexedDB.open = (...names) => {
    const request = open.apply(indexedDB, names)
    request.addEventListener("success", () => {
      const [name] = request.result.objectStoreNames
      const store = request.result.transaction(name, "readwrite").objectStore(name)
      const hold = () => { if (sessionStorage.held) store.count("").onsuccess = hold }
      hold()
    })
    return request
  }
}`

// Reloads the page, and does the work before the gallery has been read.
async function whileLoading(tab, work) {
  await tab.saved()
  await tab.run("sessionStorage.held = true")
  await tab.reload()
  await work()
  assert.match((await tab.texts("footer")).join(), /Gallery loading…/)
  await tab.run("delete sessionStorage.held")
  await tab.shapeCount()
}

// The caption of every shape, in order.
async function shapes(tab) {
  const count = await tab.shapeCount()
  while ((await tab.texts(".frame")).length < count) await tab.click("Show older shapes")
  return tab.texts(".frame")
}

async function expectShapes(tab, expected) {
  assert.deepEqual(await shapes(tab), expected)
  await tab.saved()
  await tab.reload()
  assert.deepEqual(await shapes(tab), expected)
}

// Hangs 300 shapes of later seasons, and then goes back to the first tree.
async function openWith300Shapes() {
  const tab = await openPage(await newBrowser(), holdDatabase)
  await tab.shapeCount()
  await hang300Shapes(tab)
  await tab.run("localStorage.clear()")
  await tab.reload()
  assert.equal(await tab.shapeCount(), 300)
  return tab
}

const caption = title => `${title}Japanese maple · Autumn, year 7`

async function decisionsGoInFrontOfALongGallery() {
  const tab = await openWith300Shapes()
  const others = await shapes(tab)
  await whileLoading(tab, () => tab.press(`${toLow} l w ${toSecond} . . . . . . l`))
  await expectShapes(tab, [...["Had you wired it", "Had you cut it"].map(caption), ...others])

  // The wire's shape is taken down, and the cut is passed up as a plan and marked again.
  for (const step of ["Had you wired it", "Take it down"]) await tab.click(step)
  await tab.press(`${toLow} m`)
  for (const step of ["Pass it up", "Had you cut it", "Mark it again"]) await tab.click(step)
  await whileLoading(tab, () => tab.click("Carry out the plan"))
  await expectShapes(tab, [caption("Had you not cut it"), ...others])
}

const slowClock = `{
  const now = Date.now
  Date.now = () => now() - (sessionStorage.hoursSlow ?? 0) * 3600e3
}`

// Each of these ends a cut or bend that's in hand. Most pass it up, so that it's often done later.
const endings = [
  tab => tab.press("l"),
  tab => tab.press("l").then(() => tab.click("Rich")),
  tab => tab.press("l").then(() => tab.click("Left")),
  tab => tab.press(`m Escape s ${toThird} Up m`).then(() => tab.click("Pass it up")),
  tab => tab.press(`m Escape s ${toThird} Up m`).then(() => tab.click("Carry out the plan")),
  tab => tab.press("Enter"),
  tab => tab.press("n"),
]

async function plant(tab) {
  for (const step of ["New tree", "Black pine", "Plant it"]) await tab.click(step)
}

const planted = tab => until(async () => (await tab.texts(".facts"))[0].startsWith("Black pine"))

// Two keepers make the same decisions, a few at each visit, and only one waits for the gallery.
async function hurryingMakesNoDifference(seed) {
  const pick = list => list[(seed = seed * 48271 % 2147483647) % list.length]
  const open = async () => openPage(await newBrowser(), holdDatabase + slowClock)
  const [patient, hurried] = [await open(), await open()]
  for (let visit = 1; visit <= 5; visit++) {
    const holds = [`Escape s ${toLow} Up`, `Escape w ${toSecond} .`]
    const moves = [1, 2, 3].map(() => [pick(holds), pick(endings)])
    const decide = async tab => {
      for (const [hold, end] of moves) await tab.press(hold).then(() => end(tab))
      if (visit == 5) await plant(tab)
    }

    await hurried.run(`sessionStorage.hoursSlow = ${pick([0, 1])}`)
    await whileLoading(hurried, () => decide(hurried))
    await patient.shapeCount()
    await decide(patient)
    if (visit == 5) for (const tab of [patient, hurried]) await planted(tab)
    assert.deepEqual(await shapes(hurried), await shapes(patient))
  }

  await expectShapes(hurried, await shapes(patient))
}

// This gallery takes longer to read than a save is allowed to, and the tree is cut meanwhile.
async function plantingWaitsForASlowGallery() {
  const tab = await openPage(await newBrowser(), holdDatabase)
  await whileLoading(tab, async () => {
    await plant(tab)
    await tab.press(`${toLow} Enter`)
    await sleep(6000)
  })

  await planted(tab)
  await expectShapes(tab, ["The tree you gave up", "Had you not cut it"].map(caption))
}

await runTests([
  decisionsGoInFrontOfALongGallery,
  ...[1, 2, 3].map(seed => () => hurryingMakesNoDifference(seed)),
  plantingWaitsForASlowGallery,
])
