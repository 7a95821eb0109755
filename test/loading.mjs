#!/usr/bin/env node
// Work that's done while the gallery is loading, which a page test is too slow to do.
import assert from "node:assert/strict"
import { newBrowser, openPage, runTests, toLow, toSecond } from "./chromium.mjs"

// While `sessionStorage.held` is set, this keeps the page's database busy, so it can't be read.
const holdDatabase = `{
  const open = indexedDB.open
  indexedDB.open = (...names) => {
    const request = open.apply(indexedDB, names)
    request.addEventListener("success", () => {
      const [name] = request.result.objectStoreNames
      const store = request.result.transaction(name, "readwrite").objectStore(name)
      const hold = () => { if (sessionStorage.held) store.count("").onsuccess = hold }
      hold()
    })
    return request
  }
}`

// Reloads the page, and does the work before the gallery has been read.
async function whileLoading(tab, work) {
  await tab.saved()
  await tab.run("sessionStorage.held = true")
  await tab.reload()
  await work()
  assert.match((await tab.texts("footer")).join(), /Gallery loading…/)
  await tab.run("delete sessionStorage.held")
  await tab.shapeCount()
}

// The caption of every shape, in order.
async function shapes(tab) {
  const count = await tab.shapeCount()
  while ((await tab.texts(".frame")).length < count) await tab.click("Show older shapes")
  return tab.texts(".frame")
}

async function expectShapes(tab, expected) {
  assert.deepEqual(await shapes(tab), expected)
  await tab.saved()
  await tab.reload()
  assert.deepEqual(await shapes(tab), expected)
}

// Hangs 300 shapes of later seasons, and then goes back to the first tree.
async function openWith300Shapes() {
  const tab = await openPage(await newBrowser(), holdDatabase)
  await tab.shapeCount()
  for (let season = 0; season < 10; season++) {
    await tab.press("n")
    for (const care of ["Left", "Rich", "Right", "Lean", "Above"]) {
      await tab.click(care)
      await tab.press([1, 2, 3, 4, 5, 6].map(steps => `${"Up ".repeat(steps)}l`).join(" "))
    }
  }

  await tab.saved()
  await tab.run("localStorage.clear()")
  await tab.reload()
  assert.equal(await tab.shapeCount(), 300)
  return tab
}

const caption = title => `${title}Japanese maple · Autumn, year 7`

async function decisionsGoInFrontOfALongGallery() {
  const tab = await openWith300Shapes()
  const others = await shapes(tab)
  await whileLoading(tab, () => tab.press(`${toLow} l w ${toSecond} . . . . . . l`))
  await expectShapes(tab, [...["Had you wired it", "Had you cut it"].map(caption), ...others])

  // The wire's shape is taken down, and the cut is passed up as a plan and marked again.
  for (const step of ["Had you wired it", "Take it down"]) await tab.click(step)
  await tab.press(`${toLow} m`)
  for (const step of ["Pass it up", "Had you cut it", "Mark it again"]) await tab.click(step)
  await whileLoading(tab, () => tab.click("Carry out the plan"))
  await expectShapes(tab, [caption("Had you not cut it"), ...others])
}

await runTests(decisionsGoInFrontOfALongGallery)
