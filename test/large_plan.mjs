#!/usr/bin/env node
// The largest plan there is, on the built site.
import assert from "node:assert/strict"
import { newBrowser, openPage, runTests } from "./chromium.mjs"

// Marks every branch of the saved tree, and gives the counts. Its ends are cut, and the rest wired.
const markEverything = `{
  const key = Object.keys(localStorage).find(it => it.endsWith("garden"))
  const garden = JSON.parse(localStorage[key])
  const parents = new Set(garden.tree.shoots.map(([, shoot]) => shoot.parent))
  const branches = garden.tree.shoots.map(([id]) => id).filter(id => id != 0)
  garden.plan = { marks: branches.map(id => [id, parents.has(id) ? { wire: 5 } : "cut"]) }
  localStorage[key] = JSON.stringify(garden)
  const wires = branches.filter(id => parents.has(id)).length;
  [branches.length - wires, wires]
}`

async function everyBranchOfAnOldTreeCanBeInOnePlan() {
  const tab = await openPage(await newBrowser())
  await tab.click("Rich")
  for (let season = 0; season < 176; season++) await tab.press("n")
  const [cuts, wires] = await tab.run(markEverything)
  assert.ok(cuts + wires > 500)

  // From here motion is welcome, so that the ghosts creep out and every cutting falls.
  await tab.call("Emulation.setEmulatedMedia", { features: [] })
  await tab.reload()
  const tally = `${cuts} cuts and ${wires} wires`
  assert.deepEqual(await tab.texts(".plan h2 span"), [`Your plan: ${tally}`])
  for (const key of ["Up", "w", ".", "Up", ",", "m"]) await tab.press(key)

  // It's passed up and marked again first, which has to give the same plan.
  const plan = await tab.texts(".plan")
  for (const step of ["Pass it up", "Had you carried out", "Mark it again"]) await tab.click(step)
  assert.deepEqual(await tab.texts(".plan"), plan)

  await tab.click("Carry out the plan")
  assert.match((await tab.texts(".facts"))[0], new RegExp(`· ${cuts} scars`))
  await tab.saved()
  await tab.reload()
  assert.equal(await tab.shapeCount(), 1)
  assert.deepEqual(await tab.texts(".gallery > p, .frame b"), [
    `Had you not carried out a plan of ${tally}`,
  ])
}

await runTests([everyBranchOfAnOldTreeCanBeInOnePlan])
