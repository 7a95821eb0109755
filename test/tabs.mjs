#!/usr/bin/env node
// Two real tabs, of which one is so busy that it hears late of all that happens.
import assert from "node:assert/strict"
import { setTimeout as sleep } from "node:timers/promises"
import { markTheThree, newBrowser, openPage, runTests, until } from "./chromium.mjs"

const mouse = (tab, type, x, y) => tab.call("Input.dispatchMouseEvent", {
  type, x, y, ...(type != "mouseMoved" && { button: "left", clickCount: 1 }),
})

async function stateOf(tab) {
  const [date, facts] = await tab.texts(".date, .facts")
  return [date, facts.match(/\d+ scars?/)[0], (await tab.texts(".plan li")).length]
}

// Sweeps the mouse over one tab's tree, and at once clicks a button in the other.
async function leavingABusyTabKeeps(marks, label, state, shapes) {
  const browser = await newBrowser()
  const [busy, other] = [await openPage(browser), await openPage(browser)]
  await other.press(`${"n ".repeat(52)}${marks}`.trim())
  const box = await other.run(`${other.button(label)}.getBoundingClientRect().toJSON()`)
  await busy.call("Page.bringToFront")
  await until(async () => `${await stateOf(busy)}` == `${await stateOf(other)}`)
  await busy.call("Emulation.setCPUThrottlingRate", { rate: 4 })

  const moves = []
  for (let i = 0; i < 8; i++) {
    moves.push(mouse(busy, "mouseMoved", 330 + 30 * i, 260))
    await sleep(16)
  }

  await other.call("Page.bringToFront")
  await mouse(other, "mousePressed", box.x + 20, box.y + 10)
  await sleep(100)
  await mouse(other, "mouseReleased", box.x + 20, box.y + 10)
  await Promise.all(moves)
  await busy.call("Emulation.setCPUThrottlingRate", { rate: 1 })
  await sleep(1000)

  for (const tab of [busy, other]) {
    await until(async () => await tab.shapeCount() == shapes)
    assert.deepEqual(await stateOf(tab), state)
  }

  await other.saved()
  await other.reload()
  assert.deepEqual([await stateOf(other), await other.shapeCount()], [state, shapes])
}

await runTests([
  () => leavingABusyTabKeeps(markTheThree, "Carry out", ["Autumn, year 20", "2 scars", 0], 1),
  () => leavingABusyTabKeeps("", "Wait for", ["Winter, year 20", "0 scars", 0], 0),
])
