#!/usr/bin/env node
// A window that loses the focus and stays in view, which a page test has no step for.
import assert from "node:assert/strict"
import { newBrowser, openPage, runTests, until } from "./chromium.mjs"

// The page's clock is ahead by the outer page's `hours`.
const fastClock = `var hours = 0
  { const now = Date.now; Date.now = () => now() + top.hours * 3600e3 }`

const openFramed = async () => openPage(await newBrowser(), fastClock, { isFramed: true })
const come = "frames[0].focus()"
const leave = `document.querySelector("button").focus()`

async function losingTheFocusIsBeingAway() {
  const { run, texts, reload } = await openFramed()
  for (const [stay, away, season] of [[0, 4, "Autumn"], [20, 1, "Autumn"], [0, 1.5, "Winter"]]) {
    for (const step of [come, `hours += ${stay}`, leave, `hours += ${away}`]) await run(step)
    assert.deepEqual(await texts(".date"), ["Autumn, year 7"])
    await run(come)
    assert.deepEqual(await texts(".date"), [`${season}, year 7`])
  }

  // Opening the page isn't a return until it has the focus.
  for (const step of [leave, "hours += 6"]) await run(step)
  await reload()
  assert.deepEqual(await texts(".date"), ["Winter, year 7"])
  await run(come)
  assert.deepEqual(await texts(".date"), ["Spring, year 8"])
}

async function theClickThatBringsSeasonsDoesntCarryOutThePlan() {
  const { run, texts, button, click, press } = await openFramed()
  await run(come)
  await press("Up m")
  for (const step of [leave, "hours += 6"]) await run(step)
  await run(`${come}; setTimeout(() => { ${button("Carry out")}.click(); window.hasClicked = true })`)
  await until(() => run("window.hasClicked"))
  assert.deepEqual(await texts(".date"), ["Winter, year 7"])
  assert.match((await texts(".facts"))[0], /· 0 scars/)
  await click("Carry out")
  assert.match((await texts(".facts"))[0], /· 1 scar/)
}

await runTests([losingTheFocusIsBeingAway, theClickThatBringsSeasonsDoesntCarryOutThePlan])
