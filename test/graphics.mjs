#!/usr/bin/env node
// Restarts Chromium's graphics under the page, which wipes every canvas.
import assert from "node:assert/strict"
import { isDeepStrictEqual } from "node:util"
import { newBrowser, openPage, runTests, send, toLow, toSecond, toThird, until } from "./chromium.mjs"

const countRestorations = `var restored = 0
  addEventListener("contextrestored", () => restored++, { capture: true })`

// A hash of each canvas that can be seen. It's of a copy, since Chromium takes a canvas off the GPU
// if it's often read.
const pictures = `[...document.querySelectorAll("canvas")]
  .filter(canvas => canvas.checkVisibility({ opacityProperty: true }))
  .map(canvas => {
    const pen = new OffscreenCanvas(canvas.width, canvas.height).getContext("2d")
    pen.drawImage(canvas, 0, 0)
    const { data } = pen.getImageData(0, 0, canvas.width, canvas.height)
    const hash = data.reduce((hash, byte) => Math.imul(hash, 31) + byte | 0, 0)
    return (canvas.ariaLabel ?? canvas.className) + " " + hash
  })`

async function expectAllBackAfterRestart(tab) {
  const look = () => tab.run(`[${pictures}, document.body.innerText]`)
  for (let frame = 0; frame < 5; frame++) {
    await tab.call("Runtime.evaluate", {
      expression: "new Promise(requestAnimationFrame)", awaitPromise: true,
    })
  }

  const before = await look()
  await tab.run("restored = 0")
  await send("Browser.crashGpuProcess")
  await until(() => tab.run("restored > 0"))

  // The canvases aren't all given back at once.
  await until(async () => isDeepStrictEqual(await look(), before))
    .catch(async () => assert.deepEqual(await look(), before))
}

async function theTreeAndItsShapesComeBack() {
  const tab = await openPage(await newBrowser(), countRestorations)
  await tab.press(`${toLow} l ${toThird} m ${toSecond}`)
  await expectAllBackAfterRestart(tab)
  await tab.click("Had you cut it")
  await expectAllBackAfterRestart(tab)
}

// With a bend in hand and the slider moved, which have to stay as they are.
async function soDoesEveryCanvasOfEveryDialog() {
  const tab = await openPage(await newBrowser(), countRestorations)
  await tab.press(`${toLow} Enter w ${toSecond} . . .`)
  await tab.run(`{
    const slider = document.querySelector(".futures input")
    slider.value = 5
    slider.dispatchEvent(new Event("input", { bubbles: true }))
  }`)
  for (const [open, close] of [["Enlarge", "Close"], ["New tree", "Keep"], ["Had you", "Close"]]) {
    await tab.click(open)
    await expectAllBackAfterRestart(tab)
    await tab.click(close)
  }

  assert.deepEqual(await tab.texts(".futures h2"), ["In 1 year and 1 season"])
}

await runTests([theTreeAndItsShapesComeBack, soDoesEveryCanvasOfEveryDialog], [
  "--enable-gpu", "--ignore-gpu-blocklist", "--enable-gpu-rasterization", "--use-gl=angle",
  "--use-angle=swiftshader", "--enable-unsafe-swiftshader", "--disable-gpu-process-crash-limit",
])
