#!/usr/bin/env node
// All that the gallery says as it's read, which is over too soon for a page test to see.
import assert from "node:assert/strict"
import { hang300Shapes, newBrowser, openPage, runTests, until } from "./chromium.mjs"

// Notes all that the gallery's button and wall say, however briefly.
const watchGallery = `
  var said = new Set()
  new MutationObserver(() => {
    const parts = [...document.querySelectorAll(".desk > footer > :first-child, .gallery > p")]
    if (parts.length) said.add(parts.map(it => it.textContent).join(" | "))
  }).observe(document, { subtree: true, childList: true, characterData: true })`

const loading = "Gallery loading… | The gallery is loading…"

const saidOnceRead = tab => until(async () => {
  const said = await tab.run("[...said]")
  return said.at(-1) != loading && said
})

async function theGalleryIsLoadingUntilItsRead() {
  const tab = await openPage(await newBrowser(), watchGallery)
  assert.deepEqual(await saidOnceRead(tab), [
    loading,
    "Gallery (0) | Each time you cut, wire or leave a branch, the future that you didn’t choose will hang here.",
  ])

  await hang300Shapes(tab)
  await tab.reload()
  assert.deepEqual(await saidOnceRead(tab), [loading, "Gallery (300)"])
}

async function aGalleryThatCantBeReadSaysSo() {
  const tab = await openPage(await newBrowser(), `${watchGallery}
    indexedDB.open = () => { throw new DOMException("Refused", "SecurityError") }`)
  assert.deepEqual(await saidOnceRead(tab), [
    loading,
    "Gallery unreadable | The gallery couldn’t be read.",
  ])
}

await runTests([theGalleryIsLoadingUntilItsRead, aGalleryThatCantBeReadSaysSo])
