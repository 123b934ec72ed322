#!/usr/bin/env node
// When the browser's graphics restart, every picture comes back by itself, as it was.
import assert from "node:assert/strict"
import { withGame } from "./chromium.mjs"

// Only an accelerated canvas is lost. These give it a GPU that's drawn in software.
const flags = [
  "--enable-gpu",
  "--use-gl=angle",
  "--use-angle=swiftshader",
  "--enable-unsafe-swiftshader",
  "--ignore-gpu-blocklist",
  "--enable-gpu-rasterization",
]

// A digest of each canvas's pixels. They're read from a copy, since a browser stops accelerating a
// canvas that's read itself.
function pictures(tab) {
  return tab.run(async () => {
    const found = []
    for (const canvas of document.querySelectorAll("canvas")) {
      const pen = new OffscreenCanvas(canvas.width, canvas.height).getContext("2d")
      pen.drawImage(canvas, 0, 0)
      const { data } = pen.getImageData(0, 0, canvas.width, canvas.height)
      const digest = new Uint32Array(await crypto.subtle.digest("SHA-256", data))[0]
      const name = canvas.id || canvas.parentElement.textContent
      found.push(`${name}: ${data.some(byte => byte > 0) ? digest : "blank"}`)
    }

    return found
  })
}

async function expectPicturesBack(tab, browser) {
  const before = await pictures(tab)
  await tab.run(() => {
    window.stillLost = new Set(document.querySelectorAll("canvas"))
    addEventListener("contextrestored", event => stillLost.delete(event.target), { capture: true })
  })

  await browser("Browser.crashGpuProcess")
  await tab.waitUntil(() => stillLost.size === 0)
  assert.deepEqual(await pictures(tab), before)
}

await withGame({ width: 390, height: 800, flags }, async (tab, browser) => {
  await tab.click("Den", "Cup", "B1", "Pencil", "Gem", "A2", "Chalk row 4")
  assert.deepEqual(await tab.floor(), ["B1: cup", "A2: undecided, marked gem"])
  await expectPicturesBack(tab, browser)
  await tab.click("Undo")
  assert.deepEqual(await tab.floor(), ["B1: cup"])
})

// Between them, these screens have every kind of picture that the page draws.
const screens = [
  ["Abyss", "G7", "Hint", "Tilt left"],
  ["Hint", "How to play"],
  ["Hint", "Show me", "Hint", "Show me", "Hint", "Show me"],
]

for (const presses of screens) {
  await withGame({ width: 1280, height: 800, flags }, async (tab, browser) => {
    await tab.click(...presses)
    for (let restart = 0; restart < 2; restart++) await expectPicturesBack(tab, browser)
  })
}
