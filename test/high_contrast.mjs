#!/usr/bin/env node
// In high contrast, light or dark, the buttons and caves are easy to read, and show if they're on.
import assert from "node:assert/strict"
import { withGame } from "./chromium.mjs"

// WCAG's least ratios, for text and for telling one state of a control from another.
const toRead = 4.5
const toTellApart = 3

// Runs in the page, and measures each button in a picture of the screen. Its `fill` is the contrast
// of its commonest color with the page's, and its `ink` is that of its faintest word or icon.
async function measureButtons(png) {
  const bytes = Uint8Array.from(atob(png), letter => letter.charCodeAt(0))
  const picture = await createImageBitmap(new Blob([bytes]))
  const pen = new OffscreenCanvas(picture.width, picture.height).getContext("2d")
  pen.drawImage(picture, 0, 0)

  const linear = byte => (byte <= 10 ? byte / 3294.6 : ((byte / 255 + 0.055) / 1.055) ** 2.4)
  const contrast = (a, b) => (Math.max(a, b) + 0.05) / (Math.min(a, b) + 0.05)
  function shadesIn({ x, y, width, height }) {
    const { data } = pen.getImageData(...[x, y, width, height].map(n => n * devicePixelRatio))
    const shades = Array.from({ length: data.length / 4 }, (_, i) => {
      const [red, green, blue] = [0, 1, 2].map(part => linear(data[4 * i + part]))
      return 0.2126 * red + 0.7152 * green + 0.0722 * blue
    })

    const byCount = [...Map.groupBy(shades, shade => shade)].sort((a, b) => b[1].length - a[1].length)
    return byCount.map(([shade]) => shade)
  }

  function inkOf(node) {
    const range = new Range()
    range.selectNode(node)
    const [paper, ...others] = shadesIn(range.getBoundingClientRect())
    return Math.max(1, ...others.map(shade => contrast(shade, paper)))
  }

  const labelsIn = node =>
    node.nodeName === "svg" || node.nodeValue?.trim() ? [node] : [...node.childNodes].flatMap(labelsIn)
  const [page] = shadesIn({ x: 0, y: 0, width: 2, height: 2 })
  const buttons = (document.querySelector("dialog") ?? document).querySelectorAll("button:not(.plain)")
  return [...buttons].map(button => ({
    name: button.ariaLabel ?? button.textContent,
    isOn: (button.ariaPressed ?? button.ariaSelected) === "true",
    fill: contrast(shadesIn(button.getBoundingClientRect())[0], page),
    ink: Math.min(...labelsIn(button).map(inkOf)),
  }))
}

async function faultsOf(tab) {
  await tab.waitUntil(() => document.getAnimations().every(fade => fade.playState !== "running"))
  const { data } = await tab.send("Page.captureScreenshot")
  return (await tab.run(measureButtons, data)).flatMap(({ name, isOn, fill, ink }) => [
    ...(ink >= toRead ? [] : [`${name} is hard to read`]),
    ...(fill >= toTellApart === isOn ? [] : [`${name} doesn't look ${isOn ? "on" : "off"}`]),
  ])
}

// These turn every switch on and off, choose each thing and cave, and bring up every other button.
const presses = [
  ...["Sound", "Sound", "Gem", "Cup", "Empty", "Pencil", "Pencil", "Tilt left", "Tilt to door"],
  ...["Den", "Vault", "Hall", "Abyss", "Nook", "Coin", "A1", "Hint", "Take it back"],
  ...["Hint", "Show me", "Hint", "Show me", "Hint", "Show me", "How to play"],
]

const faults = new Set()
for (const theme of ["light", "dark"]) {
  const media = { "forced-colors": "active", "prefers-color-scheme": theme }
  await withGame({ width: 1280, height: 800, media }, async tab => {
    // Each button is seen under the pointer, and after the next press, without it.
    for (const press of presses) {
      await tab.click(press)
      for (const fault of await faultsOf(tab)) faults.add(`${theme}: ${fault}`)
    }
  })
}

assert.deepEqual([...faults], [])
