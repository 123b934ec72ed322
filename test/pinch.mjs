#!/usr/bin/env node
// A pinch on the board zooms the page, which a page test can't see.
import assert from "node:assert/strict"
import { withGame } from "./chromium.mjs"

async function touch(tab, type, touchPoints) {
  await tab.send("Input.dispatchTouchEvent", { type, touchPoints })
  await tab.settle()
}

async function spread(tab, first, second) {
  const fingers = step => [
    { id: 1, x: first.x + step * Math.sign(first.x - second.x), y: first.y },
    { id: 2, x: second.x + step * Math.sign(second.x - first.x), y: second.y },
  ]

  await touch(tab, "touchStart", fingers(0).slice(0, 1))
  await touch(tab, "touchStart", fingers(0))
  for (let step = 10; step <= 60; step += 10) await touch(tab, "touchMove", fingers(step))
  await touch(tab, "touchEnd", [])
}

for (const [first, second] of [["C4", "E4"], ["D4", "Chalk row 4"]]) {
  await withGame({ width: 390, height: 800 }, async tab => {
    await tab.click("Abyss", "B1", "C4")
    await spread(tab, await tab.middleOf(first), await tab.middleOf(second))
    assert.ok((await tab.run(() => visualViewport.scale)) > 1.2, "the page has zoomed")
    assert.deepEqual(await tab.floor(), ["B1: coin", "C4: coin"])

    // One finger still plays on the zoomed floor.
    const { x, y } = await tab.middleOf("A4")
    const seen = await tab.run(() => [visualViewport.offsetLeft, visualViewport.offsetTop])
    await touch(tab, "touchStart", [{ x: x - seen[0], y: y - seen[1] }])
    await touch(tab, "touchEnd", [])
    assert.deepEqual(await tab.floor(), ["B1: coin", "A4: coin", "C4: coin"])
  })
}
