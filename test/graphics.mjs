#!/usr/bin/env node
// Restarts the browser's graphics, which wipes every canvas and resets its pen.
import assert from "node:assert/strict"
import { test } from "node:test"
import { Browser, until } from "./helpers/chromium.mjs"

// These put the canvases on a GPU that's drawn in software, and keep them there after a crash.
const flags = [
  "--use-gl=angle",
  "--use-angle=swiftshader",
  "--enable-unsafe-swiftshader",
  "--ignore-gpu-blocklist",
  "--enable-gpu-rasterization",
  "--disable-gpu-process-crash-limit",
]

// Each canvas that matches, as the red, green and blue of a grid of 40 by 40 squares, over black.
// It reads a copy, since a canvas that's read often is taken off the GPU.
const pictures = (tab, selector) => tab.run(selector => {
  return [...document.querySelectorAll(selector)].map(canvas => {
    const pen = new OffscreenCanvas(40, 40).getContext("2d", { willReadFrequently: true })
    pen.fillRect(0, 0, 40, 40)
    pen.imageSmoothingQuality = "high"
    pen.drawImage(canvas, 0, 0, 40, 40)
    return [...pen.getImageData(0, 0, 40, 40).data].filter((_, i) => i % 4 < 3)
  })
}, selector)

async function restartGraphics(browser, tab) {
  await tab.run(() => {
    window.isRestored = false
    addEventListener("contextrestored", () => { window.isRestored = true }, { capture: true })
  })
  await browser.send("Browser.crashGpuProcess")
  await until("the graphics are back", () => tab.run(() => {
    const pens = [...document.querySelectorAll("canvas")].map(canvas => canvas.getContext("2d"))
    return window.isRestored && !pens.some(pen => pen.isContextLost())
  }))
  await tab.settle()
}

// A canvas that has been given back may round a color the other way.
const differs = (a, b) => a.some((part, i) => Math.abs(part - b[i]) > 1)

async function expectPictures(tab, selector, wanted) {
  const found = await pictures(tab, selector)
  assert.equal(found.length, wanted.length)
  assert.deepEqual([...found.keys()].filter(i => differs(found[i], wanted[i])), [])
}

async function withSprig(use) {
  const browser = new Browser({ flags })
  try {
    const tab = await browser.newTab()
    await tab.visit()
    await tab.settle()
    await use(browser, tab)
  } finally {
    await browser.kill()
  }
}

test("the hoop comes back as it was, and a leaf lies where it's drawn", () => {
  return withSprig(async (browser, tab) => {
    const sprig = await pictures(tab, ".front canvas")
    await tab.draw([0, 40], [30, 50])
    await tab.settle()
    const withLeaf = await pictures(tab, ".front canvas")
    assert(differs(withLeaf[1], sprig[1]))
    await tab.click("Undo")

    await restartGraphics(browser, tab)
    await expectPictures(tab, ".front canvas", sprig)
    await tab.draw([0, 40], [30, 50])
    await tab.settle()
    await expectPictures(tab, ".front canvas", withLeaf)
  })
})

// The earlier pieces are hidden while the back is up, and the front is turned away.
test("every canvas comes back, with the back up at step 20, whether or not it's in view", () => {
  return withSprig(async (browser, tab) => {
    await tab.draw([0, 60])
    await tab.click("Sprig")
    await until("the earlier piece is listed", () => tab.has(".pieces li"))
    await tab.run(() => document.querySelector(".pieces").scrollIntoView())
    await until("it has a picture", () => tab.has(".pieces canvas"))
    await tab.click("Flip to the back")
    await tab.click("Sew it step by step")
    await tab.run(() => document.querySelector("#step-19").click())
    await tab.settle()
    assert.deepEqual(await tab.texts(".current h2"), ["Step 20 of 49"])
    const before = await pictures(tab, "canvas")
    assert(before.every(picture => picture.some(part => part > 0)), "a canvas is blank")

    await restartGraphics(browser, tab)
    await expectPictures(tab, "canvas", before)
  })
})
