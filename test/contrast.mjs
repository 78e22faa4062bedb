#!/usr/bin/env node
// In high contrast, the browser replaces the page's colors with the theme's.
import assert from "node:assert/strict"
import { after, test } from "node:test"
import { Browser } from "./helpers/chromium.mjs"

const browser = new Browser()
after(() => browser.kill())

async function openIn(media) {
  const tab = await browser.newTab()
  await tab.setMedia(media)

  // The window is tall enough that no list scrolls.
  await tab.send("Emulation.setDeviceMetricsOverride", {
    width: 1300, height: 3000, deviceScaleFactor: 1, mobile: false,
  })
  await tab.visit()
  return tab
}

const highContrast = theme => ({ "forced-colors": "active", "prefers-color-scheme": theme })

// The average color that's on the screen for each match, between two shares of the way across it.
async function colorsOf(tab, selector, from, to) {
  await tab.settle()
  const { data } = await tab.send("Page.captureScreenshot")
  return tab.run(async (data, selector, from, to) => {
    const bytes = Uint8Array.from(atob(data), it => it.charCodeAt(0))
    const screen = await createImageBitmap(new Blob([bytes]))
    const pen = new OffscreenCanvas(screen.width, screen.height).getContext("2d")
    pen.drawImage(screen, 0, 0)
    return [...document.querySelectorAll(selector)].map(element => {
      const { x, y, width, height } = element.getBoundingClientRect()
      const across = Math.ceil(width * (to - from))
      const { data } = pen.getImageData(x + width * from, y + height / 3, across, height / 3)
      const sums = [0, 1, 2].map(part => data.reduce((sum, it, i) => sum + (i % 4 === part) * it, 0))
      return sums.map(sum => Math.round(4 * sum / data.length))
    })
  }, data, selector, from, to)
}

const bobbins = tab => colorsOf(tab, ".bobbin", 0.2, 0.8)

for (const theme of ["dark", "light"]) {
  test(`with a ${theme} theme, the 18 threads to pick from have 18 colors`, async () => {
    const colors = await bobbins(await openIn(highContrast(theme)))
    assert.equal(new Set(colors.map(String)).size, 18)
  })
}
