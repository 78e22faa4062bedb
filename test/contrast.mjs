#!/usr/bin/env node
// In high contrast, the browser replaces the page's colors with the theme's.
import assert from "node:assert/strict"
import { after, test } from "node:test"
import { Browser } from "./helpers/chromium.mjs"

const browser = new Browser()
after(() => browser.kill())

async function openIn(media) {
  const tab = await browser.newTab()
  await tab.setMedia(media)

  // The window is tall enough that no list scrolls.
  await tab.send("Emulation.setDeviceMetricsOverride", {
    width: 1300, height: 3000, deviceScaleFactor: 1, mobile: false,
  })
  await tab.visit()
  return tab
}

const highContrast = theme => ({ "forced-colors": "active", "prefers-color-scheme": theme })

// The average color that's on the screen for each match, between two shares of the way across it.
async function colorsOf(tab, selector, from, to) {
  await tab.settle()
  const { data } = await tab.send("Page.captureScreenshot")
  return tab.run(async (data, selector, from, to) => {
    const bytes = Uint8Array.from(atob(data), it => it.charCodeAt(0))
    const screen = await createImageBitmap(new Blob([bytes]))
    const pen = new OffscreenCanvas(screen.width, screen.height).getContext("2d")
    pen.drawImage(screen, 0, 0)
    return [...document.querySelectorAll(selector)].map(element => {
      const { x, y, width, height } = element.getBoundingClientRect()
      const across = Math.ceil(width * (to - from))
      const { data } = pen.getImageData(x + width * from, y + height / 3, across, height / 3)
      const sums = [0, 1, 2].map(part => data.reduce((sum, it, i) => sum + (i % 4 === part) * it, 0))
      return sums.map(sum => Math.round(4 * sum / data.length))
    })
  }, data, selector, from, to)
}

const bobbins = tab => colorsOf(tab, ".bobbin", 0.2, 0.8)

// Each panel, how to get there from the one before, and how many bobbins it has for the sprig.
const panels = [
  { name: "the workbox", buttons: [], count: 18 },
  { name: "the table", buttons: ["Flip to the back", "Follow Poppy"], count: 15 },
  { name: "the steps", buttons: ["Sew it step by step"], count: 50 },
]

// Gives what `look` finds on each panel.
async function onEachPanel(media, look) {
  const tab = await openIn(media)
  const found = []
  for (const { buttons } of panels) {
    for (const button of buttons) await tab.click(button)
    found.push(await look(tab))
  }

  return found
}

// This is the ratio that the web's guidelines for accessibility use.
function contrast(...colors) {
  const linear = part => part <= 10 ? part / 3294.6 : ((part / 255 + 0.055) / 1.055) ** 2.4
  const lights = colors.map(([r, g, b]) => 0.2126 * linear(r) + 0.7152 * linear(g) + 0.0722 * linear(b))
  return (Math.max(...lights) + 0.05) / (Math.min(...lights) + 0.05)
}

const usualBobbins = await onEachPanel({}, bobbins)

for (const theme of ["dark", "light"]) {
  test(`with a ${theme} theme, the 18 threads to pick from have 18 colors`, async () => {
    const colors = await bobbins(await openIn(highContrast(theme)))
    assert.equal(new Set(colors.map(String)).size, 18)
  })

  test(`with a ${theme} theme, every bobbin has its usual color`, async () => {
    const found = await onEachPanel(highContrast(theme), bobbins)
    for (const [panel, { name, count }] of panels.entries()) {
      assert.equal(found[panel].length, count)

      // Borders move a bobbin's stripes and shine by a pixel or so.
      const wrong = found[panel].filter((color, i) => {
        return color.some((part, j) => Math.abs(part - usualBobbins[panel][i][j]) > 12)
      })
      assert.equal(wrong.length, 0, `${wrong.length} bobbins in ${name} have another color`)
    }
  })

  test(`with a ${theme} theme, whatever is picked stands out`, async () => {
    const ground = theme === "dark" ? [0, 0, 0] : [255, 255, 255]
    const picked = "[aria-pressed=true], [aria-current=step]"
    const found = await onEachPanel(highContrast(theme), tab => colorsOf(tab, picked, 0.93, 0.94))
    for (const [panel, { name }] of panels.entries()) {
      const least = Math.min(...found[panel].map(color => contrast(color, ground)))
      assert(found[panel].length > 0 && least >= 3, `the contrast in ${name} is ${least.toFixed(1)}`)
    }
  })
}
