#!/usr/bin/env node
// Kills the browser, and uses the page again before it has got back what the crash took.
import assert from "node:assert/strict"
import { cpSync, mkdirSync, writeFileSync } from "node:fs"
import { join } from "node:path"
import { test } from "node:test"
import { setTimeout as sleep } from "node:timers/promises"
import { Browser, newProfile, until } from "./helpers/chromium.mjs"

const savedStrokes = tab => tab.run(() => {
  const key = Object.keys(localStorage).find(key => key.endsWith("/design"))
  return key ? JSON.parse(localStorage[key]).strokes : []
})

// Gives the profile of a browser that was killed just after ten knots, at the third step, and the
// piece that it had.
async function crashAfterTenKnots() {
  const profile = newProfile()
  let browser = new Browser({ profile }), tab = await browser.newTab()
  await tab.visit()
  await tab.click("Wreath")
  await until("the wreath is saved", async () => (await savedStrokes(tab)).length > 0)
  const wreath = await savedStrokes(tab)
  await tab.settle()
  await browser.close()

  browser = new Browser({ profile })
  tab = await browser.newTab()
  await tab.visit()
  await tab.settle()
  for (let knot = 0; knot < 10; knot++) {
    await tab.draw([3 * knot, 0])
    await sleep(knot < 2 ? 3000 : 200)
  }

  for (const button of ["Sew it step by step", "Next", "Next"]) await tab.click(button)
  await sleep(1500)
  await tab.settle()
  const piece = await savedStrokes(tab)
  assert.equal(piece.length, wreath.length + 10)
  await browser.kill()
  return { profile, piece }
}

const crashed = await crashAfterTenKnots()

// Keeps every database busy, as a slow disk would, so that `act` is sure to come too early.
async function withSlowDisk(tab, act) {
  await tab.run(async () => {
    window.isBusy = true
    for (const { name } of await indexedDB.databases()) {
      const request = indexedDB.open(name)
      await new Promise(resolve => request.onsuccess = resolve)
      const [store] = request.result.objectStoreNames
      const files = request.result.transaction(store, "readwrite").objectStore(store)
      const keepBusy = () => { if (window.isBusy) files.count().onsuccess = keepBusy }
      keepBusy()
      request.result.close()
    }
  })
  await act()
  await tab.run(() => { window.isBusy = false })
}

// Does `act` as soon as the hoop is there, and has `check` look both before a reload and after it.
async function reopen({ act, check, slowdown }) {
  const profile = newProfile()
  cpSync(crashed.profile, profile, { recursive: true, filter: path => !path.includes("Singleton") })
  const browser = new Browser({ profile })
  try {
    // This tab shares the page's storage, and runs none of its code.
    const onlooker = await browser.newTab()
    await onlooker.load("/hoop.svg")
    assert((await savedStrokes(onlooker)).length < crashed.piece.length, "the crash took nothing")

    const tab = await browser.newTab()
    const visitAndAct = async () => {
      await tab.visit()
      await act(tab)
    }
    if (slowdown) {
      await tab.send("Emulation.setCPUThrottlingRate", { rate: slowdown })
      await visitAndAct()
      await tab.send("Emulation.setCPUThrottlingRate", { rate: 1 })
    } else {
      await withSlowDisk(onlooker, visitAndAct)
    }

    await tab.settle()
    await check(tab)
    await tab.visit()
    await tab.settle()
    await check(tab)
  } finally {
    await browser.kill()
  }
}

async function hasAllTenKnots(tab) {
  const strokes = await savedStrokes(tab)
  assert([0, 1].includes(strokes.length - crashed.piece.length), `${strokes.length} strokes`)
  assert.deepEqual(strokes.slice(0, crashed.piece.length), crashed.piece)
}

const tap = tab => tab.draw([0, -20])

test("a tap loses nothing", () => reopen({ act: tap, check: hasAllTenKnots }))

test("nor does one with the processor slowed six times", () => {
  return reopen({ act: tap, check: hasAllTenKnots, slowdown: 6 })
})

test("opening the steps loses neither a stroke nor the step", () => reopen({
  act: tab => tab.click("Sew it step by step"),
  check: async tab => {
    await hasAllTenKnots(tab)
    if (!await tab.has(".current")) await tab.click("Sew it step by step")
    assert.match((await tab.texts(".current h2"))[0], /^Step 3 of/)
  },
}))

test("starting over sets aside the whole piece, and no older one", () => reopen({
  act: tab => tab.click("Bare linen"),
  check: async tab => {
    await until("a piece is set aside", () => tab.has(".pieces li"))
    assert.equal((await tab.texts(".pieces li")).length, 1)
    await tab.click("Earlier piece 1")
    await tab.settle()
    await hasAllTenKnots(tab)
  },
}))

test("a browser that allows no storage can still be drawn in", async () => {
  const profile = newProfile()
  const blocked = { profile: { default_content_setting_values: { cookies: 2 } } }
  mkdirSync(join(profile, "Default"))
  writeFileSync(join(profile, "Default", "Preferences"), JSON.stringify(blocked))
  const browser = new Browser({ profile })
  try {
    const tab = await browser.newTab()
    await tab.visit()
    await assert.rejects(savedStrokes(tab), /SecurityError/)
    await tab.settle()
    await tap(tab)
    assert(await tab.has("[aria-label=Undo]:enabled"))
  } finally {
    await browser.kill()
  }
})
