#!/usr/bin/env node
// Kills a real browser, and looks at what's left when it's opened again.
import assert from "node:assert/strict"
import { test } from "node:test"
import { setTimeout as sleep } from "node:timers/promises"
import { withBrowser } from "./support/browser.mjs"

// The outline and color of each ring that she has grown, on one plate.
const rings = browser => browser.run(`[...document.querySelectorAll(".plate:first-child .ring")]
  .slice(0, -1).map(it => it.getAttribute("d") + it.getAttribute("fill"))`)

async function crash(browser) {
  await sleep(2000)
  await browser.kill()
  await browser.open()
  await sleep(3000) // What the crash took comes back a moment after the page opens.
}

test("her newest rings outlast a killed browser", { timeout: 120_000 }, () => withBrowser(async browser => {
  await browser.open()
  for (const label of ["Hatch the egg", "Go into the garden", "Leave it to Edith till 1939"]) await browser.click(label)
  await browser.until(`document.querySelector("dialog h2")?.textContent == "Wilf Harker, evacuee"`)
  const grown = await rings(browser)
  assert.equal(grown.length, 13)
  await crash(browser)
  const left = await rings(browser)
  assert.equal(left.length, 13)
  assert.deepEqual(left, grown)
}))
