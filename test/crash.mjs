#!/usr/bin/env node
// Kills a real browser, and looks at what's left when it's opened again.
import assert from "node:assert/strict"
import { setTimeout as sleep } from "node:timers/promises"
import { scenario } from "./support/browser.mjs"

// The outline and color of each ring that she has grown, on one plate.
const rings = browser => browser.run(`[...document.querySelectorAll(".plate:first-child .ring")]
  .slice(0, -1).map(it => it.getAttribute("d") + it.getAttribute("fill"))`)

const shows = (browser, text) => browser.run(`document.body.innerText.includes(${JSON.stringify(text)})`)

async function crash(browser) {
  await sleep(2000)
  await browser.kill()
  await browser.open()
  await sleep(3000) // What the crash took comes back a moment after the page opens.
}

scenario("her newest rings outlast a killed browser", async browser => {
  await browser.open()
  for (const label of ["Hatch the egg", "Go into the garden", "Leave it to Edith till 1939"]) await browser.click(label)
  await browser.until(`document.querySelector("dialog h2")?.textContent == "Wilf Harker, evacuee"`)
  const grown = await rings(browser)
  assert.equal(grown.length, 13)
  await crash(browser)
  const left = await rings(browser)
  assert.equal(left.length, 13)
  assert.deepEqual(left, grown)
})

// The crash undoes her move, so for a moment the page opens on the old save alone.
scenario("an old save doesn't override the year that was lived just before a crash", async browser => {
  await browser.openOldSave()
  for (const label of ["Live 1950", "Skip ahead"]) await browser.click(label)
  await crash(browser)
  assert.ok(await shows(browser, "Tansy, with 24 rings"))
})

scenario("an old save doesn't undo a goodbye that came just before a crash", async browser => {
  await browser.openOldSave()
  for (const label of ["Start over", "Say goodbye"]) await browser.click(label)
  await crash(browser)
  assert.ok(await shows(browser, "Hatch the egg"))
})

scenario("a tortoise who was taken back just before a crash is there, and isn't offered again", async browser => {
  await browser.open()
  for (const label of ["Hatch the egg", "Go into the garden"]) await browser.click(label)
  await browser.setOldSaveAside()
  await browser.quit()
  await browser.open()
  for (const label of ["Take her back", "Say goodbye"]) await browser.click(label)
  await crash(browser)
  assert.ok(await shows(browser, "Tansy, with 23 rings:"))
  assert.ok(!(await shows(browser, "Take her back")))
})

// Unlike a page test's, a real browser that's full still takes a write that makes room.
scenario("a full browser opens an old save, keeps it, and can still part with her", async browser => {
  await browser.openOldSave()
  await browser.fillStorage()
  for (const label of ["Live 1950", "Skip ahead"]) await browser.click(label)
  await browser.open()
  await browser.until(`document.body.innerText.includes("Tansy, with 23 rings")`)
  for (const label of ["Start over", "Say goodbye"]) await browser.click(label)
  await crash(browser)
  assert.ok(await shows(browser, "Hatch the egg"))
})
