#!/usr/bin/env node
// A real browser that refuses to keep her.
import assert from "node:assert/strict"
import { scenario } from "./support/browser.mjs"
import { saveWithRings } from "./support/saves.mjs"

const sign = `document.querySelector(".visit .unsaved")?.innerText.includes("Tansy isn't saved")`

scenario("with site data blocked, the sign is there in 1927 and in 1940", async browser => {
  browser.blockSiteData()
  await browser.open()
  await assert.rejects(browser.run("localStorage"), /SecurityError/)
  for (const label of ["Hatch the egg", "Go into the garden"]) await browser.click(label)
  await browser.until(sign)
  for (const label of ["Leave it to Edith till 1939", "Go into the garden"]) await browser.click(label)
  await browser.until(`document.querySelector("hgroup h2").textContent == "1940" && ${sign}`)
})

scenario("the sign comes when the browser fills, and goes when room is made", async browser => {
  await browser.open()
  for (const label of ["Hatch the egg", "Go into the garden"]) await browser.click(label)
  assert.ok(!(await browser.run(sign)))
  await browser.fillStorage()
  for (const label of ["Live 1927", "Skip ahead"]) await browser.click(label)
  await browser.until(sign)
  await browser.run("delete localStorage.filler")
  await browser.until(`!${sign}`)
  await browser.open()
  await browser.until(`document.body.innerText.includes("Tansy, with 1 ring:")`)
})

// A page test's full browser refuses every write. A real one takes any that makes room, so only here
// could her set-aside save be cleared before she's saved.
scenario("a tortoise who's taken back in a full browser is still offered after a reload", async browser => {
  await browser.open()
  await browser.run(`document.querySelector(".cover input").select()`)
  await browser.send("Input.insertText", { text: "Moss" })
  for (const label of ["Hatch the egg", "Go into the garden"]) await browser.click(label)
  await browser.setOldSaveAside(saveWithRings(83))
  await browser.open()
  await browser.until(`document.body.innerText.includes("Moss, with 0 rings")`)
  await browser.fillStorage()
  for (const label of ["Take her back", "Say goodbye"]) await browser.click(label)
  await browser.until(`document.querySelector("hgroup h2").textContent == "2010" && ${sign}`)
  await browser.open()
  await browser.until(`!!document.querySelector(".cover")`)
  assert.equal(await browser.run(`document.querySelector(".cover .offer b")?.textContent`), "Tansy, with 83 rings,")
})
