#!/usr/bin/env node
// A pen on the strip of rings. A page test has only a mouse and fingers.
import assert from "node:assert/strict"
import { scenario } from "./support/browser.mjs"
import { saveWithRings } from "./support/saves.mjs"

scenario("a pen chooses a ring when it lifts, or once it has gone some way along the strip", async browser => {
  await browser.openOldSave(saveWithRings(90))
  await browser.send("Emulation.setDeviceMetricsOverride", { width: 1280, height: 900, deviceScaleFactor: 1, mobile: false })
  const bands = await browser.run(`[...document.querySelectorAll(".bands span")].map(it => it.getBoundingClientRect().toJSON())`)
  const dateAt = x => 1926 + bands.findIndex(band => x < band.right)
  const middleOfBandAt = x => (band => (band.left + band.right) / 2)(bands.find(band => x < band.right))

  // Returns the date of the ring that's chosen afterward.
  async function usePen(type, x) {
    const buttons = type == "mouseReleased" ? 0 : 1
    const pen = { pointerType: "pen", button: "left", buttons, clickCount: 1 }
    await browser.send("Input.dispatchMouseEvent", { type, x, y: bands[0].top + 5, ...pen })
    await browser.run("new Promise(requestAnimationFrame)")
    return parseInt(await browser.run(`document.querySelector(".memory h3").textContent`))
  }

  const middle = middleOfBandAt((bands[0].left + bands.at(-1).right) / 2)
  assert.equal(await usePen("mousePressed", middle), 2016)
  assert.equal(await usePen("mouseReleased", middle), dateAt(middle))

  const end = middleOfBandAt(middle - 100)
  assert.equal(await usePen("mousePressed", end - 30), dateAt(middle))
  assert.equal(await usePen("mouseMoved", end - 20), dateAt(middle))
  assert.equal(await usePen("mouseMoved", end), dateAt(end))
})
