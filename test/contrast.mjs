#!/usr/bin/env node
// The page in a light contrast theme and a dark one, which a page test has no way to turn on.
import assert from "node:assert/strict"
import { test } from "node:test"
import { withBrowser } from "./support/browser.mjs"
import { look } from "./support/pixels.mjs"

// The words in view whose ink doesn't stand out from what's behind it. A dialog hides all others.
const faintWords = browser => look(browser, (colorsIn, contrast) => {
  const texts = document.createTreeWalker(document.querySelector("dialog[open]") ?? document.body, NodeFilter.SHOW_TEXT)
  const faint = []
  let seen = 0
  while (texts.nextNode()) {
    const { data, parentElement: parent } = texts.currentNode
    if (!/\w/.test(data) || parent.closest(".sr-only") || !parent.checkVisibility()) continue
    const range = new Range()
    range.selectNode(texts.currentNode)
    const frame = (parent.closest(".daybook") ?? document.documentElement).getBoundingClientRect()
    for (const box of range.getClientRects()) {
      if (box.width < 4 || box.bottom > Math.min(frame.bottom, innerHeight) || box.top < Math.max(frame.top, 0)) continue
      const [paper, ...inks] = colorsIn(box)
      if (!inks.some(ink => contrast(ink, paper) >= 4.5)) faint.push(data)
      seen += 1
    }
  }
  return seen > 0 ? faint : ["There are no words at all."]
})

// The contrast between the commonest colors of two elements.
const difference = (browser, ...selectors) => look(browser, (colorsIn, contrast, ...selectors) =>
  contrast(...selectors.map(it => colorsIn(document.querySelector(it).getBoundingClientRect())[0])), ...selectors)

function inBothThemes(title, steps) {
  const inTheme = scheme => withBrowser(async browser => {
    await browser.openOldSave()
    await browser.send("Emulation.setDeviceMetricsOverride", { width: 1280, height: 900, deviceScaleFactor: 2, mobile: false })
    const media = { "forced-colors": "active", "prefers-color-scheme": scheme, "prefers-reduced-motion": "reduce" }
    await browser.send("Emulation.setEmulatedMedia", { features: Object.entries(media).map(([name, value]) => ({ name, value })) })
    for (const label of ["Cancel New ramp", "Doorstep bed", "Clover"]) await browser.click(label)
    await steps(browser)
  })

  test(title, { concurrency: true, timeout: 240_000 }, both =>
    Promise.all(["light", "dark"].map(scheme => both.test(`in a ${scheme} theme`, () => inTheme(scheme)))))
}

// The mouse then stays where it is, so the styles for hovering count too.
async function useMouse(browser, selector, ...presses) {
  const { x, y } = await browser.run(`(it => ({ x: it.x + it.width / 2, y: it.y + it.height / 2 }))(
    document.querySelector(${JSON.stringify(selector)}).getBoundingClientRect())`)
  for (const type of ["mouseMoved", ...presses]) {
    await browser.send("Input.dispatchMouseEvent", { type, x, y, button: "left", clickCount: 1 })
  }
}

inBothThemes("the chosen card and shelter can be read and stand out, and so do bands and dots", async browser => {
  assert.ok(await difference(browser, ".afternoons .spent", ".afternoons span:not(.spent)") >= 3)
  const bands = await look(browser, colorsIn => [...document.querySelectorAll(".bands span")]
    .map(it => colorsIn(it.getBoundingClientRect())[0]))
  assert.ok(new Set(bands).size >= 12, "her 23 bands have many colors")

  for (const season of ["spring", "summer", "autumn", "winter"]) {
    await useMouse(browser, `.season.${season}`, "mousePressed", "mouseReleased")
    assert.deepEqual(await faintWords(browser), [])
    if (season == "winter") {
      await useMouse(browser, ".choice[aria-pressed=true]")
      assert.deepEqual(await faintWords(browser), [])
      assert.ok(await difference(browser, ".choice[aria-pressed=true]", ".choice[aria-pressed=false]") >= 3)
      await browser.click("Leave it")
      assert.deepEqual(await faintWords(browser), [])
    }
    assert.ok(await difference(browser, `.season.${season}`, ".season[aria-current=false]") >= 3)
  }
})

// Whatever is chosen, or is nothing but a patch of color, and has been painted like what it lies on.
const blanks = browser => look(browser, (colorsIn, contrast) => {
  const [paper] = colorsIn({ x: 0, y: 0, width: 4, height: 4 })
  const chosen = ":is([aria-current=true], [aria-pressed=true], [aria-selected=true])"
  const patch = "span:empty:not(.spent, .reigns *, .sr-only)"
  return [...document.querySelectorAll(`${chosen}:not(.marker), .marker${chosen} .tag, ${patch}`)].filter(it => {
    const box = it.getBoundingClientRect()
    if (box.width < 3 || box.top < 0 || box.bottom > innerHeight) return false
    if (!it.matches(patch)) return contrast(colorsIn(box)[0], paper) < 3
    const card = it.closest("button")
    return contrast(colorsIn(box)[0], card ? colorsIn(card.getBoundingClientRect())[0] : paper) < 1.2
  }).map(it => it.className || it.parentElement.className)
})

inBothThemes("from the cover to each dialog, every word can be read, and no choice or patch of color is blank", async browser => {
  async function check(...labels) {
    for (const label of labels) await browser.click(label)
    const isCovered = await browser.run(`!!document.querySelector("dialog[open]")`)
    const faults = { faint: await faintWords(browser), blank: isCovered ? [] : await blanks(browser) }
    assert.deepEqual(faults, { faint: [], blank: [] }, `after ${labels}: ${JSON.stringify(faults)}`)
  }

  await check()
  await check("Cancel Clover by the doorstep", "Build a ramp")
  await check("Sundial bed")
  await check("Leave it", "Shelter")
  await check("Leave it", "Instructions", "Write it down")
  await check("Close", "Help")
  await check("Close", "From the side")
  await check("Daybook", "1930")
  for (const chosen of [".row-link[aria-current=true]", "[aria-selected=true]", ".marker[aria-pressed=true]"]) {
    await useMouse(browser, chosen)
    await check()
  }
  await check("From above", "Start over")
  await check("Say goodbye")
  await check("Hatch the egg")
  await browser.setOldSaveAside()
  await browser.open()
  await check("Go into the garden")
  await browser.fillStorage()
  await check("Take her back", "Say goodbye")
})
