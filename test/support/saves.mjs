// Saves for a real browser to start from.
import { readFileSync } from "node:fs"

// Tansy in 1950, as an earlier version of the page saved her.
export const oldSave = readFileSync(new URL("old_save.json", import.meta.url), "utf8")

const lastYears = { arthur: 1962, dolly: 1974, nirmala: 1993, gareth: 2002, ife: 2016, wren: 2026 }
const keeperIn = date => Object.keys(lastYears).find(keeper => date <= lastYears[keeper])

// The same Tansy with more rings, and her latest keeper's note read. A saved band is taken as it's
// written, so the new ones can be copies of her first ones, without their chores.
export function saveWithRings(rings) {
  const { life } = JSON.parse(oldSave)
  const years = Array.from({ length: rings }, (_, age) => life.years[age]
    ?? { ...life.years[age % life.years.length], date: 1927 + age, keeper: keeperIn(1927 + age), chores: [] })
  return JSON.stringify({ life: { ...life, years, plan: [] }, greeted: keeperIn(1927 + rings) })
}
