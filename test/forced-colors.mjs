#!/usr/bin/env node
// Reads the page back from the screen's pixels, with forced colors in a dark and a light scheme.
import assert from "node:assert/strict"
import { withPage } from "./chromium.mjs"

// These are WCAG's least contrasts, for a shape and for text.
const [plain, legible] = [3, 4.5]

// This runs in the page. A box's contrast is that between its lightest and darkest pixels.
function read(pixelsIn) {
  const all = (selector, within = document) => [...within.querySelectorAll(selector)]
  const ratio = lights => (Math.max(...lights) + 0.05) / (Math.min(...lights) + 0.05)
  const contrast = box => ratio(pixelsIn(box))
  const pixel = (x, y) => pixelsIn({ x: x - 0.25, y: y - 0.25, width: 0.5, height: 0.5 })[0]

  // A drop is seen against what's just below it.
  function drop(element) {
    const { x, y, width, height } = element.getBoundingClientRect()
    const [middle, ground] = [pixel(x + width / 2, y + height / 2), pixel(x + width / 2, y + height)]
    const across = pixelsIn({ x: x + 1, y: y + height / 2, width: width - 2, height: 0.5 })
    return { middle: ratio([middle, ground]), whole: ratio([...across, ground]) }
  }

  // The middle of a text's first line.
  function textBox(node) {
    const range = new Range()
    range.selectNodeContents(node)
    const { x, y, width, height } = range.getClientRects()[0] ?? new DOMRect()
    return { x: x + 1, y: y + height / 4, width: width - 2, height: height / 2 }
  }

  // A button that's off is meant to be faint.
  const texts = all(".circus *:not(:disabled, :disabled *, option, .sr-only, .sr-only *)")
    .flatMap(element => [...element.childNodes])
    .filter(node => node instanceof Text && /[\w♥]/.test(node.data) && textBox(node).width > 0)

  // The cloud is drawn 420 by 330, with its numbers left of 36 and below 308.
  const cloud = document.querySelector("#cloud").getBoundingClientRect()
  const inCloud = (...sides) => {
    const [x, y, width, height] = sides.map(it => it * cloud.width / 420)
    return { x: cloud.x + x, y: cloud.y + y, width, height }
  }

  const drops = selector => all(`${selector} .drops`).map(row => all("i", row).map(drop))
  return {
    roster: drops(".roster"),
    card: drops(".flea-card > header"),
    records: drops(".records"),
    chosen: contrast(textBox(document.querySelector(".roster [aria-pressed=true] .name"))),
    axes: [inCloud(2, 2, 30, 300), inCloud(36, 312, 372, 16)].map(contrast),
    rows: all(".drops").map(row => ({ label: row.ariaLabel, drops: all("i", row).map(drop) })),
    texts: texts.map(node => ({ text: node.data, contrast: contrast(textBox(node)) })),
    keys: all(".legend i").map(key => {
      const { x, y, width, height } = key.getBoundingClientRect()
      const around = { x: x - 1, y: y - 1, width: width + 2, height: height + 2 }
      return { key: key.className, contrast: contrast(around) }
    }),
  }
}

// A full drop is solid, and an empty one is an outline. Anything else is a "?".
function spell(row) {
  const isOutline = drop => drop.middle < 1.2 && drop.whole >= plain
  return row.map(drop => drop.middle >= plain ? "●" : isOutline(drop) ? "○" : "?").join("")
}

const drops = energy => "●".repeat(energy).padEnd(5, "○")

async function drillFritz(page, scheme) {
  for (const label of ["Rehearse everyone", "Fritz", "Rehearse", "Rehearse"]) await page.click(label)
  const seen = await page.look(read)
  assert.deepEqual(seen.roster.map(spell), [4, 4, 2, 4, 4, 4, 4, 4, 4, 4, 4, 4].map(drops))
  assert.deepEqual(seen.card.map(spell), [drops(2)])
  assert.deepEqual(seen.records.map(spell), [5, 4, 3].map(drops))
  assert(seen.chosen >= legible, `in the ${scheme}, Fritz's name has a contrast of ${seen.chosen}`)
  assert(Math.min(...seen.axes) >= legible, `in the ${scheme}, the axes have ${seen.axes}`)
}

// All that's wrong on the page: a row of drops that doesn't show what its label says, a text that's
// hard to read, or a key in the cloud's legend that has vanished.
function faults(seen) {
  assert(seen.rows.length >= 13 && seen.texts.length >= 50 && seen.keys.length >= 2)
  return [
    ...seen.rows.filter(row => spell(row.drops) !== drops(parseInt(row.label)))
      .map(row => `${row.label} shows as ${spell(row.drops)}`),
    ...seen.texts.filter(it => it.contrast < legible).map(it => `"${it.text}" is hard to read`),
    ...seen.keys.filter(it => it.contrast < 1.2).map(it => `the ${it.key} key has vanished`),
  ]
}

// These put a flea through every state and level of energy, and open each book.
const tour = [
  "Rehearse everyone", "Dot", "Pick as parent", "Keep", "Otto", "Pick as parent", "Ledger", "Fritz",
  "Rehearse", "Rehearse", "Rehearse", "Rehearse", "Trace the jump on 4 drops", "Family tree", "Genes",
  "Acts", "Aim at The Double",
]

async function takeTheTour(page, scheme) {
  for (const label of tour) {
    await page.click(label)
    const found = [...new Set(faults(await page.look(read)))]
    assert(found.length === 0, `in the ${scheme}, after ${label}: ${found.join(", ")}`)
  }
}

// Both browsers are closed before a failure is reported.
const runs = await Promise.allSettled(["dark", "light"].map(async scheme => {
  const media = { "forced-colors": "active", "prefers-color-scheme": scheme }
  for (const check of [drillFritz, takeTheTour]) await withPage(media, page => check(page, scheme))
}))

for (const run of runs) if (run.status === "rejected") throw run.reason
