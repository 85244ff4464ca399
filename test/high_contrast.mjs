#!/usr/bin/env node
// With forced colors on, in both schemes, the words and icons outside the pond can be read, and
// it's plain what's chosen. They're measured in pictures of the page.
import { report, withTab } from "./support/chromium.mjs"
import { screens, wordBoxes } from "./support/screens.mjs"

// These are WCAG's least contrasts.
const forWords = 4.5, forIcons = 3

// In the page: the boxes of the shapes that match.
function shapeBoxes(selector) {
  return [...document.querySelectorAll(selector)].map(shape => {
    const owner = shape.closest("[aria-label]")?.ariaLabel
    return { name: `${shape.classList[0] ?? shape.tagName} of ${owner}`, ...shape.getBoundingClientRect().toJSON() }
  })
}

// In the page: for each box, the contrast with their ground that this share of its pixels reach. A
// pixel's ground is in the second picture, if there is one, or else is the box's commonest shade.
async function contrasts(pictures, boxes, share) {
  const pens = await Promise.all(pictures.map(async picture => {
    const bitmap = await createImageBitmap(new Blob([Uint8Array.from(atob(picture), c => c.charCodeAt(0))]))
    const pen = new OffscreenCanvas(bitmap.width, bitmap.height).getContext("2d", { willReadFrequently: true })
    pen.drawImage(bitmap, 0, 0)
    return pen
  }))

  const linear = Array.from({ length: 256 }, (_, i) => i <= 10 ? i / 3294.6 : ((i / 255 + 0.055) / 1.055) ** 2.4)
  const shades = ({ data }) => Array.from({ length: data.length / 4 }, (_, i) =>
    0.2126 * linear[data[4 * i]] + 0.7152 * linear[data[4 * i + 1]] + 0.0722 * linear[data[4 * i + 2]] + 0.05)
  const commonest = list => [...Map.groupBy(list, it => it).values()].sort((a, b) => b.length - a.length)[0][0]

  return boxes.map(({ x, y, width, height }) => {
    const area = [x, y, Math.max(width, 1), Math.max(height, 1)].map(length => length * devicePixelRatio)
    const [ink, ground = ink.slice().fill(commonest(ink))] = pens.map(pen => shades(pen.getImageData(...area)))
    const ratios = ink.map((shade, i) => Math.max(shade / ground[i], ground[i] / shade))
    return ratios.sort((a, b) => b - a)[Math.floor(share * ratios.length)]
  })
}

// A picture of the page at rest, with this CSS added. The pond is left out, since it's slow to draw.
async function picture(tab, css = "") {
  await tab.run(css => {
    window.added ??= document.head.appendChild(document.createElement("style"))
    added.textContent = `.board { visibility: hidden } * { transition: none !important; animation: none !important } ${css}`
  }, css)

  return (await tab.send("Page.captureScreenshot", { optimizeForSpeed: true })).data
}

// The names of the boxes whose contrast is too low.
async function faint(tab, pictures, boxes, least, share = 0) {
  const found = await tab.run(contrasts, pictures, boxes, share)
  return boxes.flatMap((box, i) => found[i] < least ? [`${box.name} has a contrast of ${found[i].toFixed(1)}`] : [])
}

// Each of these is hidden in its turn, to find its ground. Those in one group don't overlap.
const icons = [".glyph, .arc, .course", ".slide, .horizon, .frogs .frog, .profile", ".sun, .frogs text, .profile text"]

async function unreadable(tab) {
  const shown = await picture(tab)
  const faults = await faint(tab, [shown], await tab.run(wordBoxes), forWords)
  const top = await tab.run(() => document.querySelector("dialog") ? "dialog" : "main")
  for (const selector of icons.map(group => `${top} :is(${group})`)) {
    const without = await picture(tab, `${selector} { opacity: 0 !important }`)
    faults.push(...await faint(tab, [shown, without], await tab.run(shapeBoxes, selector), forIcons))
  }

  return faults
}

// A click has to change a fifth of the button, which a thin edge of another color wouldn't.
async function unmarked(tab, button) {
  await tab.hover(button)
  const before = await picture(tab)
  await tab.click(button)
  return faint(tab, [before, await picture(tab)], await tab.run(shapeBoxes, button), forIcons, 0.2)
}

await withTab(async tab => {
  // The whole page and each dialog fit in this, and thin strokes get whole pixels.
  await tab.resize(390, 1600, 2)
  for (const scheme of ["light", "dark"]) {
    await tab.send("Emulation.setEmulatedMedia", {
      features: [{ name: "forced-colors", value: "active" }, { name: "prefers-color-scheme", value: scheme }],
    })

    for (const [name, show] of Object.entries(screens)) {
      await show(tab)
      report(`${scheme}, at ${name}`, await unreadable(tab))
    }

    await tab.open()
    for (const name of ["Lob", "Leap", "Skim", "Flop", "Fern", "Sound", "Sound"]) {
      report(`${scheme}, as ${name} changes`, await unmarked(tab, `[aria-label="${name}"]`))
      report(`${scheme}, after a click on ${name}`, await unreadable(tab))
    }
  }
})
