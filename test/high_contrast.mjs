#!/usr/bin/env node
// With forced colors on, in both schemes, the words and icons outside the pond can be read. They're
// measured in pictures of the page.
import { report, withTab } from "./support/chromium.mjs"

// These are WCAG's least contrasts.
const forWords = 4.5, forIcons = 3

// In the page: the boxes of the words in the elements that match.
function wordBoxes(selector) {
  return [...document.querySelectorAll(selector)]
    .flatMap(element => [...element.childNodes])
    .filter(node => node.nodeType == Node.TEXT_NODE && node.data.trim())
    .flatMap(node => {
      const range = new Range()
      range.selectNode(node)
      return [...range.getClientRects()].map(box => ({ name: `"${node.data.trim()}"`, ...box.toJSON() }))
    })
}

// In the page: the boxes of the shapes that match.
function shapeBoxes(selector) {
  return [...document.querySelectorAll(selector)].map(shape => {
    const owner = shape.closest("[aria-label]")?.ariaLabel
    return { name: `${shape.classList[0] ?? shape.tagName} of ${owner}`, ...shape.getBoundingClientRect().toJSON() }
  })
}

// In the page: for each box, the greatest contrast between a pixel and its ground. That's the same
// pixel in a second picture, if there is one, and otherwise the box's commonest shade.
async function contrasts(pictures, boxes) {
  const pens = await Promise.all(pictures.map(async picture => {
    const bitmap = await createImageBitmap(new Blob([Uint8Array.from(atob(picture), c => c.charCodeAt(0))]))
    const pen = new OffscreenCanvas(bitmap.width, bitmap.height).getContext("2d", { willReadFrequently: true })
    pen.drawImage(bitmap, 0, 0)
    return pen
  }))

  const linear = Array.from({ length: 256 }, (_, i) => i <= 10 ? i / 3294.6 : ((i / 255 + 0.055) / 1.055) ** 2.4)
  const shades = ({ data }) => Array.from({ length: data.length / 4 }, (_, i) =>
    0.2126 * linear[data[4 * i]] + 0.7152 * linear[data[4 * i + 1]] + 0.0722 * linear[data[4 * i + 2]] + 0.05)
  const commonest = list => [...Map.groupBy(list, it => it).values()].sort((a, b) => b.length - a.length)[0][0]

  return boxes.map(({ x, y, width, height }) => {
    const area = [x, y, Math.max(width, 1), Math.max(height, 1)].map(length => length * devicePixelRatio)
    const [ink, ground = ink.slice().fill(commonest(ink))] = pens.map(pen => shades(pen.getImageData(...area)))
    return ink.reduce((most, shade, i) => Math.max(most, shade / ground[i], ground[i] / shade), 1)
  })
}

// A picture of the page at rest, with this CSS added. The pond is left out, since it's slow to draw.
async function picture(tab, css = "") {
  await tab.run(css => {
    window.added ??= document.head.appendChild(document.createElement("style"))
    added.textContent = `.stage { visibility: hidden } * { transition: none !important; animation: none !important } ${css}`
  }, css)

  const { data } = await tab.send("Page.captureScreenshot", { optimizeForSpeed: true })
  await tab.run(() => { added.textContent = "" })
  return data
}

// The names of the boxes whose contrast is too low.
async function faint(tab, pictures, boxes, least) {
  const found = await tab.run(contrasts, pictures, boxes)
  return boxes.flatMap((box, i) => found[i] < least ? [`${box.name} has a contrast of ${found[i].toFixed(1)}`] : [])
}

async function unreadable(tab, words, ...shapes) {
  const shown = await picture(tab)
  const faults = await faint(tab, [shown], await tab.run(wordBoxes, words), forWords)
  for (const selector of shapes) {
    const without = await picture(tab, `${selector} { opacity: 0 !important }`)
    faults.push(...await faint(tab, [shown, without], await tab.run(shapeBoxes, selector), forIcons))
  }

  return faults
}

await withTab(async tab => {
  for (const scheme of ["light", "dark"]) {
    await tab.send("Emulation.setEmulatedMedia", {
      features: [{ name: "forced-colors", value: "active" }, { name: "prefers-color-scheme", value: scheme }],
    })

    await tab.resize(390, 1000, 2)
    await tab.open()
    for (const press of ["Lob", "Leap", "Skim", "Flop"]) {
      await tab.click(`[aria-label="${press}"]`)
      await tab.click(`[aria-label="Sound"]`)
      report(`${scheme}, with ${press} chosen`, await unreadable(tab, ".bites *", ":is(.arc, header svg)"))
    }
  }
})
