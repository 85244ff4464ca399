#!/usr/bin/env node
// With the browser's text at up to twice its size, words stay inside their panels and buttons, and
// apart, and nothing scrolls sideways.
import { report, withTab } from "./support/chromium.mjs"
import { wordBoxes } from "./support/screens.mjs"

// A word's box has room above and below its letters, which close lines share.
function letters({ left, right, top, bottom, height }) {
  return { left, right, top: top + height / 5, bottom: bottom - height / 5 }
}

function areNear(one, other, gap) {
  return one.left < other.right + gap && other.left < one.right + gap
    && one.top < other.bottom && other.top < one.bottom
}

function misplacedWords(words) {
  return words.flatMap((word, i) => {
    const { left, right, top, bottom } = letters(word), { owner } = word
    const isInside = owner.left <= left && right <= owner.right
      && (word.ownerScrolls || owner.top <= top && bottom <= owner.bottom)

    // A comma after a bold word is meant to touch it.
    const crowding = words.slice(i + 1)
      .filter(other => other.name != `","` && areNear(letters(word), letters(other), 2))

    return [
      ...isInside ? [] : [`${word.name} spills out`],
      ...word.isSplit ? [`${word.name} is split`] : [],
      ...crowding.map(other => `${word.name} runs into ${other.name}`),
    ]
  })
}

// In the page: what's wrong with the boxes that hold the words.
function misplacedBoxes() {
  const all = selector => [...document.querySelectorAll(selector)]
  const name = element => element.ariaLabel ?? (element.className || element.id || element.tagName)
  const box = element => element.getBoundingClientRect()
  const overlap = (a, b) => a.left < b.right && b.left < a.right && a.top < b.bottom && b.top < a.bottom
  const parts = all("h1, header button, .stage, .panel")
  return [
    ...all("html, .panel, dialog").filter(it => it.scrollWidth > it.clientWidth).map(it => `${name(it)} is too wide`),
    ...all("dialog, .toast").filter(it => box(it).left < 0 || box(it).right > innerWidth).map(it => `${name(it)} is cut off`),
    ...all("[type=range]").filter(it => box(it).width < 80).map(it => `${name(it)} is too short to use`),
    ...parts.flatMap((one, i) =>
      parts.slice(i + 1).filter(other => overlap(box(one), box(other))).map(other => `${name(one)} overlaps ${name(other)}`)),
  ]
}

await withTab(async tab => {
  await tab.send("Page.setFontSizes", { fontSizes: { standard: 32 } })
  await tab.open()
  for (const width of [1280, 390]) {
    await tab.resize(width, 800)
    report(`${width} wide`, [...misplacedWords(await tab.run(wordBoxes)), ...await tab.run(misplacedBoxes)])
  }
})
