#!/usr/bin/env node
// With the browser's text at up to twice its size, words stay inside their panels and buttons, and
// apart, and nothing scrolls sideways.
import { report, withTab } from "./support/chromium.mjs"
import { screens, wordBoxes } from "./support/screens.mjs"

// A word's box has room above and below its letters, which close lines share.
function letters({ left, right, top, bottom, height }) {
  return { left, right, top: top + height / 5, bottom: bottom - height / 5 }
}

function areNear(one, other, gap) {
  return one.left < other.right + gap && other.left < one.right + gap
    && one.top < other.bottom && other.top < one.bottom
}

function misplacedWords(words) {
  return words.flatMap((word, i) => {
    const { left, right, top, bottom } = letters(word), { owner } = word
    const isInside = owner.left <= left && right <= owner.right
      && (word.ownerScrolls || owner.top <= top && bottom <= owner.bottom)

    const crowding = words.slice(i + 1).filter(other => areNear(letters(word), letters(other), 2))
    return [
      ...isInside ? [] : [`${word.name} spills out`],
      ...word.isSplit ? [`${word.name} is split`] : [],
      ...crowding.map(other => `${word.name} runs into ${other.name}`),
    ]
  })
}

// In the page: what's wrong with the boxes that hold the words.
function misplacedBoxes() {
  const all = selector => [...document.querySelectorAll(selector)]
  const name = element => element.ariaLabel ?? (element.className || element.id || element.tagName)
  const box = element => element.getBoundingClientRect()
  const overlap = (a, b) => a.left < b.right && b.left < a.right && a.top < b.bottom && b.top < a.bottom
  const parts = all("h1, header button, .stage, .panel")
  return [
    ...all("html, .panel, dialog").filter(it => it.scrollWidth > it.clientWidth).map(it => `${name(it)} is too wide`),
    ...all("dialog, .toast").filter(it => box(it).left < 0 || box(it).right > innerWidth).map(it => `${name(it)} is cut off`),
    ...all("[type=range]").filter(it => box(it).width < 80).map(it => `${name(it)} is too short to use`),
    ...parts.flatMap((one, i) =>
      parts.slice(i + 1).filter(other => overlap(box(one), box(other))).map(other => `${name(one)} overlaps ${name(other)}`)),
  ]
}

const windows = [[320, 640], [375, 553], [390, 800], [667, 360], [844, 390], [901, 700], [1024, 768], [1280, 800], [1920, 1080]]

await withTab(async tab => {
  for (const [name, show] of Object.entries(screens)) {
    await tab.send("Emulation.setTouchEmulationEnabled", { enabled: false })
    await show(tab)
    await tab.run(() => document.getAnimations().forEach(animation => animation.cancel()))

    // A touch screen gets larger words and buttons.
    for (const enabled of [false, true]) {
      await tab.send("Emulation.setTouchEmulationEnabled", { enabled })
      for (const standard of [16, 20, 24, 28, 32]) {
        await tab.send("Page.setFontSizes", { fontSizes: { standard } })
        for (const [width, height] of windows) {
          await tab.resize(width, height)
          report(
            `${name}, at ${width} by ${height} with text of ${standard}${enabled ? " and touch" : ""}`,
            [...misplacedWords(await tab.run(wordBoxes)), ...await tab.run(misplacedBoxes)],
          )
        }
      }
    }
  }
})
