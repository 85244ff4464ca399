// What the page can show, for the scripts that check all of it.

// Clover sits on Basil and Amber, Ginger is pinned and dizzy, and Dill and Mango are home.
const frogs = [
  ["basil", 400, 400], ["clover", 430, 420], ["dill"], ["fern", 253, 586], ["kale", 272, 681], ["sage", 700, 430],
  ["amber", 460, 400], ["ginger", 680, 400], ["mango"], ["peach", 779, 637], ["rusty", 788, 534], ["tango", 861, 578],
].map(([name, x, y], i) => ({ name, place: x ? { water: { x, y } } : "log", layer: { clover: 12, sage: 13 }[name] ?? i }))

function saved(turns_taken, page_skill, dizzy = []) {
  const game = { frogs, first: "green", turns_taken, green_flops_left: 0, orange_flops_left: 1, dizzy }
  return JSON.stringify({ game, page_skill })
}

async function openShowing(tab, text, selector) {
  await tab.open(text)
  await tab.waitFor(selector)
}

async function openDialog(tab, button) {
  await openShowing(tab, saved(20, null), ".pile")
  await tab.click(button)
  await tab.waitFor("dialog")
}

// Each of these brings the page to one of its screens.
export const screens = {
  "the first turn": tab => openShowing(tab, null, ".advice"),
  "a turn with piles and no flops": tab => openShowing(tab, saved(30, "treefrog"), ".pile"),
  "Orange's turn": tab => openShowing(tab, saved(21, null, ["ginger"]), ".dizzy"),
  "the page's turn": tab => openShowing(tab, saved(21, "bullfrog"), "#strength:disabled"),
  "the result": tab => openShowing(tab, saved(32, "treefrog"), ".banner"),
  "a lost save": tab => openShowing(tab, "frog", ".warning"),
  "the help": tab => openDialog(tab, `[aria-label="How to play"]`),
  "New game": tab => openDialog(tab, "header button:last-child"),
  "a toast": async tab => {
    await tab.open()
    await tab.click("#amber")
    await tab.waitFor(".toast")
  },
}

// In the page: each word outside the drawings, with its box and the box of the button or panel that
// it belongs to. A dialog or a toast covers the page, so then only its own words count.
export function wordBoxes() {
  const top = document.querySelector("dialog, .toast") ?? document.querySelector("main")
  return [top, ...top.querySelectorAll(":not(svg *, option, .sr-only, .sr-only *)")]
    .filter(element => element.checkVisibility({ visibilityProperty: true }))
    .flatMap(element => [...element.childNodes])
    .filter(node => node.nodeType == Node.TEXT_NODE)
    .flatMap(node => [...node.data.matchAll(/\w\S*/g)].map(word => {
      const range = new Range()
      range.setStart(node, word.index)
      range.setEnd(node, word.index + word[0].length)
      const owner = node.parentElement.closest("button, .team, .rival, .panel, .stage, header, dialog, .toast")
      return {
        name: `"${word[0]}"`,
        ...range.getBoundingClientRect().toJSON(),
        isSplit: range.getClientRects().length > 1,
        owner: owner.getBoundingClientRect().toJSON(),
        ownerScrolls: getComputedStyle(owner).overflowY == "auto",
      }
    }))
}
