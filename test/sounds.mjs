#!/usr/bin/env node
// Each hop makes its sounds, in order. They're told apart by the pitches that their tones start at.
import { report, withTab } from "./support/chromium.mjs"

const pitches = {
  snap: [180], splash: [520, 300], wave: [240, 900, 350, 450], knock: [220], croak: [130, 130],
  home: [523, 659, 784], finale: [392, 523, 659, 784, 659, 1047],
}

const starts = {
  basil: [99, 578], clover: [172, 534], dill: [181, 637], fern: [253, 586], kale: [272, 681], sage: [342, 621],
  amber: [618, 621], ginger: [688, 681], mango: [707, 586], peach: [779, 637], rusty: [788, 534], tango: [861, 578],
}

// A game between friends on Green's turn, with these frogs moved from their starting places.
function saved(moved, turns_taken) {
  const frogs = Object.entries({ ...starts, ...moved }).map(([name, [x, y]], layer) => ({ name, place: { water: { x, y } }, layer }))
  return JSON.stringify({ game: { frogs, first: turns_taken % 2 ? "orange" : "green", turns_taken }, page_skill: null })
}

// In the page: notes the pitch of each tone as it's started.
function listen() {
  window.heard = []
  const { setValueAtTime } = AudioParam.prototype, { start } = OscillatorNode.prototype
  AudioParam.prototype.setValueAtTime = function (value, time) {
    this.firstValue ??= value
    return setValueAtTime.call(this, value, time)
  }

  OscillatorNode.prototype.start = function (time) {
    heard.push(this.frequency.firstValue)
    return start.call(this, time)
  }
}

// In the page: moves a slider.
function slide(selector, value) {
  const slider = document.querySelector(selector)
  slider.value = value
  slider.dispatchEvent(new Event("input", { bubbles: true }))
}

// Clover makes each of these hops, straight ahead.
const nearLog = { clover: [480, 320] }
const hops = [
  { press: "Leap", strength: 70, sounds: ["snap", "splash"] },
  { press: "Flop", strength: 100, sounds: ["snap", "wave"] },
  { moved: { clover: [480, 600], amber: [480, 400] }, press: "Leap", strength: 70, sounds: ["snap", "splash", "croak"] },
  { moved: { clover: [480, 600], basil: [480, 400] }, press: "Skim", strength: 70, sounds: ["snap", "splash", "croak"] },
  { moved: nearLog, press: "Lob", strength: 100, sounds: ["snap", "knock", "home"] },
  { moved: nearLog, press: "Flop", strength: 100, sounds: ["snap", "knock", "home"] },
  { moved: nearLog, press: "Leap", strength: 100, sounds: ["snap", "knock"] },
  { moved: nearLog, press: "Lob", strength: 100, turns: 31, sounds: ["snap", "knock", "finale"] },
  { moved: nearLog, press: "Lob", strength: 100, isMuted: true, sounds: [] },
]

await withTab(async tab => {
  await tab.resize(1280, 800)
  for (const hop of hops) {
    await tab.open(saved(hop.moved, hop.turns ?? 0))
    await tab.run(listen)
    if (hop.isMuted) await tab.click(`[aria-label="Sound"]`)
    for (const name of ["Clover", hop.press]) await tab.click(`[aria-label="${name}"]`)
    await tab.run(slide, "#direction", 0)
    await tab.run(slide, "#strength", hop.strength)
    await tab.click("#hop")

    // The turn only shows as over once the frog has stopped.
    await tab.waitFor(".story.side-orange")
    const heard = await tab.run(() => heard), wanted = hop.sounds.flatMap(sound => pitches[sound])
    report(JSON.stringify(hop), `${heard}` == `${wanted}` ? [] : [`the pitches were [${heard}], and not [${wanted}]`])
  }
})
