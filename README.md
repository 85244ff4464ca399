# Frogs Sitting on Frogs

Tiddlywinks in a pond, for two friends or for one against the page. Each side snaps six flat frogs toward a log, and a frog that's lying under another is out of action. A side view shows who is holding down whom.

It's a web page of HTML and SVG, written in Stet. Stet's pages are experimental, and this one has only been tried in Chromium.

    stet run --watch    # serves it at http://127.0.0.1:8080
    stet test
    stet prove

## How to play
Pull a frog back and let go, or use the sliders, or the keys that the **?** button lists. A frog goes away from where its rim is pressed. The very edge gives a high **lob**, further in gives a **leap**, and further still a low **skim** with a long slide. Dots show the first two thirds of the way, and **Show landing** shows the rest. To call a pull off, go back onto the frog or press Escape.

**New game** chooses a friend or one of three opponents. The game is saved in the browser after each turn, and tabs share it.

## The rules
From the brief:
- A frog can hop only if no other frog overlaps it from above, and the layers never contain a cycle.
- A side with no free frog passes, and the game ends if neither can move.
- A frog scores by reaching the log.

Where the brief is silent, this page decides:
- **The game also ends at sundown, after 16 rounds,** and a pass uses up a turn. Some frog is always on top, so otherwise every game would go on until it was 6–6.
- A frog whose middle stops on the log is home for good. It can't hop, pin or be pinned.
- The side with more frogs home wins. If that's level, the side with fewer frogs pinned wins, and otherwise it's a draw.
- A frog pins its friends as well as its rivals. Rims that only touch don't overlap.
- The frog that hops always ends up on top, and moves no other frog.
- A frog's back slows a slide. A frog bounces off the banks and the side of the log, so it has to come down on the log to score.
- The press alone decides the hop. The page plays by the same physics, with a shaky hand.
- **Play again** lets the other side go first.

## What's proved
These hold for every game, and are about the code in site/src/rules.
- There are always twelve frogs, six a side, and no two share a layer.
- A frog may hop exactly when it's before sundown, it's that side's turn, the frog is in the water, and no higher frog overlaps it. A hop that's refused changes nothing.
- A hop puts the frog where it was sent, on top of every frog that it overlaps. It moves no other frog, and hands over the turn. Working out where a press sends it is only tested.
- No chain of frogs that hold each other down ever comes back to its first.
- A side passes exactly when the game isn't over and it has no frog that may hop.
- The game is over exactly when the sun has set or every frog is home, so piles never bring it to a stop.
- The higher score wins, and then the fewer frogs pinned. Counting those is only tested.

## What's only tested
- Flights, slides and bounces, against distances worked out by hand and on generated presses.
- Who is free, against a plain model that lists who landed on whom.
- That the page's own moves are legal, and that its best player usually beats its worst.
- The layout of the piles, and all that the page draws and says.
- Dragging, touch, keys, interrupted gestures, reloads, two tabs, and damaged or full storage.

The tests run the code that makes the sounds, but nothing checks how they sound.

## The code
| Folder in site/src | What it has |
|-|-|
| rules/ | Plain values and functions: the layers, the game, the physics, the piles and the opponent |
| state/ | What the page remembers, and its tasks: the game in play, the aim, a drag, the keys and the sound |
| views/ | The drawings and panels, each with its own styles |

It uses Stet's look, icons, dialogs, toasts and shortcuts. It leaves out extra/zoomable and extra/gestures, since the whole pond is always in view, and a drag on it pulls a frog and mustn't pan.
