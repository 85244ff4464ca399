# Frogs Sitting on Frogs

This is tiddlywinks in a pond, for two friends or for one person against the page. Each side snaps six flat frogs toward a log, and tries to get the most of them onto it by sundown. A frog that's lying under another is out of action, and a side view shows who is holding down whom.

## Start the game
The game is a web page of HTML and SVG, written in Stet. Run this in the project's folder, and then open http://127.0.0.1:8080.

    stet run --watch

It needs node 22.15 or later. Stet's pages are experimental, and this one has only been tried in Chromium.

## Play a first turn
On your first visit you play Green, you go first, and the page plays Orange as Tree frog.

1. Find Clover, the green frog with a C on her back. She's already chosen, with **Leap** at 28° right and 70%, and a line of dots shows which way she'll go.
2. Slide **Strength** all the way up, to 100%.
3. Click **Hop, Clover!** She flies toward the log, lands and slides, and the scoreboard says "Clover stops in open water."
4. Wait while Tree frog takes aim and hops. The scoreboard then says "Round 2 of 16" and "Your turn."

You can also pull any of your frogs back like a slingshot and let go, or use the keys that the **?** button lists. Stop on the log to score, or land on a rival to pin it. **New game** lets you play a friend or another opponent, and choose who goes first.

## The rules
SPEC.md is the owner's brief, and these rules fill in what it leaves open. Distances are measured in the pond's picture, which is 960 by 800 on every screen, counting the corners that are drawn rounded. A frog is 72 across.

### Turns and winning
- A game starts with each side's six frogs at their starting places, and none of them pinned or dizzy.
- On its turn, a side hops one of its frogs that's in the water and is neither pinned nor dizzy. If it has no such frog it passes, which uses up the turn and moves nothing.
- A frog whose middle stops on the log is home for good, and the very edge of the bark counts. It can't hop, pin or be pinned. A side's score is the number of its frogs that are home.
- The game ends at sundown, after 16 rounds, or sooner if neither side can move. Some frog is always on top, so that only happens when every frog is home. Without sundown, every game would go on until it was 6–6.
- The side with the higher score wins. If that's level, the side with fewer frogs pinned wins, and otherwise it's a draw.
- **Play again** keeps the opponent, and lets the other side go first.

### Pinning
- A frog is pinned while any other frog overlaps it from above, whether that's a friend or a rival. Rims that only touch don't overlap.
- No two frogs share a layer, and the layers never contain a cycle.
- A frog that lobs, leaps or flops onto the water lies on every frog that it overlaps there.

### Hops
- A frog goes away from where its rim is pressed, and there are four presses. The very edge gives a high **lob**, further in gives a **leap**, and further still a low **skim** with a long slide. A **flop** lands on its belly, and is the only hop that moves other frogs.
- After a lob or a leap, the frog is in the highest layer of all, even above frogs that it doesn't overlap.
- The aim alone decides the hop, and an aim is a press, a direction and a strength.
- A flight keeps its line, and comes down at the nearest whole spot. If that line would take the frog's middle nearer than 64 to the picture's edge, it drops where it first gets that near, and still has its whole slide. So a frog at a bank drops where it is if it's thrown into the bank at any angle, and flies the whole way if it's thrown exactly alongside.
- A frog's back slows a slide over the water, whether it's a friend's or a rival's.
- A frog bounces off the banks and the side of the log, so it has to come down on the log to score. A bounce costs half of the slide that's left, and a slide that only runs alongside isn't a bounce.
- The pond treats the two sides alike, so the mirror image of a hop stops at the mirror image of its spot.

### The skim
- A frog that skims ends under each friend that it overlaps where it stops, and on top of each rival, whichever of them hopped last. A friend that it lay on before counts like any other.
- A skim never changes who lies on whom among the others. So the skimmer stays on top of a friend that's beneath a rival that it overlaps, whether that rival lies on the friend or on a chain of frogs that leads down to it. It still slips under its other friends, and never pins a friend that no other frog was pinning.
- A skimmer that's under a friend is pinned like any other frog, and still pins the frogs beneath it.
- The friends that it slips under, and the frogs on top of those, count as having landed just after it. So their pile comes first in the side view, and that's the order that they keep if a splash is just as near to one of them as to another frog. The frogs on the log keep their seats.

### The flop
- A side has two flops a game. Each counts, whatever it hits, and nothing gives one back.
- A flop flies 180 at full strength, drops at a bank as any hop does, and has no slide. One that comes down on the log is home, and makes no splash.
- Anywhere else, its splash washes every other frog in the water, friend or rival, that's uncovered and whose middle is less than 120 from where it comes down. That's judged once, with the flopper in the air, so a frog that it has just left can be washed, and one that the splash uncovers stays put.
- A washed frog slides 90 straight away from the splash, or the way that the flop was aimed if it's exactly beneath. It bounces as any slide does, and no back slows it. So a splash never moves a frog that's covered or home, and never changes the score.
- Washed frogs end on top of all that stayed put, and the flopper on top of them all. Of two washed frogs, the one that started nearer the splash is higher, and two that were as near keep their order.
- A washed rival is dizzy, and can't hop on its side's next turn. That ends with that turn, even if it's a pass. A dizzy frog still pins and can be pinned, and dizziness doesn't count in the tie-break.

### The opponents
- The page plays as Tadpole, Tree frog or Bullfrog. Each has a shaky hand, and Bullfrog's shakes least.
- They play by the same physics as a person, try their moves out by the game's own rules, and make the hop that they showed.
- They play for points and not just for the win, on their last turn too, and each of them flops when it pays.

## How the page behaves
### Aiming
Dots show the first two thirds of a hop. **Show landing** shows the rest, with a splash's reach and where each washed frog will stop.

**Flop** can only be chosen on a person's own turn, while their side has one left, and the choice goes back to **Leap** with the next turn or game. Any other press stays chosen until a reload.

A touch that moves less than 12 pixels is a tap, which only chooses the frog. A pull starts at the frog's rim, and grows evenly to 100%. It gets there 156 from the frog's middle, or where its line meets the edge of the pond's picture if that's nearer, and the track that's drawn is as long.

To call a pull off, go back onto the frog or press Escape. A right click, or choosing another frog, calls it off too. A pull that's called off makes no hop, and leaves the aim that a tap on that frog would have. A frog that was already chosen gets back her direction and strength, and any other has her usual first aim. That aim shows again as soon as you're back on the frog. A key or a slider that turns or strengthens a pull is called off with it, but a press that's chosen meanwhile stays.

### Saving
The game is saved in the browser after each turn, with its flops and dizziness. The page warns if it can't be, and a reload then takes the turn back, with any point that it scored or flop that it spent. Tabs share the game, the sound and **Show landing**. A game that an earlier version saved opens with its piles as they were, and with two flops a side if it was saved before there were flops.

A saved game is checked as it's loaded, for the twelve frogs, their layers, the banks, the log, the number of turns and of flops, and that any dizzy frog is in the water and on the side that's to play. Nothing checks that its position could have been reached by play.

If a save can't be used, a new game starts against Tree frog, and the scoreboard says "Your saved game couldn't be read, so this is a new one." That stays, even after a reload, until the first hop or until a new game is started in any tab. A tab that already has the game open plays on, and saves it again at the next turn.

### The screen
At ordinary text size, the page opens with the whole pond and the scoreboard in view together, on any screen from **667 by 360** on its side or **375 by 553** upright. On its side the pond is at least 280 high. The controls and the side view may need scrolling.

The end of a game never scrolls the pond or the scoreboard away. **Play again** takes the focus even if it's out of sight, so Enter plays again. **Play again** and **Start** go back to the top of the page, so every game that you start begins with both in view. A reload, or a turn or a new game in another tab, leaves the page where you'd scrolled it.

In high contrast (forced colors), every word outside the pond has a contrast of at least 4.5 and every icon 3, in the light scheme and the dark. The chosen frog and press, and **Sound** while it's on, are filled with the system's highlight color. A button that can't be used has a dashed edge.

With the browser's text at up to twice its size, in a window at least 320 wide, words stay inside their panels and buttons, and nothing scrolls sideways. The pond may then need scrolling down to. The advice on the pond only grows as far as there's room, and the banner and the frogs' letters keep to their picture's size.

### Known limits
- With two windows in view, the page's reply may play in the other one.
- A reload while the page is aiming gives it a new try.
- The page's hops are silent until a person has hopped.
- Clearing the site's storage replaces an open game, with no message. So does a hop in a tab that lost the save, or that's been open since before there were flops.
- A save that's edited by hand can stall the page.

## What's proved
The proofs hold in every game, from one turn to the next. They take their measurements, such as a frog's width and the log's edge, from site/src/rules/plain.stet, which shares no function or constant with the code that it checks.

- **Turns, winning and pinning.** The rules under those two headings are proved, apart from who goes first, what **Play again** does, and the page making a pass for you. It's also proved that there are always six frogs a side, that a score never falls, that every hop hands over the turn and only a flop moves another frog, and that a hop or a pass that's refused changes nothing. The lists of whom each frog pins, and who pins it, are exact.
- **The skim.** It's proved which frogs a skimmer ends over and under, and that the others stay where they were, with the same ones lying on each other. How a skim reorders frogs that don't overlap is only tested.
- **The flop.** It's proved when a side may flop and what that costs, which frogs are washed, how they're stacked and which are dizzy, and that every other frog stays as it was. Nobody scores by being washed.
- **The physics.** Only two things are proved about where a frog stops. A frog has to come down on the log to score, and a washed frog never ends on it. Both hold because a last step moves such a frog off the log if it's there, and that it bounces off first is only tested. It's also proved that a hop's slide is given the backs of all the other frogs in the water, and a washed frog's slide none, but not that a back slows it.
- **The opponents.** An opponent finds a move whenever there is one, only chooses a frog that may hop, and only flops if it has a flop left.
- **Hops on the page.** Whoever is playing, a hop stops where the physics says for its aim, and so does each frog that it washes. It counts as a skim or a flop exactly when that's the press. This proof relies on Stet's experimental model of a page.

Nothing proves that the page never stops with an error, or that a slide comes to an end.

## What's only tested
The rest is only tested. That includes how far and which way a frog goes, even that a good hop stays on the log, and that the pond treats the sides alike. The tests compare hops with cases that were worked out by hand, with slow models and with their mirror images. They try each of the opponents' habits in a position or two, and have the opponents play whole games.

All that you see and do is only tested too. The tests play the page with a mouse, a finger and the keys, to check that those give the right aim and make the hop, and that the pond, the side view, the scoreboard, the news and the result show the game truly. They also try reloads, two tabs, damaged or full storage, and about a hundred sizes of screen.

A page test can't turn on high contrast, set the text's size or listen, so the scripts in test/ drive Chromium themselves. They emulate high contrast, use the fonts of the machine that they run on, and check which sounds a hop makes. No real system's high contrast theme has been tried, and nothing checks how the sounds sound.

## The code
These two commands run the proofs and all the tests.

    stet prove
    stet test --scripts

| Folder in site/src | What it has |
|-|-|
| rules/ | It has plain values and functions for the game, the layers, the physics, the piles and the opponents. Start with game.stet and hops.stet. |
| state/ | It has what the page remembers, and its tasks. play.stet holds the game, and saving, the flight, passing, aiming and the sound each have a file beside it. |
| views/ | It has the drawings and the panels, each with its own styles. The layouts that arrange them are in site/src/app.css. |

Each file's tests are beside it, in a .tests file of the same name, and screen.tests has those of fitting a small screen. The tests share positions from rules/examples.tests, and steps from steps.tests and pointers.tests. The slow models in the tests and the numbers that claims write out are kept apart from the code that they check, so that one slip can't change both.

The page uses Stet's look, icons, dialogs, toasts and shortcuts. It leaves out extra/zoomable and extra/gestures, since the whole pond is always in view, and a drag on it pulls a frog and mustn't pan.
