# Frogs Sitting on Frogs

Tiddlywinks in a pond, for two friends or for one against the page. Each side snaps six flat frogs toward a log, and a frog that's lying under another is out of action. A side view shows who is holding down whom.

It's a web page of HTML and SVG, written in Stet. Stet's pages are experimental, and this one has only been tried in Chromium.

    stet run --watch    # serves it at http://127.0.0.1:8080
    stet test --scripts
    stet prove

## How to play
Pull a frog back and let go, or use the sliders, or the keys that the **?** button lists. A frog goes away from where its rim is pressed. The very edge gives a high **lob**, further in gives a **leap**, and further still a low **skim** with a long slide, which slips under friends. A **flop** lands on its belly, and its splash washes a sitter off its hostage. Dots show the first two thirds of the way, and **Show landing** shows the rest, with a splash's reach and where each washed frog will stop. To call a pull off, go back onto the frog or press Escape. A right click, or choosing another frog, calls it off too. A touch that moves less than 12 pixels is a tap, which only chooses the frog.

A pull that's called off makes no hop, and leaves the aim that a tap on that frog would have. A frog that was already chosen gets back her direction and strength, and any other has her usual first aim. That aim shows again as soon as you're back on the frog. A key or a slider that turns or strengthens a pull is called off with it, but a press that's chosen meanwhile stays.

A pull starts at the frog's rim, and grows evenly to 100%. It gets there 156 from the frog's middle, or where its line meets the edge of the pond's picture if that's nearer, and the track that's drawn is as long. The picture is 960 by 800 on every screen, counting the corners that are drawn rounded.

**New game** chooses a friend or one of three opponents. The game is saved in the browser after each turn, and the page warns if it can't be. Tabs share the game, the sound and **Show landing**.

## The screen
At ordinary text size, the page opens with the whole pond and the scoreboard in view together, on any screen from **667 by 360** on its side or **375 by 553** upright. On its side the pond is at least 280 high. The controls and the side view may need scrolling.

The end of a game never scrolls the pond or the scoreboard away. **Play again** takes the focus even if it's out of sight, so Enter plays again. **Play again** and **Start** go back to the top of the page, so every game that you start begins with both in view. A reload, or a turn or a new game in another tab, leaves the page where you'd scrolled it.

In high contrast (forced colors), every word and icon outside the pond is easy to read, in the light scheme and the dark. The chosen frog and press, and **Sound** while it's on, are filled with the system's highlight color. A button that can't be used has a dashed edge.

With the browser's text at up to twice its size, in a window at least 320 wide, words stay inside their panels and buttons, and nothing scrolls sideways. The pond may then need scrolling down to. The advice on the pond only grows as far as there's room, and the banner and the frogs' letters keep to their picture's size.

## The rules
From the brief:
- A frog can hop only if no other frog overlaps it from above, and the layers never contain a cycle.
- A side with no free frog passes, and the game ends if neither can move.
- A frog scores by reaching the log.

Where the brief is silent:
- **The game also ends at sundown, after 16 rounds,** and a pass uses up a turn. Some frog is always on top, so otherwise every game would go on until it was 6–6.
- A frog whose middle stops on the log is home for good, and the very edge of the bark counts. It can't hop, pin or be pinned.
- The side with more frogs home wins. If that's level, the side with fewer frogs pinned wins, and otherwise it's a draw.
- A frog pins its friends as well as its rivals. Rims that only touch don't overlap.
- A frog that lobs, leaps or flops ends up on top of everything. A lob, a leap or a skim moves no other frog.
- A frog's back slows a slide over the water, whether it's a friend's or a rival's.
- A frog bounces off the banks and the side of the log, so it has to come down on the log to score. A bounce costs half of the slide that's left, and a slide that only runs alongside isn't a bounce.
- A flight keeps its line, and comes down at the nearest whole spot. If that line would take the frog's middle nearer than 64 to the picture's edge, it drops where it first gets that near, and still has its whole slide. So a frog at a bank drops where it is if it's thrown into the bank at any angle, and flies the whole way if it's thrown exactly alongside.
- The pond treats the two sides alike: the mirror image of a hop stops at the mirror image of its spot.
- The press alone decides the hop. The page plays by the same physics, with a shaky hand.
- The opponents play for points and not just for the win, on their last turn too.
- **Play again** lets the other side go first.

The skim:
- A frog that skims ends under each friend that it overlaps where it stops, and on top of each rival, whichever of them hopped last. A friend that it lay on before counts like any other.
- It never changes who lies on whom among the others, and the layers never contain a cycle. So it stays on top of a friend that's beneath a rival that it overlaps, whether that rival lies on the friend or on a chain of frogs that leads down to it. It still slips under its other friends.
- A skimmer that's under a friend is pinned like any other frog, and still pins the frogs beneath it.
- The friends that it slips under, and the frogs on top of those, count as having landed just after it. So their pile comes first in the side view, and that's the order that they keep if a splash is just as near to one of them as to another frog.

The belly flop:
- A flop flies 180 at full strength, drops at a bank as any hop does, and has no slide. One that comes down on the log is home, and makes no splash.
- Anywhere else, it washes every other frog in the water, friend or rival, that's uncovered and whose middle is less than 120 from where it comes down. That's judged once, with the flopper in the air, so a frog that it has just left can be washed, and one that the splash uncovers stays put.
- A washed frog slides 90 straight away from the splash, or the way that the flop was aimed if it's exactly beneath. It bounces as any slide does, and no back slows it. So a splash never moves a frog that's covered or home, and never changes the score.
- Washed frogs end on top of all that stayed put, and the flopper on top of them all. Of two washed frogs, the one that started nearer the splash is higher, and two that were as near keep their order.
- A washed rival is dizzy, and can't hop on its side's next turn. That ends with that turn, even if it's a pass. It still pins and can be pinned, and dizziness doesn't count in the tie-break. A side whose uncovered frogs are all dizzy passes.
- A side has two flops a game, and each counts, whatever it hits. **Flop** can only be chosen on a person's own turn, while their side has one left, and the choice goes back to **Leap** with the next turn or game.
- Flops and dizziness are saved with the game. A game that was saved before there were flops opens with two each.
- Every opponent flops when it pays.

## Known limits
- With two windows in view, the page's reply may play in the other one.
- A reload while the page is aiming gives it a new try.
- The page's hops are silent until a person has hopped.
- Clearing the site's storage replaces an open game, with no message. So does a hop in a tab that lost the save, or that's been open since before there were flops.
- A save that's edited by hand can stall the page.

## What's proved
These rules hold in every game, from one turn to the next. The proofs have three gaps:
- **What you see.** That the pond, the side view, the scoreboard, the news and the result show the game truly is only tested.
- **Saving.** That a reload or another tab gets the same game is only tested. If a turn couldn't be saved, a reload takes it back, with any point that it scored or flop that it spent.
- **Getting stuck.** Nothing proves that the page never stops with an error, or that a slide comes to an end.

The game:
- There are always twelve frogs, six a side. No two share a layer, and none is in the water with its middle on the log.
- A game starts with every frog at its starting place, none pinned or dizzy, and two flops a side. That the side you chose goes first is only tested.
- A frog may hop exactly when it's before sundown, it's that side's turn, the frog is in the water and isn't dizzy, and no higher frog overlaps it. It may flop exactly when it may hop and its side has a flop left. A hop or a flop that's refused changes nothing.
- A frog that stops on the log is home. One that stops in the water lies on top of every frog that it overlaps, unless it skimmed.
- Every hop hands over the turn, and only a flop moves another frog.
- A skimmer ends on top of every rival that it overlaps. It ends under every friend that it overlaps, unless one of those rivals lies on that friend, or on a chain of frogs that leads down to it. So it never pins a friend that no other frog was pinning.
- A skim never changes who lies on whom among the other frogs. It can change the order of frogs that don't overlap, and how it does that is only tested.
- A flop that isn't on the log washes exactly the other frogs in the water that are less than 120 away and under no frog but the flopper. Every other frog stays as it was, so a splash never moves one that's covered or home. Nobody scores by being washed.
- The flopper ends above every frog, and the washed frogs above all that stayed put. Of two washed frogs the nearer is higher, and two that were as near keep their order.
- After a flop the washed rivals are dizzy, and nobody else is. After any other hop, or a pass, nobody is. Only the side whose turn it is can have a dizzy frog.
- Each flop costs its side one of its two, and nothing gives one back.
- No chain of frogs that hold each other down ever comes back to its first.
- A pass is allowed exactly when the game isn't over and the side has no frog that may hop. It uses up the turn, and moves no frog. That the page then passes for you is only tested.
- The game is over exactly when the sun has set or every frog is home, so piles never bring it to a stop.
- A side's score is the number of its frogs that are home, and it never falls. The higher score wins, and then the side with fewer frogs under any other frog. Otherwise it's a draw.

The physics:
- A frog has to come down on the log to score, and a washed frog never ends on it. This holds because a last step moves such a frog off the log if it's there. That it bounces off first is only tested.
- A hop's slide is worked out from the backs of all the other frogs in the water, and a washed frog's slide from none. That a back slows a slide is only tested.
- Nothing else about where a frog stops is proved. How far it goes, which way, and even that a good hop stays on the log are only tested.

The page:
- The opponent finds a move whenever there is one, only chooses a frog that may hop, and only flops if it has a flop left.
- A person and the page play by the same physics. A hop stops where the physics says for its press, and so does each frog that it washes. It counts as a skim or a flop exactly when that's the press. That your drag or key gives the right press, and that the hop is then made, are only tested.
- The lists of whom each frog pins, and who pins it, are exact.

The proof about hops on the page relies on Stet's experimental model of a page. The proofs take their measurements, such as a frog's width and the log's edge, from site/src/rules/plain.stet, which shares no function or constant with the code that it checks.

## What's checked as it runs
A saved game is checked as it's loaded, for the twelve frogs, their layers, the banks, the log, the number of turns and of flops, and that any dizzy frog is in the water and on the side that's to play. Nothing checks that its position could have been reached by play.

If a save can't be used, a new game starts against Tree frog, and the scoreboard says "Your saved game couldn't be read, so this is a new one." That stays, even after a reload, until the first hop or until a new game is started in any tab. A tab that already has the game open plays on, and saves it again at the next turn.

## What's only tested
- Flights, slides and bounces, against distances worked out by hand and on generated presses.
- That a frog comes down on its line, in every direction from each bank and corner and from generated spots.
- That a pull grows evenly and reaches 100% within the picture, in every direction from each bank and corner and from generated spots.
- That the pond treats the sides alike. Hops are compared exactly with their mirror images, for every press from five spots, and in every direction from generated spots. Games of flops and skims in a crowded pond are compared with their mirror images too.
- How far and which way a frog is washed, in cases worked out by hand and against a model in generated games.
- How much each opponent's hand shakes, that the page plays as the chosen one and makes the hop that it showed, and that its best player usually beats its worst.
- The opponent's spite, its allowance for near misses and its choice between equal moves, in one position each.
- That each opponent flops to make a rescue and keeps a flop that would gain little, in one position each, and that a flop frees a friend in at least 10 of Tree frog's 20 games against itself.
- That Tree frog and Bullfrog skim under two friends to sit on a rival, in one position. Every opponent tries its moves out by the game's own rules.
- That a skim's pile comes first in the side view, that no skim changes the seats on the log, and the order in which a splash then takes two frogs that are as near, in one position each.
- When **Flop** can be chosen, and that the choice goes back to **Leap**.
- That the page passes when it has to, and who goes first after **Play again**.
- That the pond and the scoreboard open in view, on about a hundred screens within the limits, with a mouse and with a touch screen.
- That no way of ending a game scrolls the page down, and that **Play again** and **Start** begin in view.
- The layout of the piles, and what the page draws and says.
- That the player is told whenever a damaged save is dropped, and that a game saved by an earlier version opens with its piles as they were.
- That a pull that's called off makes no hop and leaves what a tap would have, for 30 drawn pulls and every way of calling one off.
- Dragging, touch, keys, interrupted gestures, reloads, two tabs, and damaged or full storage.

A page test can't turn on high contrast or set the text's size, so two scripts in test/ drive Chromium themselves. They need node, and `stet test --scripts` runs them.
- **test/high_contrast.mjs** emulates forced colors in both schemes, and measures pictures of nine screens, with the dialogs and a toast. Each word needs a contrast of 4.5 and each icon 3, and choosing a frog, a press or the sound has to change a fifth of its button. No real system's high contrast theme has been tried.
- **test/large_text.mjs** sets the browser's text to five sizes from 16 to 32 pixels, and measures each word of those screens in nine windows, with a mouse and with a touch screen. It uses the fonts of the machine that it runs on.

The tests run the code that makes the sounds, but nothing checks how they sound.

## The code
| Folder in site/src | What it has |
|-|-|
| rules/ | Plain values and functions: the layers, the game, the physics, the piles and the opponent, and the plain measurements that claims use |
| state/ | What the page remembers, and its tasks: the game in play, the aim, a drag, the keys and the sound |
| views/ | The drawings and panels, each with its own styles |

It uses Stet's look, icons, dialogs, toasts and shortcuts. It leaves out extra/zoomable and extra/gestures, since the whole pond is always in view, and a drag on it pulls a frog and mustn't pan.
