# Reviews

## 2027-01-08, at 7c5bf86
**No bug found.**

### What was tried
- **The rules, proved ones too, on the built page in Chromium.** 59 crowded games (1,750 hops, with flops, passes and reloads) matched a separate model in every stop, pin, free frog, score and winner, and in the order of drawing.
- **Panics and endless slides,** which the proofs leave out. There were none in 1.7 million presses around the log and the top bank, or in 40,000 games of an opponent against itself.
- **The two sides.** Hops that round on a half were exact mirror images. In 30,000 of Tadpole's games, Green won 8,244 and Orange 8,309.
- **Saves and tabs.** Eleven saves edited by hand, storage that's full, blocked or cleared, two windows racing for the page's move, a frozen tab, and Back to a page that was left during a pass or the page's aim.
- **Input and screens.** Pulls at the banks and corners and off the window, a long press, turning the phone during a pull, Enter held through the last turn, a new game in mid-air, piles of twelve, and widths from 320 to 1280.

No other browser was tried, and nobody listened to the sound.

### For the owner to decide
None of these breaks SPEC.md or README.md's rules.
1. **A skim can still pin a friend.** This is README.md's open question. With Amber on Basil at 480 400, Clover skims at 70% from 480 600, and "sits on Basil and Amber". Basil then stays pinned for as long as Clover keeps Amber. It happened in 133 of 3,544 skims in 300 of the opponents' games.
2. **With two windows in view, the page's reply plays in the other one.** Against Tree frog, leap with Fern at 70% in one window. There the reply just appears, with no flight and no news, in five tries of five. The windows always agreed on the game.
3. **A lost save can take an open game with it.** If the site's storage is cleared, an open game turns into a new one against Tree frog, with no message. If the save is damaged, an open tab plays on, but a hop in a second tab, which was given a new game, replaces that game too.
4. **A save that play couldn't reach can stall the page.** README.md says that this isn't checked. Edit a save so that each green frog is dizzy and lies on an orange one, on Green's turn. Green passes, and the page then stays on "Orange has no free frog, and passes." No played game had two passes in a row.
5. **A phone on its side (844 by 390) opens with the lower half of the pond out of sight,** and that's where the frogs start. The scoreboard and the whole pond can't be seen together.
