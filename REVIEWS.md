# Reviews

## 2027-01-08, at 7c5bf86
**No bug found.**

### What was tried
- **The rules, proved ones too, on the built page in Chromium.** 59 crowded games (1,750 hops, with flops, passes and reloads) matched a separate model in every stop, pin, free frog, score and winner, and in the order of drawing.
- **Panics and endless slides,** which the proofs leave out. There were none in 1.7 million presses around the log and the top bank, or in 40,000 games of an opponent against itself.
- **The two sides.** Hops that round on a half were exact mirror images. In 30,000 of Tadpole's games, Green won 8,244 and Orange 8,309.
- **Saves and tabs.** Eleven saves edited by hand, storage that's full, blocked or cleared, two windows racing for the page's move, a frozen tab, and Back to a page that was left during a pass or the page's aim.
- **Input and screens.** Pulls at the banks and corners and off the window, a long press, turning the phone during a pull, Enter held through the last turn, a new game in mid-air, piles of twelve, and widths from 320 to 1280.

No other browser was tried, and nobody listened to the sound.

### For the owner to decide
None of these breaks SPEC.md or README.md's rules.
1. **A skim can still pin a friend.** This is README.md's open question. With Amber on Basil at 480 400, Clover skims at 70% from 480 600, and "sits on Basil and Amber". Basil then stays pinned for as long as Clover keeps Amber. It happened in 133 of 3,544 skims in 300 of the opponents' games.
2. **With two windows in view, the page's reply plays in the other one.** Against Tree frog, leap with Fern at 70% in one window. There the reply just appears, with no flight and no news, in five tries of five. The windows always agreed on the game.
3. **A lost save can take an open game with it.** If the site's storage is cleared, an open game turns into a new one against Tree frog, with no message. If the save is damaged, an open tab plays on, but a hop in a second tab, which was given a new game, replaces that game too.
4. **A save that play couldn't reach can stall the page.** README.md says that this isn't checked. Edit a save so that each green frog is dizzy and lies on an orange one, on Green's turn. Green passes, and the page then stays on "Orange has no free frog, and passes." No played game had two passes in a row.
5. **A phone on its side (844 by 390) opens with the lower half of the pond out of sight,** and that's where the frogs start. The scoreboard and the whole pond can't be seen together.

## 2027-01-08, second review, at 9b9f01a
This looked where the first review didn't. **It found one small bug in how the page looks, and none in the rules.**

### Bug
**In high contrast, the chosen press's name can't be read.**
- **Input:** open the page with `forced-colors: active`, which was emulated in Chromium, and choose any of the four presses.
- **Right answer:** its name shows, as the other three do. People turn that mode on so that they can read.
- **What it did:** the name is white on white in the light scheme, and black on near black in the dark one. It's so from the first screen, where Leap is chosen. In the dark scheme the Sound icon is also black on dark green while the sound is on. The game can still be played.

### What was tried
- **What the page says and shows.** After each of 612 hops in 20 crowded games, the names in the news, the side view's lists and heights, and Show landing (with 97 washed frogs) agreed with the saved game.
- **Real saves from earlier versions.** c57d0ca, ad505e7 and 6264e52 were built, and each played a whole game. All 96 saves opened today with the same spots, seats and piles. Damaged options fell back to the defaults.
- **The opponents.** Each brought a lone frog home from all of 8,599 spots, in six hops at most. Each won most of 100 games against every weaker one. Bullfrog against itself won 447 as Green and 470 as Orange. With twelve free frogs close together and the processor slowed six times, the page never paused for 0.2 seconds.
- **Focus and dialogs.** Keys with the focus on each kind of control, modifiers, Caps Lock, keys in both dialogs, a game that ends behind a dialog, Space held through the last turn, and a double click on Play again.
- **Pulls.** The same pull read alike in ten windows from 280 to 3840 wide. A pull begun during a flight, or a second finger on the controls, made no extra hop.
- **Sound, by its signal.** Open water, a flop, a pile, the log and the end all sounded without clipping, and so did a hop by touch. Turning the sound off made no tones.

No other browser or screen reader was tried, and still nobody has listened.

### For the owner to decide
None of these breaks a rule in SPEC.md, TICKET.md or README.md.
1. **The new skim does little for the ticket's complaint.** The ticket counts 147 of 1,237 hops that ended on a friend, and 6264e52 gives exactly that. The same 40 seeds now give 141 of 1,249, and it still happens in all 40 games. In 1,000 games it fell from 12.6% of hops to 11.0%, and sitting on a rival and a friend at once fell from 2,294 hops to 2,189. Seven in eight of the hops that now end on a friend are lobs, leaps and flops, so most of it lies outside README.md's open question.
2. **On a short screen, the end of a game scrolls the page, and Play again leaves it there.** At 844 by 390 the banner was out of sight, and the next game began with only the bottom quarter of the pond in view while Tree frog hopped. At 375 by 553 the scoreboard is left out of sight.
3. **A pull that's called off keeps its aim.** Set Clover to 83% ahead, pull her another way and press Escape. The sliders stay at the pull's 37° right and 53%. Going back onto the frog left them at 1%.
4. **A reload gives the page a new try.** Show landing marks where the page's hop will stop, and a reload before it hops shakes its hand again. With Amber at 480 340 on the last turn, six of eight tries were marked as home and two weren't, so a player can reload until it misses.
5. **A tab left open since before there were flops can take one back.** With ad505e7 in one tab and today's page in another, flop in the new one. The old one doesn't follow, and a hop there replaces the game in both, with no message.
6. **The page's hops are silent until a person has hopped,** even just after a click on Start with Orange first.
7. **With the browser's text at twice its size,** Orange's score and Show landing run off the right of a 1280 window, and the presses' words run together.
