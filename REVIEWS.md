# Reviews

## 2027-01-08, at ee9cdf8: no bug found

### What was tried

All of it was on the built page in Chromium.

- About 5,400 random answers, feels, retries, take-backs, repairs, reloads and Undos. After each, the lamps, open test, kind of verdict, retries, "restores" counts and repair statuses agreed with a separate model. So did each card's "Cleared by" line and feel button. The runs reached every kind of screen, including "Not ready yet".
- The ticket's cases 1, 2 and 6, with a mouse and keys. Feels and repairs by touch, on four phone sizes. Case 7 wasn't run again.
- Double taps on a lamp that lies under its card's feel button, a held Enter, keys while a card is open, and Undo while a card is open.
- Saves that are broken or from before feels, storage that's refused, a second tab, and 2,000 repairs (0.2 s a press).
- The light of a tie, a card and a toast over a card, at both ends of the dimmer, with and without forced colors.

### For the owner to decide

None of these breaks a rule. The ones that could hurt most come first.

1. **One wrong feel can give "All clear".** Say that a slack back string feels fine, since it's whole. Then answer rightly: "Nothing, he hangs true", and "His left, all the way" twice. The key says "All clear" and "Every fault is cleared", and never asks the nod, the one test that shows it. The button doesn't say that "fine" means taut as well as whole. Should it, or should "All clear" name the strings that were only felt? This also bears on README.md's open question: today's rule keeps "Ready to go on" safe from this.
2. **Undo lasts only 10 seconds,** and README.md doesn't say so. Record a repair and brush S: the answers and "Tonight's repairs" are gone for good once the toast goes, or after a reload. Someone who's watching the king could miss it. Should Undo stay until the next answer?
3. **A second fault can pass a repair that didn't work.** Both knee strings are slack. Record "Left knee string slack" without curing it, answer "I can't tell" twice, and then "They come up even". The repair reads "Passed", and the four slack and snapped knee lamps go out. This is the one-fault limit, but its warning shows only on a verdict.
4. **A tie's words leave out the feel.** After "One foot drags" and three of "I can't tell", it says "Only a test where you couldn't tell would narrow it down." Yet a feel narrows that tie from four to two (the ticket's case 2). Should it say so?
5. **The window's scrollbar can escape the dimmer.** With `prefers-contrast: more` emulated and no forced colors, Chromium edges it with thin gray lines, at (159, 159, 159) where the lowest setting allows (59, 41, 16). The whole screen still gave only 0.2% of a white one's light. README.md says that nothing checks the browser's own bars.

### What the claims permit

In a copy, I made every lamp cross off the head string as it opens its card, and made the key offer the last confirming test in place of the first. `stet prove` still passed. So it isn't proved that a lamp changes nothing, or that without a feel the key asks the same tests as before. The committed page has neither slip.

## 2027-01-08, at ee2faf0: no bug found

### What was tried

This review looked where the one above didn't, again on the built page in Chromium.

- All 85 pairs of faults that he could have at once, answered from a separate model of the strings and mended as the notes say. 75 reached "Ready to go on" with both mended, and 10 ended in "No single fault fits". None sent him on with a fault, or went round in circles.
- The pictures of all nine tests, their answers and all 14 cards, from the front and from behind, against their words.
- The light of the frames between screens, with the dimmer down, with and without forced colors: cards and toasts coming and going, a reload and a slow load. None was over the limit.
- 14 window sizes from 280 to 1,920 px wide, six of them with larger type. The worst was some scrolling, sideways too on the narrowest.
- Double taps and clicks on lamps, offered cards and Close, where another button takes their place. For about half a second the second one does nothing.
- The number pad, Caps Lock, Ctrl+S, keys while the dimmer has the focus, Tab and Enter alone, Undo by F8, and starting over twice.
- Back and Forward, a frozen tab, a clock set back, a phone turned with a card open, broken saved switches, and both switches with storage full.
- In a copy, the ticket's case 7 (slow/light_leaks.sh) caught all five leaks, and `stet release` passed. The released page matched the built one on the keys and Undo.

### For the owner to decide

None of these breaks a rule. The ones that could hurt most come first.

1. **A reload with no signal turns the screen white.** Open the page, go offline and reload. Chromium shows its own error page, which in a light theme gave 98% of a white screen's light, where the panel's limit is 2%. The key is gone until the signal returns, and then the answers are still there. It works offline until that reload. This was with no cached copy. Should the page open without a network, which Stet offers (`stet doc site.Offline`)?
2. **Quick keys can name the wrong knee.** Press 3, 0 and 4 half a second apart, and it's "Right knee string snapped". A quarter of a second apart, the 0 is dropped as a double tap, the 4 answers the left step, and it's "Left knee string snapped". That's README.md's 350 ms rule, and it could catch someone who knows the keys by heart. Should it drop only a repeat of the same key?
3. **Looking for a later fault costs tonight's repairs.** Reach "Ready to go on" (3, 4, M, 1, 4, 1, 1), and suppose that he fails again in the next act. Start over clears "Tonight's repairs". Taking back all four answers keeps the list, but turns "Passed" into "Not checked". Should there be a way to ask again and keep the list as it stands?
4. **A swipe that starts on the dimmer moves it.** With the dimmer at its lowest, a downward swipe from the slider's right end set it to full brightness. On a phone, that's the screen's top right corner.
5. **Undo can lie over "I can't tell".** It does after Start over at 667 by 375 and at 375 by 553, for as long as the toast shows.
6. **From behind, his head hides the crossing of the knee strings,** and most of its ring, on the card of "Knee strings crossed".
