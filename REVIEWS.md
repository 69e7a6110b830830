# Reviews

## 2027-01-08, at ee9cdf8: no bug found

### What was tried

All of it was on the built page in Chromium.

- About 5,400 random answers, feels, retries, take-backs, repairs, reloads and Undos. After each, the lamps, open test, kind of verdict, retries, "restores" counts and repair statuses agreed with a separate model. So did each card's "Cleared by" line and feel button. The runs reached every kind of screen, including "Not ready yet".
- The ticket's cases 1, 2 and 6, with a mouse and keys. Feels and repairs by touch, on four phone sizes. Case 7 wasn't run again.
- Double taps on a lamp that lies under its card's feel button, a held Enter, keys while a card is open, and Undo while a card is open.
- Saves that are broken or from before feels, storage that's refused, a second tab, and 2,000 repairs (0.2 s a press).
- The light of a tie, a card and a toast over a card, at both ends of the dimmer, with and without forced colors.

### For the owner to decide

None of these breaks a rule. The ones that could hurt most come first.

1. **One wrong feel can give "All clear".** Say that a slack back string feels fine, since it's whole. Then answer rightly: "Nothing, he hangs true", and "His left, all the way" twice. The key says "All clear" and "Every fault is cleared", and never asks the nod, the one test that shows it. The button doesn't say that "fine" means taut as well as whole. Should it, or should "All clear" name the strings that were only felt? This also bears on README.md's open question: today's rule keeps "Ready to go on" safe from this.
2. **Undo lasts only 10 seconds,** and README.md doesn't say so. Record a repair and brush S: the answers and "Tonight's repairs" are gone for good once the toast goes, or after a reload. Someone who's watching the king could miss it. Should Undo stay until the next answer?
3. **A second fault can pass a repair that didn't work.** Both knee strings are slack. Record "Left knee string slack" without curing it, answer "I can't tell" twice, and then "They come up even". The repair reads "Passed", and the four slack and snapped knee lamps go out. This is the one-fault limit, but its warning shows only on a verdict.
4. **A tie's words leave out the feel.** After "One foot drags" and three of "I can't tell", it says "Only a test where you couldn't tell would narrow it down." Yet a feel narrows that tie from four to two (the ticket's case 2). Should it say so?
5. **The window's scrollbar can escape the dimmer.** With `prefers-contrast: more` emulated and no forced colors, Chromium edges it with thin gray lines, at (159, 159, 159) where the lowest setting allows (59, 41, 16). The whole screen still gave only 0.2% of a white one's light. README.md says that nothing checks the browser's own bars.

### What the claims permit

In a copy, I made every lamp cross off the head string as it opens its card, and made the key offer the last confirming test in place of the first. `stet prove` still passed. So it isn't proved that a lamp changes nothing, or that without a feel the key asks the same tests as before. The committed page has neither slip.
