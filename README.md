# Marionette Fault Finder

This page works out which of a marionette's strings is slack, snapped or crossed, from how he moves. It's for a puppeteer in the wings, so it's dim amber on near-black and needs no server.

The king has strings to his head, back, hands and knees. Each of the six can be slack or snapped, and the hand pair or the knee pair can be crossed. That makes 14 faults, and the key has nine tests for them.

## Running it

It's written in Stet, whose pages are experimental, and needs Node 22.15 or later. The code and its tests are in site/src, filed by subject.

    stet run --watch       # serves the page
    stet test --scripts    # runs the tests, some of them in Chromium
    stet prove             # proves the claims
    stet release           # writes the site to site/dist

## Finding a fault

Say that the king drags his left foot. Hang him up, do each test that the drawing acts out, and press what you see. Lamps go out as faults are cleared.

| The page says | You press |
|-|-|
| Test 1 · Level hang | One foot drags |
| Test 2 · Left step | Neither one |
| Fault found: Left knee string snapped | I've mended this, once you've followed the note |
| Before he goes back on | His left, all the way |
| Test 2 · Level hang | Nothing, he hangs true |
| Test 3 · Left wave | His left, all the way |
| Test 4 · Nod | He nods |

The page then says "Ready to go on".

## The rules

"The answers" are those since the last repair. He has *passed* for a fault once he has done what a sound king does, in a test that would have shown it.

### What must always hold

1. A fault is in play exactly as long as it fits every answer. "I can't tell" rules nothing out.
2. Taking back an answer restores just the faults that no other answer rules out.
3. Giving an answer, feeling a string or recording a repair, and then taking it back, changes nothing.
4. Saying that a string feels fine clears its slack and snapped faults, and no other.
5. "All clear", or "Ready to go on" after a repair, shows only when he has passed for all 14 faults.

### Tests and verdicts

- The key asks the untried test that leaves the fewest suspects on average. It offers all of that test's answers, and says so if no single fault fits.
- When no untried test separates the suspects, they're shown as a tie, with a retry of each unclear test that would narrow it. The tie suggests a feel only if one would narrow it too.
- If a fault or a tie is left though nothing has looked wrong, a warning comes ahead of any repair. It offers an untried test that would confirm it, or else retries. After a repair, an untried one is asked as an ordinary test, with no fault named.
- Every verdict that names a fault or a tie says once to record the repair, in case he has another.

### Cards and feels

- A lamp opens its fault's card, which names the answers that cleared it. One card is open at a time.
- A card has "This string feels fine" while that string's slack or snapped fault is in play, but a crossed pair's never does. Pressing it closes the card.
- A feel is an answer like any other, but it isn't a test. It's never asked for or numbered, and can't answer a check, or pass or fail a repair.
- If every lamp is out and nothing has looked wrong, but only a feel has cleared some fault, the key asks the first untried test that would show it, and says why. If those tests were all unclear, it says "Not ready yet" and offers them again.

### Repairs

- A snapped string's note has you feel the string first, and cut nothing if it's whole. It then offers the likelier card: the crossed pair if the string runs to the wrong end of its bar, or else the slack string.
- Every note ends with "I've mended this", which records its fault, closes any card and puts the answers aside. There's no limit on repairs.
- The check comes next. It's the test in which that fault stands out best, and no verdict shows while it has no answer.
- "Tonight's repairs" lists every repair, oldest first. One has "Failed its check", whatever follows, if its check looked wrong before the next repair. Otherwise it has "Passed" if he has passed for its fault since, counting answers put aside but not those taken back. The rest are "Not checked".

### Taking back, taps and keys

- Any answer can be taken back, and its button says how many suspects that restores. So can the last repair, while no answer follows it.
- Start over clears the answers and repairs, and Undo brings them back for ten seconds. A new answer, repair or reload ends that offer for good.
- A tap or click that would change them within 350 ms of the last change is ignored, as a double tap.
- The keys are 1 to 4 to answer, 0 if you can't tell, Backspace to take back, and S to start over. M records a verdict's one fault, even with the warning. Every fresh press counts, however quick, and a held key counts once. These keys do nothing while a card is open.

### The drawing and the light

- Left and right are always the king's own, as in "the end on his left". From behind turns the drawings round, but not the words.
- Strings dim as suspects are cleared, and the last one goes back to full glow. The caption speaks of lit strings only while there are some.
- No pixel may be brighter than the panel's ambers as the dimmer scales them, and no screen may give off over 2% of a white one's light. The dark wins over a high-contrast theme.
- A finger sets the dimmer only if it lands on the knob and first goes sideways. The mouse and the arrow keys work as usual.

### Saving, and opening with no signal

- Answers and repairs outlast a reload, but a new tab starts afresh. The dimmer and From behind are remembered from night to night, and neither changes an answer.
- Older saves still open. A save is checked as it loads, and dropped whole if it can't be read, repeats an answer, or names something unknown or not on offer. After a failed save, a reload may bring back older answers.
- Once opened with a signal, the released page opens without one, as it was left and no brighter. A reload brings any newer release, or fetches it for next time if that takes over about three seconds.

### Limits

- The plan and the repairs haven't been tried on a real puppet.
- The key trusts you. One wrong answer or feel can clear the real fault, and a wrong answer to a test can end in "All clear". "Feels fine" has to mean taut as well as whole, which the button doesn't say.
- It finds one fault at a time. With two, it may name one, none, or a string that's whole, and may list a repair that didn't work as "Passed". Only a verdict warns of a second fault.
- If he fails again in a later act, Start over clears "Tonight's repairs". Taking back the answers instead keeps the list, but can turn "Passed" into "Not checked".
- With no signal and no saved copy, you get the browser's error page, which may be white. There's no copy on a first visit, for a second or two after it (longer on a weak signal), or on a hard reload. Keeping one takes https or localhost, service workers and room.
- The browser drops the copy when you clear the site's data or close a private window. It may when storage is short, or after a week unused in Safari, so open the page with a signal on the day.
- On a small phone, Undo can lie over "I can't tell" while it's offered. A very narrow window or large type may need scrolling, even sideways.
- For about half a second after a card opens or closes, a second tap in the same place does nothing.
- From behind, his head hides the crossing on the card of "Knee strings crossed".
- If the browser is set to prefer more contrast, its scrollbar can have gray edges that the dimmer doesn't reach.

## What's proved

These are proved for any answers and repairs, in any order.

- The five rules that must always hold are all proved.
- So are the rules for what kind of test is open, which verdict is reached, when it needs the warning, the retries, when a feel is allowed or worth suggesting, and each repair's status. Where several tests would do, as for a check, the proofs don't say which is asked.
- If he has just one fault and your answers are right, it's never cleared, any verdict includes it, and a repair that left it never passes.
- Any clear answer to a narrowing test clears a suspect, and a retry opens its own test. A king who looks sound always has a test to do or retry until he has the all clear. Only a feel can leave him a test to pass with every lamp out. Once he's ready, no repair is "Not checked".
- A check would show the mended fault, and if one string was mended, that string slack, snapped or crossed. A mended king who looks sound is accused only if every test that would show the fault was unclear.
- The key's table agrees with a separate model of the strings (motion.stet). Every fault shows in some test, and only a slack and a snapped back string look alike, so those stay or go together.
- The drawing's pose is a sound king doing the open test, and has a fault only when the verdict is that fault, with no warning.
- The answers and repairs change only by an answer to the open test, a feel, a repair, taking back, Start over or Undo, and none is lost unasked. Undo needs its button, and never replaces newer ones. Each key stands for what's listed above, and only offered answers can be made.

The proofs know tests and faults by name, not by their words or pictures. They don't say which change a button makes or that a press is heard, and they stop where the answers are handed over to be saved. They assume Stet's experimental model of pages.

## What's only tested

- Clear answers reach any fault, or the back string's tie, in three tests or fewer. Retries end in the right verdict, whichever tests were unclear, after repairs and feels too.
- All that the page shows and does is only tested, including its words, drawings, buttons, timing, saving and the dimmer. Generated presses are compared with a plain model (session.tests).
- Each test and check fits without scrolling on four sizes of phone on its side, from 667 by 375 to 932 by 430, with "his left" at least 13 px tall. Checks and felt strings' tests fit two upright phones too. A confirming test under a verdict may need scrolling, but the warning is on the first screen and is announced to screen readers.
- test/light.mjs measures the light of 27 screens, and of five with the dimmer down, with and without a high-contrast theme. Give a new kind of screen a row in scenes.tests. After changing the styles, run slow/light.sh, which dims them all. slow/light_leaks.sh checks that the measuring catches spoiled styles.
- test/offline.mjs opens the built page with no signal, a stalled one and a failing host, and through a newer release.

Nothing checks browsers other than Chromium, the browser's own bars, or how much light a real screen throws.

## Stet's parts

It uses the starter's look, icons, notices, site.Offline, and the dialog, toasts and shortcuts widgets. It leaves out extra/data_table, since its lists are short and have no columns, and extra/zoomable, since the drawing is taken in whole. It has no tooltips, since a finger can't hover, and no help sheet, since each key is printed beside what it does.
