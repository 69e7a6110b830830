# Marionette Fault Finder

A backstage key that works out which of a marionette's strings is slack, snapped or crossed, from how he moves. It's a web page with no server, in dim amber on near-black. It's written in Stet, whose pages are experimental.

Hang the king up, do the test that the drawing acts out, and press the picture that matches what he does, or **I can't tell**. Lamps go out and the drawing dims until one fault is left, with its repair. Press **I've mended this**, and the key checks the repair and looks for another fault, until he's **Ready to go on**.

- **Take back** removes any answer, and says first how many suspects that will restore.
- Press a **lamp** to see its fault, to find out which answer cleared it, or to say **This string feels fine**.
- Left and right are always the king's own. **From behind** turns the drawings round, and the slider dims the panel. Both are remembered.
- A finger sets the dimmer only by dragging its knob sideways. A swipe up or down from it never changes the brightness, even for a moment, and nor does a tap on its track. The way that a finger first goes decides which it is. The mouse and the arrow keys set it as usual.
- The keys are 1 to 4 to answer, 0 if you can't tell, M to record the repair of a verdict's one fault, Backspace to take back, and S to start over. Every fresh press counts, however soon it comes, so the same keys give the same answers at any pace. A held key counts once.
- Answers and repairs outlast a reload, but a new tab starts afresh. A tap or click that would change them within 350 ms of the last change is ignored, as a double tap.
- It opens with no signal, once it has been opened with one. See "With no signal" for the limits.

To run it, with Node 22.15 or later:

    stet run --watch       # serves the page
    stet test              # runs the tests, some of them in Chromium
    stet test --scripts    # also measures the screen's light, and opens it with no signal
    slow/light.sh          # measures it in full, which takes over a minute
    slow/light_leaks.sh    # checks that the measuring catches spoiled styles
    stet prove             # proves the claims
    stet release           # writes the site to site/dist

## What the owner has decided

- **The dark wins over a high-contrast theme.** The panel stays amber on black.
- **The last suspect string may brighten.** It goes back to full glow, so that it stands out.
- **The limits on light are right** as test/light.mjs has them.
- **A reload may end Undo,** and after a failed save it may bring back the last answers that were saved.
- **The key finds one fault at a time.** With two, it may name only one, or none, or a string that's whole: a crossed pair whose right string has snapped is taken for a snapped left one. So every verdict that names a fault or a tie says once to record the repair.
- **Nothing is cut until it has been felt to be broken.** A snapped string's note begins by feeling up from the king, and says to cut nothing if it's whole. It then offers the card of the likelier fault: the crossed pair if a hand or knee string runs to the wrong end of its bar, and otherwise that string's slack fault.
- **An end of a bar is always named by his side,** as in "the end on his left", in every instruction, repair and card. From behind doesn't change those words.
- **A repair's own check is the one that's answered before the next repair.** The same test, done after a later repair, can pass the earlier one but can't fail it.
- **A failed check stays in the list,** even if a second fault caused it, or a later repair has him ready to go on.
- **M works on a verdict that has the warning,** since that names one fault too. Like the other keys, it does nothing while a card is open.
- **One card is open at a time.** A card that's offered on another takes its place.
- **Taking back a repair needn't offer Undo again,** and repairs need no limit.
- **Every change has its light measured with the dimmer down, and under a high-contrast theme.** A few screens will do, including a card and a toast.

## Seeing a repair through

- **Recording it.** Every repair note, in a verdict, a tie or a card, ends with "I've mended this". That records its one fault and closes any card. The answers so far are put aside, so all 14 faults are back in play. The lamps, cards, drawing and "Your answers" count only the answers since the last repair.
- **The check** comes first, headed "Before he goes back on". It's the test in which the mended fault stands out best, and it's answered like any other. Whenever it has no answer, it's the open test and no verdict shows, even if later answers stand.
- **After the check,** tests are chosen as before. But a confirming test is asked as an ordinary one, with no fault named, and the all clear is headed "Ready to go on". If nothing has looked wrong and only unclear tests could clear the rest, the verdict shows with its warning and retries.
- **"Tonight's repairs"** lists each one, oldest first, repeats included, with the first of these that applies:
  - "Failed its check": its own check was answered with something that a sound king doesn't do.
  - "Passed": since that repair, he has done what a sound king does in a test that would have shown that fault. Answers that a later repair put aside count, and those that were taken back don't.
  - "Not checked".
- **Taking it back.** The last repair can be taken back, by its button or Backspace, while no answer follows it. The answers that it put aside come back as they stood.
- **Start over** clears the answers and the repairs, and Undo brings both back. Undo lasts ten seconds, and a new answer or repair ends it sooner.

These must always hold:

- "All clear" and "Ready to go on" show only when, since any last repair, he has passed for each of the 14 faults a test that would have shown it.
- A fault is in play exactly as long as it fits every answer since the last repair.
- Recording a repair and taking it back changes nothing.

## Crossing off a string

- **Saying so.** The card of a slack or snapped fault has "This string feels fine", while either of that string's two faults is in play. It clears both, and closes the card. A crossed pair's card has no such button.
- **It's an answer.** It's listed in its turn, as in "Left knee string: Feels fine", and a card names it as in "Cleared by feel, level hang". It can be taken back, by its button or Backspace. It outlasts a reload, ends Undo, and is put aside by a repair.
- **It isn't a test.** The key never waits for it, and it doesn't count towards "Test 2". It can't answer a check, or pass or fail a repair. The key carries on from the faults that are left.
- **A tie suggests it** when crossing off some string would clear some of its faults and leave others: "Retry a test, or feel a string and cross it off on its card." No other tie says that.
- **It counts towards neither "All clear" nor "Ready to go on",** since each takes a test for every fault. If every lamp is out and nothing has looked wrong, but only a feel has cleared some fault, the key asks the first untried test that would show such a fault. It says why: "A string that feels fine still has a test to pass." If those tests were all unclear, it says "Not ready yet", and offers to retry them. The lamps stay out meanwhile, and the drawing's caption never speaks of lit strings when there are none.

These must always hold:

- Saying that a string feels fine clears no fault but that string's slack and snapped ones.
- Saying so and taking it back leaves the answers and repairs as they were.
- If it's never pressed, the suspects, tests and verdicts are what they'd be without the button.

## With no signal

Once the released page has been opened with a signal, the browser keeps a copy. It then reloads or opens without one, with the answers, repairs and switches as they'd otherwise be, and no brighter than it was set. With a signal, a reload brings any newer release, which becomes the copy. If the signal is too weak to bring it in about three seconds, the copy opens, and the newer release is fetched for next time.

In these cases there's no copy to open, so with no signal you get the browser's own error page, which may be white:

- **A first visit,** in each browser and at each site that serves the page.
- **A first visit that was too short.** The copy is saved a second or two after the page appears, and later on a weak signal.
- **The browser has dropped the copy.** It does when you clear the site's data or close a private window. It may when storage is short, or when the page hasn't been opened for a while, which in Safari can be a week. So open it with a signal on the day.
- **The browser can't keep one.** The page has to be served over https, or from localhost, to a browser that allows service workers and has room.
- **A hard reload,** such as Shift with Reload, which skips the copy.

## The stringing plan

The king has six strings. His head hangs from the nose of the control and his back from its tail, his hands from the hand bar, and his knees from the leg bar. Each string can be slack or snapped, and the pair on either bar can be crossed. That makes 14 faults, and there are nine tests.

The plan and the repairs were devised for this page, and haven't been tried on a real puppet.

## Where the brief left a choice

- **If two answers rule out the same fault,** taking back one doesn't restore it, since it still doesn't fit the other.
- **The key offers all of a test's answers,** even those that fit no suspect, and says so if no single fault fits.
- **If a fault or a tie is left though nothing has looked wrong,** the page names it and says so, ahead of any repair. It offers an untried test that would confirm it, or else a retry of the unclear tests that would help. So a sound king can get the all clear.

## What's proved

These hold for any answers and repairs, in any order. "The answers" are those since the last repair, unless a line says otherwise. The files are in site/src.

An answer is *right* if he really moves that way, and a feel is right if the string is neither slack nor snapped. He has *passed* for a fault when he has done what a sound king does, in a test that would have shown that fault.

**The suspects** (inquiry.stet)

- A fault is in play exactly as long as it fits every answer since the last repair, and "I can't tell" rules nothing out.
- A feel can be given just while its string's slack or snapped fault is in play. It clears both, and no other (request.stet).
- Taking back an answer keeps the others, and restores just the faults that no other answer rules out. Giving an answer and taking it back changes nothing.
- If he has just one of the 14 faults and your answers are right, that fault is never cleared.
- Recording a repair keeps the earlier ones, puts every answer aside, and brings all 14 faults back into play.

**The next test** (choice.stet, verdict.stet)

- Once any check is answered, the key goes on asking as long as an untried test can separate the suspects.
- Of those tests, it asks one that leaves the fewest suspects on average, taking each suspect in turn as the real fault. Any clear answer to it clears a suspect.

**The verdict** (verdict.stet)

- "All clear" comes exactly when there's no repair, nothing has looked wrong, and he has passed for every fault.
- "Ready to go on" comes exactly when there's a repair, nothing has looked wrong, no check is open, and he has passed for every fault since the last repair.
- If every lamp is out and he lacks only such a pass, the key asks an untried test that could give it. If those tests were all unclear, it's "Not ready yet", with just those to retry.
- Without a feel, the key never asks those extra tests or says "Not ready yet". That's the proved part of the rule that nothing changes if you never press "This string feels fine".
- If he has just one of the 14 faults and your answers are right, any verdict is that fault or a tie that holds it.
- Two faults that no test separates stay or go together, and a tie holds every suspect. Its retries are just the unclear tests that would narrow it. If there are none, neither a test nor a feel separates it.
- A feel counts as worth suggesting exactly when crossing off some string would clear some suspects and leave others. That a tie then says so is only tested.
- A verdict that names faults counts as unconfirmed exactly when nothing has looked wrong. A test offered to confirm it would show every suspect, and one is offered whenever such a test is untried or was unclear.
- After a repair, while nothing has looked wrong, a verdict names a fault only if every test that would show it was tried and was unclear.
- While nothing has looked wrong, there's always a test to do or to retry, until "All clear" or "Ready to go on".
- Taking back a test that's offered for a retry opens that same test.

**The repair's check** (verdict.stet, key.stet)

- After a repair, its check is open exactly as long as that test has no answer. No verdict is reached meanwhile.
- The check would show the mended fault if it were still there. If one string was mended, it would also show that string slack, snapped or crossed.

**Tonight's repairs** (repair_status.stet)

- Each repair is failed, passed or not checked exactly as "Seeing a repair through" says.
- If he has had the fault ever since its repair, and no other, right answers never pass that repair.
- Once he's ready to go on, no repair is left as "Not checked".

**The drawing's pose** (portrayal.stet)

- Whenever a test is open, including a confirming one, the pose chosen is a sound king doing that test.
- The pose has a fault exactly when that's the only one left, something has looked wrong and no check is open.

**Presses, keys and Undo** (request.stet, app.stet, keyboard.stet)

- The answers and repairs change only in these ways: answering the open test, feeling a string, recording a repair, taking one of those back, starting over, and Undo. None loses an answer or a repair that it wasn't asked to remove.
- Only the last repair can be taken back, and just while no answer follows it.
- Recording a repair or a feel, and then taking it back, leaves the answers and repairs exactly as they were.
- Undo needs its button to be pressed, brings back only what a Start over cleared, and never replaces newer answers or repairs.
- In the list of keys, 1 to 4 stand only for the open test's answers in order, 0 for "I can't tell", M for the repair of a verdict's one fault, Backspace for taking back the last answer or repair, and S for starting over.
- No answer button or key makes an answer that its test doesn't offer.

**The key** (key.stet, motion.stet)

- Every fault shows in some test.
- What he does, with any one fault or none, is always among a test's answers.
- A slack and a snapped back string are the only pair that no test separates.
- The key's table agrees with a separate, simple model of how the strings move him.

### Where the proofs stop

- They know tests, signs and verdicts by name. They say nothing about the words or pictures that the page shows for them.
- They don't say which change each button makes, or that a press or a key is heard at all. So it's only tested that pressing a lamp changes no answer, and that Undo is offered and ends when it should.
- Where several tests would meet a rule above, they don't say which is asked. That includes a repair's check.
- They end where the answers and repairs are handed over to be saved. Apart from the browser's copy of the page, only the dimmer and From behind save anything else, and it's only tested that they leave the answers alone.
- They trust your answers. One wrong answer or feel can clear the real fault, and a wrong answer to a test can end in "All clear".
- They take him to have one fault at most. With two, a repair that didn't work can even be listed as "Passed".
- Those about the page assume that it runs as Stet's experimental model of pages says.
- They can't say that a real puppet moves as the model does.

## What's checked as it runs

Saved answers and repairs are checked as they're loaded, including the answers that were put aside. If they can't be read, name an unknown fault or string, answer a test or feel a string twice with no repair between, or have a sign that their test doesn't offer, they're all dropped and the key starts afresh. Those that were saved before there were feels still open.

## What's only tested

- With clear answers, it takes three tests or fewer to reach any fault, or the tied pair.
- Whichever tests are unclear at first, retrying them with right answers ends in the right verdict. That's tried for every fault and a sound king, with every set of unclear tests, before any repair and after each of the 14.
- So it does after feels. A sound king ends up with the all clear, or ready if he's been mended, with every set of felt strings and of unclear tests. Before any repair, generated faults, feels and unclear tests end in the right verdict.
- The words. Each test's instruction and question are compared with the strings that the model pulls. The answers, repair notes, routes and labels are read back too. A repair has to lift whatever its fault lets drop, before the thread is tied off. Every side that an instruction, a repair step or a route names has to be his. Every step that cuts has to depend on a break, in a note that begins by feeling the string. The cards that each note offers are compared with a list.
- Quick keys. Generated runs of keys, 0 to 400 ms apart, end just as they do when they're pressed slowly.
- A finger on the dimmer, in Chromium (dimmer.tests). Seven shapes of swipe, from five places at three settings, leave it alone. Dragging its knob, the mouse and the keys set it.
- Neither switch changes the answers, as they're shown or as they're saved. That's tried at every setting of both, with none to three answers.
- Each of the nine tests fits without scrolling on four sizes of phone on its side, from 667 by 375 to 932 by 430, with "his left" and "his right" at least 13 px tall. So does each check, as soon as its repair is recorded, and a felt string's test with its reason, and those on two upright phones too. Before any repair, a confirming test has a verdict above it, and may need scrolling.
- The warning that nothing has looked wrong is on a small phone's first screen, above any repair, and in the part that's announced to screen readers. That's tried on each false alarm that a sound king gets when tests are unclear, none is taken back and there's no repair.
- All that the page shows and does: the lamps, the counts, the drawings, the verdict with its warning and its advice to record the repair, the list of repairs, which fault a note records, which cards have "This string feels fine" and which string it crosses off, a test's number, which button does what, what a screen reader calls it, double taps, saving and the layout on a phone. Generated runs of presses, keys and reloads are compared with plain lists of answers and repairs (session.tests).
- The light (test/light.mjs). It photographs 27 screens in Chromium, including a fault's card, a check, the list of repairs, a toast, a notice and a phone held both ways. Each is taken at full brightness. Five, including a card and a toast, are also taken at the dimmer's lowest, with and without a high-contrast theme. slow/light.sh does that for them all, so run it after any change to the styles. No pixel may be brighter than the panel's ambers as the dimmer scales them, and no screen may give off over 2% of a white one's light. A new kind of screen needs a row in site/src/scenes.tests.
- Opening with no signal (test/offline.mjs). In Chromium, with its ordinary cache cleared, the built page is reloaded with no signal, a stalled one and a failing host, and each frame that's captured is held to the same limits on light. It's also opened after the browser has been closed. A newer release has to arrive with a signal and stay without one, and one that only half arrives mustn't spoil the copy.

Nothing checks other browsers, the browser's own bars, or how much light a real screen throws in the wings.

## Stet's parts

It uses the starter's look, icons, notices, site.Offline, and the dialog, toasts and shortcuts widgets. It leaves out these:

- extra/data_table, since the lamps and the answers are short lists of buttons, with no columns to sort or search.
- extra/zoomable, since the drawing has to be taken in whole, by someone with one hand free.
- Tooltips, since a finger can't hover. A lamp opens a dialog instead.
- The shortcuts' help sheet, since each key is printed beside what it does.
