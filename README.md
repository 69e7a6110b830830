# Marionette Fault Finder

A backstage key that works out which of a marionette's strings is slack, snapped or crossed, from how he moves. It's a web page with no server, in dim amber on near-black. It's written in Stet, whose pages are experimental.

Hang the king up, do the test that the drawing acts out, and press the picture that matches what he does, or **I can't tell**. Lamps go out and the drawing dims until one fault is left, with its repair and a way to check it.

- **Take back** removes any answer, and says first how many suspects that will restore.
- Press a **lamp** to see its fault, or to find out which answer cleared it.
- Left and right are always the king's own. **From behind** turns the drawings round, and the slider dims the panel. Both are remembered.
- The keys are 1 to 4 to answer, 0 if you can't tell, Backspace to take back, and S to start over.
- Answers outlast a reload, but a new tab starts afresh. A second press within 350 ms is ignored, as a double tap.

To run it, with Node 22.15 or later:

    stet run --watch    # serves the page
    stet test           # runs the tests, some of them in Chromium
    stet prove          # proves the claims
    stet release        # writes the site to site/dist

## The stringing plan

The king has six strings. His head hangs from the nose of the control and his back from its tail, his hands from the hand bar, and his knees from the leg bar. Each string can be slack or snapped, and the pair on either bar can be crossed. That makes 14 faults, and there are nine tests.

The plan and the repairs were devised for this page, and haven't been tried on a real puppet.

## Where the brief left a choice

- **If two answers rule out the same fault,** taking back one doesn't restore it, since it still doesn't fit the other.
- **The key assumes one fault at a time.** It offers all of a test's answers, even those that fit no suspect, and says so if no single fault fits. With two faults it may name just one, so run it again after a repair.
- **If a fault is left though nothing has looked wrong,** the page names it and offers an untried test that would confirm it. So a sound king can get the all clear.

## What's proved

These hold for any answers, in any order. The files are in site/src.

- A fault is in play exactly as long as it fits every answer, and "I can't tell" rules nothing out (inquiry.stet).
- Taking back an answer keeps the others, and restores just the faults that no other answer rules out. Giving an answer and taking it back changes nothing (inquiry.stet).
- If he has one of the 14 faults and your answers are right, that fault is never cleared (inquiry.stet).
- The next test is unanswered and separates some of the suspects, and no other such test has a better score. The key doesn't stop while there is one (choice.stet, verdict.stet). That the score is how many suspects a test leaves on average is only tested.
- Two faults that no test separates stay or go together, and a tie holds every suspect (verdict.stet). A slack and a snapped back string are the only such pair (key.stet).
- Every fault shows in some test, and what it makes him do is always among that test's answers (key.stet).
- The key's table agrees with a separate, simple model of how the strings move him (motion.stet).

## What's only tested

- With clear answers, it takes three tests or fewer to reach any fault, or the tied pair.
- The choice of a test to retry, to confirm a fault or to check a repair.
- All that the page shows and does: the lamps, the counts, the drawings, the repair notes, the keys, double taps, Undo, saving and the layout on a phone.

The colors, and how dim they are, have only been checked by eye, in Chromium.

## Stet's parts

It uses the starter's look, icons, and the dialog, toasts and shortcuts widgets. It leaves out these:

- extra/data_table, since the lamps and the answers are short lists of buttons, with no columns to sort or search.
- extra/zoomable, since the drawing has to be taken in whole, by someone with one hand free.
- Tooltips, since a finger can't hover. A lamp opens a dialog instead.
- The shortcuts' help sheet, since each key is printed beside what it does.
