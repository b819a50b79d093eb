# Reviews

## 2027-01-08, at fc91467

There are two bugs, both in the controls. None was found in the puzzles, the replay or the rubbing out of notes.

### Bugs

**1. A click can be lost while a digit is waiting, so a dry run goes on in ink and counts a jam.**

- Input: in a window of 800 by 900, open a fresh coaster 3. Type c, 1, so that the 1 is waiting. Click the middle of "Chalk" with the mouse. Type m, 3, a, 5.
- Right answer: README.md says that any other click writes a waiting digit "and then acts as usual". So chalk is in hand, the tally is `CLmDa..HB..E`, and no jam is counted. That's what happens if Enter is pressed before the click.
- What it did: it wrote the 1, the tools moved up 30 pixels, and ink stayed in hand. The tally was `CLMDA..HB..E`, and a jam was counted. Undo doesn't take that back, so the job's clean tally is gone.
- The click was also lost at 683 by 768 and 500 by 900, and at 1366 by 768 on the lowest quarter of the button. At 500 by 900, so were clicks on "Pencil", "Hint" and a box in the plan. Each time, the digit was the sheet's first mark.

**2. With ink in hand, Enter or a double click on a labelled box is refused without a word.** This one is small.

- Input: on a fresh barge 1, type h and Enter, or double-click H, whose label is 2.
- Right answer: README.md says "If the picked box can't take a number, a notice says why". Typing a number on a labelled box does give one, such as "Box H still has its label. Pick one that has lost it."
- What it did: it changed no mark, and showed no notice.

### For the owner to decide

These look deliberate, or README.md allows them, but each could cost a player something.

- **Should chalking rub out notes?** The ticket says "every way of numbering a box", and the one before says that chalking never changes a note. On barge 1, pencil 1 and 7 on A, and chalk B as 1. A still shows both.
- **May "Ink it in" take notes from a box that it numbers?** The ticket says that a box that's being numbered keeps all of its own. On coaster 3, ink C as 1 and M as 3, pencil 5 and 6 on both F and J, chalk F as 5 and J as 6, and ink it in. Rub out both numbers, and F has just 5, and J just 6.
- **Should a cleared sheet be recoverable after leaving the job?** Clearing doesn't ask, since Undo brings the sheet back. But clear it, press "Next job" and "Previous job", and Undo does nothing. The marks are gone for good.
- **Should damage that still reads as a save get a warning?** Change `"numbering"` to `"numberinh"` in one job's saved text, and it opens without its ink. Change `"is_solved"` likewise, and it's no longer solved. Change its name to `"barge_1"`, and it opens blank. None of those gives a warning, and nor did 34 of 262 random changes of one character, though each of the 34 changed a job's marks or its being solved.
- **Is it acceptable that a killed browser loses the latest marks?** README.md gives this limit. When Chromium was killed a second after two numbers were inked, both were lost without a warning. One from 70 seconds before was kept.

### What was tried

All of it was on the built site, in Chromium, with real key, mouse and touch events.

- 5,280 random steps over 24 jobs, on all four ships, beside a separate model: ink, pencil, chalk, hints, "Ink it in", Undo, Redo, clearing and reloading, with and without motion. Every box's marks, every bay in the strip and the counts agreed after each step. A full search found one answer to each job.
- Held keys, double clicks, double taps, keys behind the help, and clicks on 12 controls with a digit waiting.
- Two tabs on one job, full storage, and a save of 5,000 jobs, which opened in 0.2 seconds.
- 350 saves that were cut short or had one character changed. A cut always warned on the jobs that it lost, and one changed character never cost more than one job.
- Odd addresses, 150 leviathan jobs (the slowest opened in 0.4 seconds), and windows from 320 to 1366 wide.

Other browsers weren't tried, and nor was a tab with an older release, whose limit the ticket accepts.
