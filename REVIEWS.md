# Reviews

## 2027-01-08, at fc91467

There are two bugs, both in the controls. None was found in the puzzles, the replay or the rubbing out of notes.

### Bugs

**1. A click can be lost while a digit is waiting, so a dry run goes on in ink and counts a jam.**

- Input: in a window of 800 by 900, open a fresh coaster 3. Type c, 1, so that the 1 is waiting. Click the middle of "Chalk" with the mouse. Type m, 3, a, 5.
- Right answer: README.md says that any other click writes a waiting digit "and then acts as usual". So chalk is in hand, the tally is `CLmDa..HB..E`, and no jam is counted. That's what happens if Enter is pressed before the click.
- What it did: it wrote the 1, the tools moved up 30 pixels, and ink stayed in hand. The tally was `CLMDA..HB..E`, and a jam was counted. Undo doesn't take that back, so the job's clean tally is gone.
- The click was also lost at 683 by 768 and 500 by 900, and at 1366 by 768 on the lowest quarter of the button. At 500 by 900, so were clicks on "Pencil", "Hint" and a box in the plan. Each time, the digit was the sheet's first mark.

**2. With ink in hand, Enter or a double click on a labelled box is refused without a word.** This one is small.

- Input: on a fresh barge 1, type h and Enter, or double-click H, whose label is 2.
- Right answer: README.md says "If the picked box can't take a number, a notice says why". Typing a number on a labelled box does give one, such as "Box H still has its label. Pick one that has lost it."
- What it did: it changed no mark, and showed no notice.

### For the owner to decide

These look deliberate, or README.md allows them, but each could cost a player something.

- **Should chalking rub out notes?** The ticket says "every way of numbering a box", and the one before says that chalking never changes a note. On barge 1, pencil 1 and 7 on A, and chalk B as 1. A still shows both.
- **May "Ink it in" take notes from a box that it numbers?** The ticket says that a box that's being numbered keeps all of its own. On coaster 3, ink C as 1 and M as 3, pencil 5 and 6 on both F and J, chalk F as 5 and J as 6, and ink it in. Rub out both numbers, and F has just 5, and J just 6.
- **Should a cleared sheet be recoverable after leaving the job?** Clearing doesn't ask, since Undo brings the sheet back. But clear it, press "Next job" and "Previous job", and Undo does nothing. The marks are gone for good.
- **Should damage that still reads as a save get a warning?** Change `"numbering"` to `"numberinh"` in one job's saved text, and it opens without its ink. Change `"is_solved"` likewise, and it's no longer solved. Change its name to `"barge_1"`, and it opens blank. None of those gives a warning, and nor did 34 of 262 random changes of one character, though each of the 34 changed a job's marks or its being solved.
- **Is it acceptable that a killed browser loses the latest marks?** README.md gives this limit. When Chromium was killed a second after two numbers were inked, both were lost without a warning. One from 70 seconds before was kept.

### What was tried

All of it was on the built site, in Chromium, with real key, mouse and touch events.

- 5,280 random steps over 24 jobs, on all four ships, beside a separate model: ink, pencil, chalk, hints, "Ink it in", Undo, Redo, clearing and reloading, with and without motion. Every box's marks, every bay in the strip and the counts agreed after each step. A full search found one answer to each job.
- Held keys, double clicks, double taps, keys behind the help, and clicks on 12 controls with a digit waiting.
- Two tabs on one job, full storage, and a save of 5,000 jobs, which opened in 0.2 seconds.
- 350 saves that were cut short or had one character changed. A cut always warned on the jobs that it lost, and one changed character never cost more than one job.
- Odd addresses, 150 leviathan jobs (the slowest opened in 0.4 seconds), and windows from 320 to 1366 wide.

Other browsers weren't tried, and nor was a tab with an older release, whose limit the ticket accepts.

## 2027-01-09, at 2f857b7

This review looked where the one above didn't, and found two more bugs. The code hasn't changed since that one, so its two are still open.

### Bugs

**1. Closing the help with a double click inks the picked box, and can count a jam.**

- Input: in a window of 1366 by 768, open a fresh barge 1. Type b, 1, f, 3, c, 5, and then a, to pick A. Open "How to play", scroll to its end, and double-click the middle of "To the crane".
- Right answer: the help closes, and that's all, as with a single click. The player gave no box a number, so the tally stays `BHFJC....`, with no jam.
- What it did: it inked A as 6, though the box under the pointer was G, in the strip. The tally was `BHFJCA...`, and a jam was counted. Undo doesn't take a jam back, so the job's clean tally is gone.
- It did the same at 1366 by 650 and 1440 by 900. It didn't at 1920 by 1080, or with a double tap at two phone sizes, where the second press met no box.
- It also happens when the help is closed from outside. On a fresh barge 1 at 1366 by 768, click A, open the help, and double-click where the plan's C shows behind it. The tally is `AH.J.....`, with a jam. If A had 9 in ink, that's lost to the 1.

**2. On a short phone screen, the replay's controls hide the certificate's stamp.** This one is small.

- Input: at 375 by 553, which is about what a browser's bars leave of a 375 by 667 phone, solve barge 1 as `BHFJCGAED`, with no jams or hints.
- Right answer: the stamp can be read, as it can at 375 by 667. It's the only place where the page says "Clean tally", which the help sets as the goal.
- What it did: the controls covered both words, and left only the stamp's edge. The same happened at 320 by 568. At that size, the stamp "Tally agreed" also pushes "On to job 2" partly out of the harbor, which cuts it off.

### For the owner to decide

- **With the pencil in hand, should Enter, a double click and the radio's button write ink?** They do, and neither README.md nor the help says so. On a fresh barge 1, click "Pencil" and double-click A. It's inked as 1, and a jam is counted. Typing a full stop, a, 1, Enter does that too, though on a coaster the same keys only pencil a 1.
- **Should each press of "Forward a turn" count?** On barge 1, type b, 1, f, 3, c, 5, and step back to "0 of 9 ashore". Three quick presses, by button or key, end at "1 of 9 ashore". With reduced motion they end at 3, and every press of "Back a turn" counts.
- **Should Enter go by the picked box?** It goes by the focused one, and the two can differ. On a fresh barge 1, type b, 1, click Undo, and press Enter. B is still picked, but nothing is written or said. Or type a, !, Enter, and the pick jumps from the hint's B back to A.
- **Must the site be at the top of its host?** As released, /index.html says "There's nothing at this address", and served from a folder, the page is blank. README.md doesn't say so.

### What was tried

All of it was on the site that `stet release` writes, in Chromium, with real key, mouse and touch events.

- The words, beside a separate model, over 40 jobs on all four ships, including each ship's last. All agreed: 341 hints with their rivals and turns, 1,020 of the radio's reports, 986 frames' captions and outlines, and the harbor after 203 steps back amid numbering and replaying. No job needed more looking ahead than the help says.
- Double clicks and taps on controls that then vanish, and on boxes while the crane moves. Enter and Space held on "Hint" and on the tally. Keys after the focused button is disabled, and Back and Forward with a digit waiting.
- Caps Lock, the number pad, and keys as French, German and Russian keyboards send them.
- Blocked storage, storage cleared during a job, a frozen tab, a tab brought back by Back, and two tabs taking turns on different jobs. None lost a mark that it should have kept, and blocked storage was reported.
- Saves and open tabs from the two releases before this one, as development builds. Their saves open with every note. README.md says that a tab from before chalk drops the chalk, but here it saved nothing, and said that it couldn't.
- Pictures of forced colors, crowded notes, a phone on its side, and the certificate in windows from 320 to 960 wide.

Other browsers and a real screen reader weren't tried.
