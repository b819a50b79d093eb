# The Crane Driver's Tally

This is a logic puzzle for one player, on a web page. A crane unloaded a ship in numbered order, first lifting any boxes in the way onto other stacks, and most of the numbers have since washed off. You have the starting stacks, the few labels that are left, and the driver's tally of how many boxes were moved on each turn. From those, you work out every box's number.

There are four ships, of 9 to 20 boxes, and each has 9,999 puzzles, which are called jobs. You can send a job's address to a friend, and your work is kept in your browser.

## Start it and play

The game is written in Stet, whose pages are experimental, and it has only been tried in Chromium. With Stet and Node 22.15 or later installed, run this in the project's folder:

    stet run --watch

Open http://127.0.0.1:8080/?ship=barge&job=1, which is barge 1. A letter picks a box and a digit numbers it, so typing this solves the job:

    b1f3c5g6a7e8d9

The driver's radio says "The tally agrees. Every box is ashore, in its proper order." When the crane has caught up, a certificate is stamped "Clean tally", and says "9 boxes ashore in 15 lifts, with no jams and no hints."

You can also click a box in any picture, and then its number in the tally. The crane replays as far as your numbers go, and jams if they don't match the tally. A strip shows the bay before each turn. There are three tools: ink is for answers, the pencil is for notes, and chalk is for dry runs, whose jams aren't counted. A hint explains the next deduction, and "How to play" has a worked turn, a dry run and all the keys.

## What is proved, checked and tested

**It's proved** that the crane moves the boxes as it should, that each job has one answer, that the reasons for jams and the hints are true, and that each tool changes only the marks that it should. In the rules below, a file's name in brackets means that what comes before it is proved in that file, in site/src/rules. The proofs cover that code unless it crashes or never finishes, and don't cover the page that calls it. They have one assumption, which is that the search `is_settled` finishes. It's proved to do so unless it runs out of stack, and it only recurses once for each turn that it looks ahead.

**Each deal is checked** for the three things below, and it's proved that no puzzle can be made without them (puzzle.stet).

- Every box leaves exactly once, and the bay ends empty.
- More than half of the labels are missing, and the rest are true.
- The whole order can be deduced a turn at a time. A wrong choice jams within one more turn on the barge, two on the coaster, three on the freighter and four on the leviathan.

**Everything else is only tested,** including the rest of the rules below.

- The dealer always comes up with a puzzle, and it's the one that was released. The scripts in test/ deal all 39,996 jobs as native code, and the page tests compare a few with what the browser deals. A second crane, which shares no code with the first, searches every order of some jobs on each ship.
- Each control applies the right rule to the right sheet, and the page uses the answer. model.tests plays at random with all three tools, beside a plain model.
- The page draws and says the right things, at the right times. drawings.tests plays a job on each ship, and reads every frame back against a plain crane.
- A save is written and read back intact, and jobs are rescued from one that's cut short or is no longer valid JSON.

## The rules

A rule that begins with **Always** must always hold, whatever else is changed.

### The crane

- **Always:** A box that's in the way goes to the shortest other stack, and a tie goes left. A turn moves the boxes on top of its own box, takes that one away, and changes nothing else (bay.stet).
- **Always:** Wherever a replay stops, each box has either left once or is still aboard (replay.stet).
- **Always:** The replay takes the boxes in numbered order, each from under as many as the tally says. It stops early only at a number that's missing or contradicts a clue (replay.stet, progress.stet).
- The crane waits at a missing number even where one box alone fits.
- **Always:** The crane jams before a turn whose box has the wrong count on top, or that no box fits, and the reason that's given is true. When an earlier number is blamed, one is wrong, and a player who has made no mistake never has a jam (progress.stet).
- **Always:** The animation and the strip are given the same moves as the replay makes (lifts.stet). A step of the animation skips no lift and begins none partway, and if you change a turn that the crane has begun, it goes back to that turn (playhead.stet).
- **Always:** A moved box shows its letter and its notes in every view.
- With reduced motion, the Watch buttons show each bay for a second, with nothing sliding. Writing a number, or stepping the replay, jumps at once.

### Jobs, hints and counts

- **Always:** No other order than a job's answer fits its tally and its labels (puzzle.stet, deduce.stet).
- **Always:** A job is solved when its labels and ink are the original numbers, and only then (progress.stet, change.stet).
- **Always:** A hint never names a wrong number, or calls a right one wrong. It lists every other box that fits the turn, and each of those does jam by the turn that it gives (hint.stet).
- A hint goes by the labels and the ink alone, and writes ink whichever tool is in hand.
- A jam is counted when a change makes the ink jam, and it didn't before. A dry run is counted when a mark puts chalk on a sheet that had none.
- Undo and Redo count nothing (change.stet). Neither they nor clearing the sheet take a count back.
- **Always:** A solved job's counts never change (saves.stet).
- Any jam or hint spoils a clean tally. Dry runs don't, and the certificate gives their count unless it's zero.
- An address that names no job opens the latest that was worked on, and is replaced by that job's own.
- A job is dealt from its ship and its number, and stays as it's dealt, even if it repeats another, as barge 178 does 56. A change to deal.stet or ship.stet would change the jobs under people's links and saved sheets.

### Marks

- **Always:** A label is never changed (sheet.stet).
- **Always:** Across labels, ink and chalk, a box has one number at most, and a number one box (run.stet). So writing a number again moves it.
- **Always:** Pencilling or rubbing out on one box changes no other box's marks. Either takes off that box's ink or chalk (sheet.stet).
- Ink or chalk covers a box's notes, and they show again when it comes off.
- If the picked box can't take a number, a notice says why, and the pick moves to any box that has that number.
- Clearing the sheet takes off all ink, chalk and notes. It doesn't ask first, since Undo brings them back.

### Pencil notes

- **Always:** Inking a number, right or wrong, rubs it out of every other box's notes, even those that are covered. It takes no other number out of any notes, and never changes that box's own. A number that's refused, or that the box already has in ink, changes nothing (sheet.stet). That goes for every way of inking, including a hint.
- **Always:** "Ink it in" takes from each box just its notes of the numbers that were chalked on other boxes (sheet.stet). So if it makes F 5 and J 6, J keeps a note of 6, and loses a note of 5.
- **Always:** One Undo takes a number back, and restores every note that went with it.
- Redo takes those notes away again, and they don't come back when the number is rubbed out or moved.
- A number that another box has in ink or chalk can still be pencilled. That note stays, across a reload too, until the number is next inked on another box.
- **Always:** Pencilling writes no ink (mark.stet), and never jams ink that wasn't jammed (progress.stet). So it counts no jam, and with the pencil in hand, only a hint or "Ink it in" writes new ink.

### Chalk

- The comma key takes up chalk, or ink if chalk is in hand. With chalk in hand, every way of numbering a box writes chalk, which moves and comes off as ink does.
- **Always:** Chalk goes on just where the box and the number have no label or ink, and ink replaces only the chalk on its box or its number (sheet.stet).
- **Always:** Chalking and wiping change no label, ink or note (sheet.stet). So they never count a jam or solve a job.
- **Always:** A dry run moves the boxes, and stops, exactly as the same numbers would in ink. Chalk only takes the crane on from where the ink leaves it, and if the ink alone jams, that's the jam that's reported (run.stet).
- The crane, the strip, the radio and the replay's controls follow labels, ink and chalk together. A jam that needs chalk is reported as a dry run's, and the strip marks each bay that the ink alone wouldn't reach.
- **Always:** "Ink it in" turns each chalked number to ink on the same box (sheet.stet).
- "Wipe chalk" (the - key) removes all the chalk, and "Ink it in" (the = key) is refused while the crane is jammed. Each is one step for Undo, and leaves the same tool in hand.
- A chalked number is on a round slate with a dashed edge, and the tally shows its box as a small letter. A screen reader says that it's chalk.

### The next number

- The next number is the one at which the crane has stopped, even in a dry run. Enter, a double click and the radio's button give it to a box with the tool in hand, as pressing it in the tally does. But they never take it off, and mark no box that's ashore.
- The radio's button is disabled if the picked box can't take that number, or already shows it. With the pencil in hand, it reads "Pencil 1 on A", or the like.
- Enter or a double click is refused as a press in the tally is. A label gives its notice even for a box that's ashore, but once every box is ashore, they say nothing.

### Keys and clicks

- With any tool, a digit that could begin a longer number on the ship waits, with no time limit, and shows in place of any notice. A second digit completes the number, and both are dropped if the ship has no such number. Other digits are written at once.
- Backspace, Escape, Undo's key, or the Undo or Rub out button drops a waiting digit, and does nothing else. Enter writes it, and does nothing else. Any other key but Shift writes it and then acts as usual. Ctrl or ⌘ by itself writes it on coming up, since it may be the start of Undo's key.
- Any other click or tap writes a waiting digit as it ends, and then acts on what was under it, wherever the digit has moved that. A press that scrolls the page leaves the digit waiting.
- If the digit gives a disabled button something to do, as it may "Ink it in", that click presses it. The radio's button is the exception, since it hadn't yet named a box.
- What a run of keys writes never depends on how fast it's typed. A number that's dropped changes no mark, and counts no jam.
- A held key acts once, apart from those for Undo, Redo and stepping the replay, where each repeat counts as another press.
- Picking a box by its letter doesn't scroll the page.
- **Always:** A click acts on what it was aimed at, and a double click marks no box but the one that took both clicks.
- If the first half of a double click closes the help, or puts another control under the pointer, the second half does nothing.

### Saved work

- **Always:** If a sheet's saved marks are read back intact, it reopens just as it was. Any that the player couldn't have made are left out, such as chalk that clashes with a label or ink (sheet.stet).
- **Always:** Marking a job changes no other job's work (saves.stet), and no two jobs are saved under one name (job.stet).
- **Always:** Damage to one job's saved work never costs another job its marks, its counts or its being solved. That's proved only for a save that's still valid JSON, where each job gets what its own part says, and a part that can't be read is kept (saves.stet).
- A job whose own part can't be read opens blank and says so, and its text is kept until that job is marked. If the latest job can't be read, barge 1 stands in for it.
- If a save has lost its shape, as when it's cut short, each job whose part is still whole opens. Until the next mark, a job that has no part says that it may have lost its work. If nothing can be read, the page says that, and the next mark moves the text to the key "crane-drivers-tally.unread".
- If a save fails, the radio says so until one succeeds.
- If another tab changes a job's sheet, this tab goes on from that sheet, and its Undo starts afresh. If this tab missed the change, a press that repeats it does nothing, and nor does Rub out on a box whose number has changed. "Wipe chalk" and "Ink it in" act on that tab's chalk too.

### Layout

- One notice shows at a time, for five seconds, and it never covers or moves the tally or the tools.
- At 1366 by 650, the strip, the tally and the tools all fit the window, on every ship. At 375 by 667, the barge's tally and tools do. The harbor shrinks to make room, and the strip scrolls sideways.
- From 320 wide and 553 high, on every ship, the certificate's stamp, sentence and link, and the replay's controls, are whole, and none covers another. A finished job's harbor grows to hold them, so the page may need scrolling.

## Limits

- A browser that's killed can lose its last minute of work.
- Undo's history ends on leaving a job, so a cleared sheet is then gone.
- "Forward a turn" goes to the end of the turn that's under way, however often it's pressed meanwhile.
- Enter goes by the box or button that has the focus.
- The site must be served at the top of its host.
- A click can miss a box that the crane or the scrolling strip takes away while the button is down. The plan's boxes stay still.
- A notice can float over the certificate's stamp, or the rest of the harbor, for its five seconds.
- A solved job with a four-digit number crowds the masthead in a narrow window. The title can meet "Previous job", and the help button can wrap to a row of its own.
- A tab that still has the release from before chalk may drop every job's chalk and count of dry runs when it saves, or may fail to save.
- Damage to a save isn't noticed if it can still be read, as with a changed digit or a misspelled field.
- If damage turns one job's name into another's, there's no telling which part is whose, so that job gets the first that can be read.

## The code

    stet prove           # proves the claims
    stet test            # runs the tests, which need Chromium
    stet test --scripts  # also deals every job
    stet release         # writes the site to site/dist

site/src/rules has the rules, with no state or views, and site/src/views draws the page. The state is in site/src. There, game.stet has the pick, the tool in hand and what each control does, and worksheet.stet has the job's saved sheet, with Undo and catching up with other tabs. waiting_digit.stet has all the rules for a digit that waits. The page tests are filed by subject, and share the helpers in playing.tests and saved_work.tests.

The page uses Stet's look, icons, dialog, tooltips, shortcuts and undo. It leaves out extra/data_table, since the tally is a row of keys with nothing to sort or filter, the tabs widget, since the ships are links to addresses, and toasts, since they stack up and are fixed to the window, where the tally can scroll under them.
