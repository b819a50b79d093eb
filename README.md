# The Crane Driver's Tally

A logic puzzle. A crane unloaded a ship in numbered order, first lifting any boxes in the way onto the shortest other stack, with ties going left. Most of the numbers have washed off. From the starting stacks, and the driver's tally of how many boxes were moved on each turn, work out every box's number.

Pick a box in any picture, and then its number in the tally, in ink, pencil or chalk. Inking a number rubs it out of the other boxes' notes. The crane replays as far as your numbers go, and a strip shows the bay before each turn. Chalk is for dry runs, whose jams aren't counted. Hints explain the next deduction. There are four ships, of 9 to 20 boxes, with 9,999 jobs each. A job's address can be sent to a friend, and your work is kept in the browser. "How to play" has a worked turn, a dry run and the keys.

It's written in Stet, whose pages are experimental. It has only been tried in Chromium.

    stet run --watch     # serves it at http://127.0.0.1:8080
    stet prove           # proves the claims
    stet test            # needs Node 22.15 or later, and Chromium
    stet test --scripts  # also deals every job
    stet release         # writes the site to site/dist

## The rules that it keeps

The rules in this first list are proved of the code in site/src/rules, unless it crashes or never finishes. The page that calls that code and shows its answers is only tested, as the last list says.

- **A blocker goes to the shortest other stack, and a tie goes left.** A turn moves the boxes that are on top of its own box, takes that one away, and changes nothing else (bay.stet).
- **No box is lost or doubled.** Wherever a replay stops, each box has either left once or is still aboard (replay.stet).
- **The replay matches the log.** It takes the boxes in the order that they're numbered, each with as many blockers as the log says. It stops early only at a number that's missing or contradicts a clue (replay.stet, progress.stet).
- **The animation and the strip are given the same moves as the replay makes** (lifts.stet). A step of the animation skips no lift, and begins none partway. If you change a turn that the crane has begun, it goes back to that turn (playhead.stet).
- **A puzzle has one answer.** No other order fits its log and its labels (puzzle.stet, deduce.stet).
- **A job is finished when its numbers are the original ones, and only then.** A player who has made no mistake never has a jam (progress.stet).
- **When the crane jams, the reason is true.** Either the box has the wrong count of boxes on top, or no box fits the turn. When an earlier number is blamed, one is wrong (progress.stet).
- **A label is never changed** (sheet.stet). Across labels, ink and chalk, a box has one number at most, and a number one box (run.stet).
- **Chalking and wiping change no label, ink or pencil note.** Chalk goes on just where the box and the number have no label or ink. Ink replaces only the chalk on its box or its number, and "Ink it in" turns each chalked number to ink on the same box (sheet.stet).
- **A dry run moves the boxes, and stops, as the same numbers would in ink.** Chalk only takes the crane on from where the ink leaves it, and never hides a jam in the ink (run.stet).
- **Inking a number rubs it out of every other box's notes, and changes no other note.** A number that's refused, or that the box already has in ink, changes nothing. "Ink it in" takes from each box just its notes of the numbers that were chalked on other boxes (sheet.stet).
- **Pencilling or rubbing out on one box changes no other box's marks.** Either takes off that box's ink or chalk, and uncovers its notes (sheet.stet).
- **Pencilling never jams the ink,** unless it was jammed already (progress.stet).
- **If a sheet's saved marks are read back intact, it reopens just as it was.** Any that the player couldn't have made are left out, so saved chalk never takes the place of a label or ink (sheet.stet). No two jobs are saved under one name (job.stet).
- **Marking a job changes no other job's work,** and a solved job's counts never change (saves.stet).
- **Damage to one job's saved work costs no other job.** Only one case of this is proved: the save is still valid JSON, but something in it can't be read. Then each job gets what its own part says, and a part that can't be read is kept (saves.stet).
- **A hint never names a wrong number,** or calls a right one wrong. It lists every other box that fits the turn, and each of those does jam by the turn that it gives (hint.stet).

These are checked on every deal, and it's proved that no puzzle can be made without them (puzzle.stet).

- Every container leaves exactly once, and the bay ends empty.
- More than half of the labels are missing, and the rest are true.
- The whole order can be deduced a turn at a time. A wrong choice jams within one more turn on the barge, two on the coaster, three on the freighter and four on the leviathan (deduce.stet, deal.stet).

`stet prove` lists one assumption: that `is_settled`, the search behind that last check, finishes. It's proved to do so unless it runs out of stack, and it only recurses once for each turn that it looks ahead.

These are only tested.

- The dealer always comes up with a puzzle, and it's the one that was released. The scripts in test/ deal all 39,996 jobs, as native code, and the page tests compare a few on each ship with what the browser deals. A second crane, which shares no code with the first, searches every order of some jobs on each ship.
- Each control applies the right rule to the right sheet, and the page uses the answer (game.stet, crane.stet). That includes every way of inking rubbing out notes, the pencil writing no ink, and only ink counting a jam or solving a job.
- All that's drawn or said: the strip and its marks for chalk, the crane's movements and their timing, and the words of the reports, the hints and the help. That includes a moved box showing its letter and its pencil notes in every view. drawings.tests plays a job on each ship, and reads every frame back against a plain crane.
- Writing a save, reading an undamaged one, and rescuing jobs from one that's cut short or is no longer valid JSON. Damage that can still be read, such as a changed digit or a misspelled field, isn't noticed.
- Undo, and its bringing notes back, two tabs at once, the keys and typed numbers, where a click or a double click lands, the notices, the address, when a jam, a hint or a dry run is counted, when "Ink it in" is available, and fitting a small screen. model.tests plays at random in ink, chalk and pencil, beside a plain model.

## Chalk

These must always hold.

- Chalking and wiping never change a label, an inked number or a pencil note, and never count a jam or solve a job.
- A dry run moves the boxes, and stops, exactly as the same numbers would in ink.
- Across labels, ink and chalk, a box has one number at most, and a number one box.

This is how it works.

- The comma key takes up chalk, or ink if chalk is in hand. With chalk in hand, every way of numbering a box writes chalk, but a hint always writes ink.
- Chalk moves and comes off as ink does, and covers a box's notes in the same way. It's refused on a box or a number that has a label or ink. Ink replaces any chalk on its box or its number. If Enter or a double click is refused chalk, a notice says why, and the radio's button is disabled.
- A chalked number is on a round slate with a dashed edge, and the tally shows its box as a small letter. A screen reader says that it's chalk.
- The crane, the strip, the radio and the replay's controls follow labels, ink and chalk together. So the next number, which Enter gives, is the one at which the dry run has stopped, whichever tool is in hand. The strip marks each bay that the ink alone wouldn't reach.
- If the ink alone jams, that's the jam that's reported. Any other is reported as a dry run's, and isn't counted. Hints and being solved go by labels and ink alone.
- "Wipe chalk" (the - key) removes all of it, and "Ink it in" (the = key) turns all of it to ink, unless the crane is jammed. Each is one step for Undo, and leaves the same tool in hand. Clearing the sheet clears chalk too.
- Chalk is saved with the sheet. Saved chalk that clashes with a label or ink is dropped. If this tab missed another's change, "Wipe chalk" and "Ink it in" act on that tab's chalk too.
- A dry run is counted when a mark puts chalk on a sheet that had none. Undo, Redo and clearing never change that count, and it stops once the job is solved. The certificate gives it unless it's zero, and it doesn't spoil a clean tally.

## Notes for a number that's taken

These must always hold.

- Giving a box a number takes no other number out of any notes, and never changes that box's own notes.
- One Undo takes the number back, and restores every note that went with it.

This is how it works.

- When a box is given a number in ink, right or wrong, that number is rubbed out of every other box's notes, even those that ink or chalk covers. That goes for the tally, typed digits, Enter, a double click, the radio's button, a hint and "Ink it in".
- Chalk only tries a number out, so it changes no notes until it's inked in.
- "Ink it in" leaves the notes as inking its numbers one at a time would. So if it makes F 5 and J 6, J keeps a note of 6, and loses a note of 5.
- A number that's refused or dropped changes no notes, and nor does one that the box already has in ink.
- The notes go in the same step as the number, for Undo and Redo. They don't come back when the number is rubbed out or moved.
- A number that another box has in ink or chalk can still be pencilled. That note stays, across a reload too, until the number is next given to another box. Opening a save rubs out no such note.

## Clicks and the next number

These must always hold.

- A click acts on what it was aimed at, and a double click marks no box but the one that took both clicks.
- With the pencil in hand, only a hint or "Ink it in" writes new ink, and pencilling never counts a jam.

This is how it works.

- A click or a tap writes a waiting digit as it ends, and then acts on what was under it, wherever the digit has moved that. A press that scrolls the page leaves the digit waiting.
- If the digit gives a disabled button something to do, as it may "Ink it in", that click presses it. The radio's button is the exception, since it hadn't yet named a box.
- If the first half of a double click closes the help, or puts another control under the pointer, the second half does nothing.
- Enter, a double click and the radio's button give a box the next number with the tool in hand, as pressing it in the tally does. But they never take it off, and mark no box that's ashore.
- With the pencil in hand, the radio's button reads "Pencil 1 on A", and is disabled if that note already shows. Pencilling takes off any ink or chalk that covers the box's notes, as it does from the tally.
- With any tool, Enter or a double click that meets a labelled box or a labelled next number gives the notice, and moves the pick, as pressing that number does. That goes for a box that's ashore too. Once every box is ashore, even in a dry run, they say nothing.

## What the brief left open

- The crane follows only written numbers, and waits at a missing one even where one box alone fits.
- The crane stops before a turn that wouldn't match the log, and also if no box could take the next turn. Both are jams.
- A box has one number, and a number has one box, so writing it again moves it. Ink covers a box's notes until it's rubbed out, and pencilling on a box takes its ink off.
- A jam is counted when a change makes the ink jam, and it didn't before. Undo and clearing the sheet don't take back jams or hints, and both stop counting once the job is solved.
- Clearing a sheet doesn't ask first, since Undo brings it back.
- If another tab changes a job's sheet, this tab goes on from that sheet, and its Undo starts afresh. If this tab missed the change, a press that repeats it does nothing, and nor does Rub out on a box whose number has changed.
- If the picked box can't take a number, a notice says why, and the pick moves to any box that has that number.
- One notice shows at a time, for five seconds, and it never covers or moves the tally or the tools. If a save fails, the driver's radio says so until one succeeds.
- At 1366 by 650, the strip, the tally and the tools all fit the window, on every ship. At 375 by 667, the barge's tally and tools do. The harbor shrinks to make room, and the strip still scrolls sideways.
- From 320 wide and 553 high, on every ship, the certificate's stamp, sentence and link, and the replay's controls, are whole, and none covers another. A finished job's harbor grows to hold them, so the page may need scrolling. A notice may float over them for its five seconds.
- Picking a box by its letter doesn't scroll the page.
- With any tool, a digit that could begin a longer number on the ship waits, with no time limit, and shows in place of any notice. A second digit completes the number, and both are dropped if the ship has no such number. Other digits are written at once.
- Backspace, Escape, Undo's key, or the Undo or Rub out button drops a waiting digit, and does nothing else. Enter writes it, and does nothing else. Any other click, or any other key but Shift, writes it and then acts as usual. Ctrl or ⌘ by itself writes it on coming up, since it may be the start of Undo's key.
- What a run of keys writes never depends on how fast it's typed. A number that's dropped changes no mark, and counts no jam.
- With reduced motion, the Watch buttons show each bay for a second, with nothing sliding. Writing a number, or stepping the replay, jumps at once.
- A held key acts once, apart from those for Undo, Redo and stepping the replay. Each repeat of those counts as another press.
- Damage to one job's saved work never costs another job its marks, its counts or its being solved. A job whose own part can't be read opens blank and says so, and its text is kept until that job is marked. If the latest job can't be read, barge 1 stands in for it.
- If a save has lost its shape, as when it's cut short, each job whose part is still whole opens. Until the next mark, a job that has no part says that it may have lost its work. If nothing can be read, the page says that, and the next mark moves the text to the key "crane-drivers-tally.unread".
- An address that names no job opens the latest that was worked on, and is replaced by that job's own.
- Jobs may repeat, as barge 178 does 56, and they stay as they're dealt.
- A job is dealt from its ship and its number, so a change to deal.stet or ship.stet changes the jobs under people's links and saved sheets. `stet test` pins each ship's first 50 jobs, and the scripts in test/ pin them all.

## Limits

- A browser that's killed can lose its last minute of work.
- Undo's history ends on leaving a job, so a cleared sheet is then gone.
- "Forward a turn" goes to the end of the turn that's under way, however often it's pressed meanwhile.
- Enter goes by the box or button that has the focus.
- The site must be served at the top of its host.
- A click can miss a box that the crane or the scrolling strip takes away while the button is down. The plan's boxes stay still.
- A tab that still has the release from before chalk may drop every job's chalk and count of dry runs when it saves, or may fail to save.
- A solved job with a four-digit number crowds the masthead in a narrow window. The title can meet "Previous job", and the help button can wrap to a row of its own.
- If damage turns one job's name into another's, there's no telling which part is whose, so that job gets the first that can be read.

## The code

site/src/rules has no state or views. game.stet, crane.stet, keyboard.stet, pointer.stet and logbook.stet hold the state, and site/src/views draws it.

It uses Stet's look, icons, dialog, tooltips, shortcuts and undo. It leaves out extra/data_table, since the tally is a row of keys with nothing to sort or filter, the tabs widget, since the ships are links to addresses, and toasts, since they stack up and are fixed to the window, where the tally can scroll under them.
