# The King Will Not Nap

A game about critical paths, on a web page of HTML and SVG. The toddler King's nap begins when 32 linked chores are done. You have 30 days to stretch them from lunch, at 1:00, until supper, at 6:00.

Pick a chore on the timeline, where the longest chain is gold, and spend cookies on a decree:

- **A fuss** adds work to that chore, which its servants share. Each day, one wing's are half price.
- **An office** adds paperwork to its whole wing, which no number of servants can hurry.
- **Red tape** makes it wait for another chore, which you then pick on the timeline.

Then refuse to nap, collect a cookie a minute, and see what Nanny and the Queen do overnight. Repeal takes back the day's decrees, and a tantrum, one at a time. The month is saved in the browser, and "How to play" lists the keys.

In high contrast, the timeline takes the theme's colors. The longest chain is then solid in its highlight color, the other bars are outlined, and red tape is dashed. The picture of the palace keeps its own colors.

It's written in Stet, whose pages are experimental. It has only been tried in Chromium, and these commands need Node 22.15 or later.

    stet run --watch
    stet prove --thorough
    stet test --thorough --scripts

## The months and the Queen

The question before a new month offers January to December, each with its own earliest supper. It suggests the following month after a win, and otherwise the same one. New players start in January. In February each chore starts with the work and crew that January gives the chore one row below it, in March two rows, and so on, wrapping from bottom to top. The 30 days, the prerequisites, the wings, the prices and the first 50 cookies never vary.

In every month but January, the Queen comes on the nights of days 5, 10, 15, 20 and 25, unless that afternoon won the month. Each morning until her last visit, the page says what she would cut.

- She cuts the one red tape whose loss would bring the nap forward most, and of equals the oldest. If no cut would save time, she cuts none.
- The afternoon's cookies are earned first. Then she cuts, and then Nanny chooses her move, in the palace as cut.
- There's no refund. The tape stays in the statute book, struck through, and can't be bought again that month. Only a tantrum brings it back.
- Otherwise a cut tape is gone. It isn't drawn, and doesn't count toward circles, existing waits or the next tape's price.

**A month's numbers must never change once released,** since a save has only its month and what the player did, and is replayed through the rules. A save or a record that names no month is January's.

## The tantrum

Once a month, on a morning, the King may throw a tantrum that puts back any one tape that the Queen has cut. It's free, and the page first says how much later it would make the nap. Each morning that it's unused and a tape lies cut, the Today page says so. The Tantrum page lists the cut tapes, or says why there's no tantrum to be had, as in January.

- The tape is the same tape as before. It's drawn, counts toward the next tape's price, and keeps its first age for the Queen's ties. If she cuts it again, it's gone for the month.
- Its line in the statute book gives the days of each cut and of the tantrum, and is struck through only while it lies cut. A tantrum isn't a decree, and isn't counted as one.
- Repeal takes it back that morning, in its turn among the day's decrees, and it can then be thrown again. It's saved with the month, and a save that names none still has its tantrum.
- **A tantrum can't close a circle.** If tape that was bought since the cut runs the other way, that pick is refused and the tantrum stays unused. The rule that chores never wait in a circle outranks "any one tape". A tape gives no warning that it would bar a tantrum.
- The King howls for the rest of that morning, unless it's repealed.
- A tape whose chore now waits for the other anyway, through other chores, can still be put back, though it couldn't be bought. It gains nothing that day, but may once the Queen has cut another.

## Saving

- **Whatever was done five seconds or more before a browser crash comes back,** records too, a moment after the page opens. Until then the page may show an earlier day, and a move that's made on it gives way. The last five seconds may be lost, and so may up to a minute if storage is full.
- Releases are never rolled back, so a save needn't open in an earlier one.
- All tabs play one month. A tab that finds it has missed another's save takes that up in place of its own last move, and says so.
- A damaged save loads under a notice at the top of the page, and is replaced only when the King plays on, which includes a repeal, or starts over. Each decree or tantrum that can't be read, or that the rules refuse, is left out, and the rest is replayed.
- **A save that's cut short or otherwise isn't JSON, or whose month or count of days can't be read, gives the first day of January,** under the notice.

## Where the brief was silent

- Each chore has its own crew of one to four servants, so chores never compete for a servant during an afternoon. A reassignment moves one servant from one crew to another.
- If no move would save any time, Nanny makes none. Of moves that save the same, she takes the servant from the chore with the most time to spare. She makes no move after the last afternoon.
- Chores are timed to the second, and the part of a minute at the end earns nothing.
- The game is won on the first afternoon whose chores end at 6:00 or later.
- A chore can have three fusses, and a wing three offices. Red tape is refused if the chore already waits for the other, even indirectly, and even though it could back up a tape that the Queen cuts.
- The page asks before it erases a month, even a finished one.
- A tape that the Queen has cut is refused in her name, even if it would now also be a circle, a wait that's already there or too dear.
- On a morning whose afternoon would win the month, the page says that the Queen will be too late, and names no cut.
- Through the night, the timeline keeps the times of the afternoon that was played. A cut tape goes at once, and the chores move up in the morning.

## Known limits

- Damaged records get no notice. The calendar shows none, and the next win becomes the only one.
- If storage fills up at a win, the month may be saved without its record, which stays missing.
- On a phone that's held sideways, the King's papers come after all 32 rows.
- A screen reader is told the day, the nap and the jar, but not of the Queen's cut or Nanny's move. A chore's row gives it only the chore's name.
- Late in a month, a narrow timeline hides some fusses' seals, and the ruler's labels can run together.

## What's proved

These rules are proved of the game's own code, for every way of playing. Three things that they all rely on are only tested:

- **The page:** that a click reaches the right rule, that the answer is shown truly, and that decrees and tantrums are allowed only in the morning.
- **Saving:** that a reload, a crash or a second tab brings back the same game. So it's only tested that a reload can't lose a decree, or give a second tantrum.
- **The numbers,** such as each chore's work and each decree's price. The proofs take them as given.

Below, "the palace" is every chore's work, paperwork, crew and waits. "The diary" is the game's record of each afternoon and night.

| Rule | In site/src |
|-|-|
| January starts with the work and crews that chores.stet lists, and each later month takes them from one row further down. Every month starts with the same prerequisites. A crew shares a chore's work evenly, and none of its paperwork. | months.stet, palace.stet, game.stet |
| No chore starts before its prerequisites finish. Each starts as soon as they have, and the nap begins as the last chore ends. | schedule.stet |
| The afternoon is exactly as long as its longest chain of chores. | longest_chain.stet |
| A chore that overruns uses up its time to spare, and only the rest delays the nap. The chores with no time to spare are exactly those on a longest chain. | time_to_spare.stet |
| Chores never wait in a circle. | network.stet |
| A decree is refused if the month is over or the jar can't pay, or if it's a fourth fuss or office, a tape that lies cut, a circle or a wait that's already there. Any other is accepted. A refusal changes nothing and gives a true reason, with the real circle or the exact shortfall. | game.stet |
| A fuss adds work to its own chore, an office adds paperwork to its own wing, and red tape adds its one wait. Nothing else in the palace changes, and the nap never comes sooner. The statute book records the decree, its day, its price and its delay. | decrees.stet, game.stet |
| A decree that's bought has the price, the schedule and the delay that were quoted for it. A tape doesn't count toward the next one's price while it lies cut. | offer.stet, game.stet |
| Repealing a decree or a tantrum puts back the whole game as it was. Today's can be repealed, latest first. An earlier day's can't, and the diary is never rewritten. | game.stet |
| The Queen comes on the nights of days 5, 10, 15, 20 and 25, and on no others. She never comes in January, or once the month is won. Her next visit is the first of those days that's left. | queen.stet, game.stet |
| She cuts the one red tape whose loss saves the most time, and cuts none only if none would save any. That she takes the oldest of equals, counting a tape that was put back from when it was bought, is only tested. | queen.stet, game.stet |
| Her cut lifts that one wait, and never one that the month began with. It changes nothing else in the palace, refunds nothing, and removes no line from the statute book. | queen.stet, game.stet |
| A tantrum is refused if the month is over, the tantrum is used, the Queen hasn't cut that tape, or it would close a circle. Any other is accepted, and January has none. A refusal changes nothing and gives a true reason. The reasons on the Tantrum page are worked out separately, and are only tested. | game.stet |
| A tantrum puts back the one tape that was picked, for the delay that was quoted, and never brings the nap sooner. It's free, isn't a decree, and changes nothing else in the palace or the diary. | game.stet, offer.stet |
| A month has at most one tantrum, which can be taken back only on its own day. Nothing else brings back a cut tape, and a tape that's cut a second time stays cut. | game.stet |
| Of all the moves that leave both crews with one to four servants, Nanny picks one that saves the most time. She picks none only if none would save any. Of equal moves, she takes the servant from the chore with the most time to spare. | nanny.stet |
| She makes that move after every afternoon but the month's last, and chooses it after the Queen's cut. It shifts one servant and changes nothing else. | nanny.stet, game.stet |
| The diary truly records the afternoon's length, the cut, the move and the time that each saved. They're what was forecast just before that afternoon. | game.stet |
| An afternoon earns the whole minutes until its last chore ends. The month is won on the first afternoon that lasts until supper, and otherwise ends on its last day. | game.stet |
| The jar holds the first 50 cookies, plus all that was earned, less all that was spent, and is never in debt. | game.stet |
| Nothing changes the palace but the decrees in the statute book, the cuts and moves in the diary, and the tantrum. A game never changes its month. | books.stet, game.stet |
| Loading a save never hangs. It gives a game that's in the save's month and keeps all of these rules. If the save names no tantrum, the tantrum is unused. | saving.stet |
| A save whose text can all be read is taken as it is, and any other is marked as damaged or refused. What's salvaged from it, and that the mark brings up the notice, are only tested. | saving.stet |
| Recording a win adds it to that month's records, and changes no other month's. That every win gets recorded, with the right month and day, is only tested. | saving.stet |
| The page starts over only after a yes to "Start a new month?". Which buttons count as yes, that the new month is the one chosen, and that nothing else erases a month are only tested. This proof relies on Stet's experimental model of a page. | app.stet, new_month.stet |

The rules' code is also proved never to panic or overflow. The proofs assume that memory and time don't run out.

## What's checked as it runs

- That the page never plays a day after the month is over.
- The views' own indexes and arithmetic. A slip there would blank that part of the page.

## What's only tested

- The numbers: each chore's work, crew and prerequisites, what each decree costs and how many minutes it adds, which wing is half price, the first 50 cookies, the limits of three decrees and four servants, the 30 days, the order of the months and the hour of supper.
- That a game loads as it was saved, for short and long months, and what becomes of a damaged save or of two tabs at once. The proof about loading would allow any decree, or the tantrum, to be dropped.
- That play outlasts a crash. test/crash.mjs kills Chromium, and crash.tests takes local storage back to each earlier moment of a game. A power cut wasn't tried.
- That old saves still load as they were played. site/src/golden has two long months, with every price, afternoon and move in them, and the chores that they start from. A save is replayed through the rules, so if old_saves.tests fails, the change would alter a month that a player has saved.
- That every month can be won. A simple bargain hunter wins January on day 18, and the others on days 24 to 29. golden/year.txt has each afternoon and cut of those eleven months, which old_saves.tests holds them to. In January it loses without red tape, and so do three random players.
- Which month is suggested next, which supper is shown as the earliest, and the days that the statute book gives for cuts and the tantrum.
- All that the page shows and does, such as drawing in gold the chores that have no time to spare. Page tests read back its figures and drawings, and win a whole month by clicking. The artwork was checked only by eye.
- That the timeline outlines only a decree that the desk is offering, that Tab reaches every tooltip, and that nothing covers the chore that has the focus in a narrow window.
- That the page's words and the timeline's marks can be seen in high contrast, dark and light. test/high_contrast.mjs measures their pixels in Chromium's forced colors. Telling the legend's marks apart was checked by eye, and Windows itself wasn't tried.
- That the damaged save's notice is wholly in view as the page opens, in windows from 320 by 280 up.
- That the pin covers none of the ruler's labels, and that in a wide window the red tape's prompt keeps to the status bar, in place of the way to supper, so that the Queen's forecast can be read. In a narrow one it floats at the foot, and the rows scroll clear of it.

## The code

The rules are the files in the table but app.stet and new_month.stet, with chores.stet, and have no vars or views. reign.stet holds the game and its clock, backup.stet keeps its save through a crash, drafting.stet holds what's on the King's desk, and the views begin at app.stet.

The page uses Stet's look, icons, dialogs, tabs, toasts, tooltips and shortcuts. It leaves out these parts:

- extra/data_table, since the timeline is a drawing with lines between its rows, which can't be sorted or paged, and the statute book is a numbered list of sentences.
- widgets/combobox and menus, since a chore is picked on the timeline, where its chain can be seen, and the twelve months and the cut tapes are all shown at once, with their suppers and delays.
- The dialogs' ready-made `confirm`, since it can't hold the choice of a month. The question is drawn in their AlertDialog.
- extra/zoomable and panes, since the timeline rescales itself to fit.
- extra/undo, since a repeal is one of the game's rules, has no redo, and has to outlast a reload.
