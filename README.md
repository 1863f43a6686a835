# The King Will Not Nap

This is a game about critical paths, played on a web page. It teaches which delays matter when many jobs run side by side.

You are a toddler King, whose nap begins once the servants have done 32 linked chores. Every minute awake earns a cookie, and cookies buy decrees that slow the chores down. You have a month of 30 days to stretch them from lunch, at 1:00, until supper, at 6:00. Two grown-ups work against you overnight: Nanny moves servants to where they help most, and the Queen undoes some of your decrees.

## Starting it

The game is written in Stet, and needs Node 22.15 or later. Run this in the project's folder, and open http://127.0.0.1:8080. It builds and serves the page, and builds it again when a file changes.

    stet run --watch

## A first day

The timeline has a row for each chore, and the longest chain of chores is gold. Beside it are the King's papers, whose Today page offers decrees for the chore that you pick.

1. You start on day 1 of January, with 50 cookies and a nap at 1:31.
2. Pick "Inspect the pillows", which is gold, and press "Require a second pillow inspection". It costs 15 cookies, and the nap moves to 1:37.
3. Press "Refuse to nap!", and watch the afternoon or press "Skip ahead". You earn 37 cookies.
4. That night Nanny moves a servant from "Find the other sock" to "Inspect the pillows", which saves her 5 min 30 s.
5. Press "Wake up". Day 2 begins with 72 cookies and a nap at 1:32.

"How to play" sums up the rules and lists the keys.

## The rules

### The afternoon

- Each chore belongs to a wing of the palace, such as the kitchen. It has its own crew of one to four servants, so chores never compete for them. A crew shares its chore's work evenly, but can't hurry paperwork.
- A chore starts just when all the chores that it waits for have finished, and chores never wait in a circle. The nap begins as the last one ends, so the afternoon is exactly as long as its longest chain.
- A chore has time to spare unless it's on a longest chain. If it overruns, it uses that up, and only the rest delays the nap.
- Chores are timed to the second, and an afternoon earns a cookie for each whole minute. The jar holds the first 50 cookies, plus all that was earned, less all that was spent, and is never in debt.
- The month is won on the first afternoon whose chores end at 6:00 or later. Otherwise it ends after day 30.

### Decrees

Decrees are bought in the morning, and there are three kinds.

- **A fuss** adds work to one chore, which can have three. Each day, one wing's fusses are half price.
- **An office** adds paperwork to every chore in a wing, which can have three.
- **Red tape** makes one chore wait for another, which you then pick on the timeline. Each tape that stands makes the next one dearer.

A decree changes nothing else, never brings the nap sooner, and has the price and the effect that were quoted. The statute book records it with its day, price and delay.

A decree is refused if the month is over, if the jar can't pay, or if it's a fourth fuss or office. A tape is also refused if the Queen has cut it, if it would close a circle, or if the wait is already there. An indirect wait counts, even though the new tape could back up one that the Queen cuts. Any other decree is accepted.

A refusal changes nothing and gives a true reason, with the real circle or the exact shortfall. A cut tape is refused in the Queen's name, even if it's also a circle, a wait that's already there or too dear.

### Nanny

After every afternoon but the month's last, Nanny moves one servant from one crew to another, and changes nothing else. Of the moves that keep both crews within their limits, she makes the one that saves the most time, or none if none would save any. Of equal moves, she takes the servant from the chore with the most time to spare.

### The Queen

In every month but January, the Queen comes on the nights of days 5, 10, 15, 20 and 25, unless that afternoon won the month. She comes after the cookies are earned, and Nanny then chooses her move in the palace as cut.

- She cuts the one red tape whose loss saves the most time, and of equals the oldest. If no cut would save any, she cuts none. She changes nothing else, and never lifts a wait that the month began with.
- There's no refund, and only a tantrum brings the tape back. Until then it lies cut, and doesn't count toward circles, existing waits or the next tape's price.

### The tantrum

Once a month, in the morning, the King may throw a tantrum that puts back any one cut tape, so January has none. It's free, isn't counted as a decree, and changes nothing else. It never brings the nap sooner, and has the delay that was quoted.

- It's the same tape as before, so it counts toward the next tape's price and keeps its age for the Queen's ties. If she cuts it again, it's gone for the month.
- It's refused if the month is over, the tantrum is used, the tape wasn't cut, or it would now close a circle. As with a decree, a refusal changes nothing and gives a true reason.
- A tape whose chore now waits for the other anyway can be put back, though it couldn't be bought. It gains nothing that day, but may after another cut.

### Repeal

Repeal takes back that morning's decrees and tantrum one at a time, latest first. It puts the whole game back as it was, so a decree is refunded and a tantrum can be thrown again. Nothing from an earlier day can be repealed.

### The months

New players begin in January, which starts with the work and crews that chores.stet lists. In February each chore takes those of the chore one row below it, in March two rows, and so on, wrapping from bottom to top. The days, waits, wings, prices and first cookies never vary.

The page asks before it erases a month, even a finished one. The question offers all twelve, each with its record, which is its earliest supper. It suggests the following month after a win, and otherwise the same one.

### What the page shows

- Each morning it forecasts Nanny's move and, until the Queen's last visit, the day of her next and what she would cut. If that afternoon would win the month, it says that the Queen will be too late, and names no cut.
- Through the night, the timeline keeps the times of the afternoon that was played. A cut tape stops being drawn at once, and the chores move up in the morning.
- A tape's line in the statute book gives the days of its cuts and its tantrum, and is struck through while it lies cut.
- Each morning that the tantrum is unused and a tape lies cut, the Today page says so. The Tantrum page lists the cut tapes, or says why there's no tantrum to be had. After one, the King howls for the rest of the morning, unless it's repealed.
- In high contrast, the timeline takes the theme's colors. The longest chain is solid in its highlight color, the other bars are outlined, and red tape is dashed. The picture of the palace keeps its own colors.

### Saving

The month and the records are saved in the browser. A save has only its month and what the player did, which loading replays through the rules. So **a month's numbers must never change once released.** Releases are never rolled back, so a save needn't open in an earlier one.

- A save or a record that names no month is January's, and a save that names no tantrum still has it.
- All tabs play one month. A tab that finds it has missed another's save takes that up in place of its own last move, and says so.
- Whatever was done five seconds or more before a browser crash comes back, records too, a moment after the page opens. Until then the page may show an earlier day, and a move that's made on it gives way.
- A damaged save loads under a notice at the top of the page. It's replaced only when the King starts over or plays on, and a repeal counts as playing on.
- Each decree or tantrum that can't be read, or that the rules refuse, is left out. A save whose decrees aren't a list keeps its month and days. One that isn't whole JSON, or whose month or count of days can't be read, gives the first day of January.

## Known limits

- Stet's pages are experimental, and this one has been tried only in Chromium.
- A crash may lose the last five seconds of play, or up to a minute if storage is full.
- If storage fills up at a win, the month may be saved without its record, which stays missing.
- Damaged records get no notice. The calendar shows none, and the next win becomes the only one.
- A tape gives no warning that it would bar a tantrum.
- On a phone that's held sideways, the King's papers come after all 32 rows.
- Late in a month, a narrow timeline hides some fusses' seals, and the ruler's labels can run together.
- A screen reader is told the day, the nap and the jar, but not of the Queen's cut or Nanny's move. A chore's row gives it only the chore's name.
- In high contrast, the page's words still call the longest chain "gold", whatever its color.

## What's proved

This command proves the claims that are written in the code, for every way of playing.

    stet prove --thorough

The rules from "The afternoon" to "Repeal" are proved, and so is how each month deals its work, crews and waits. The exceptions are under "What's only tested". These things are proved too:

- Nothing but decrees, cuts, Nanny's moves and the tantrum changes the chores, and a game never changes its month.
- The game's diary truly records each afternoon, cut and move, as they were forecast just before that afternoon, and is never rewritten. The Queen's next visit is the first of her days that's left.
- Loading a save never hangs, and gives a game in the save's month that keeps the proved rules. If the save names no tantrum, the tantrum is unused.
- A save that can all be read is taken as it is, and no other is passed off as whole.
- Recording a win adds it to that month's records, and changes no other month's.
- The page starts over only after a yes to "Start a new month?". This relies on Stet's experimental model of a page.
- The rules' code never panics or overflows, so long as memory and time don't run out.

Two things are only checked as the page runs: that it plays no day after the month is over, and the views' own indexes and arithmetic. A slip in a view would blank that part of the page.

## What's only tested

This command runs the tests in site/src, and then the scripts in test/, which drive the built page in Chromium.

    stet test --thorough --scripts

- **The numbers** are taken as given by the proofs. They include each chore's work, crew and waits, each decree's price and minutes, the half-price wing, the limits, the order of the months and the hour of supper.
- **The Queen's ties** are proved to go to the first tape in her list. That the list has the oldest first, counting a tape that was put back from when it was bought, is only tested.
- **A tantrum for a wait that's there anyway** is proved to be allowed. That it gains nothing that day is only tested.
- **All that the page shows and does** is only tested. That includes that a click reaches the right rule, that decrees and tantrums are allowed only in the morning, that the timeline outlines only a decree that's on offer, the Tantrum page's reasons, which month is suggested and started, and that nothing else erases a month. The tests read back figures and drawings, and win a month by clicking.
- **The rest of saving** is only tested, so no proof says that a reload can't lose a decree or give a second tantrum. The tests cover reloads, two tabs, damaged saves, the recording of wins, and crashes, for which test/crash.mjs kills Chromium. A power cut wasn't tried.
- **Old saves** are held to the games in site/src/golden. If old_saves.tests fails, the change would alter a month that a player has saved.
- **Every month can be won.** A simple bargain hunter wins January on day 18, and the others on days 24 to 29. In January it loses without red tape, and so do three random players.
- **The layout** is tested at many sizes. The damaged save's notice is in view in windows from 320 by 280 up, Tab reaches every tooltip, nothing covers the chore that has the focus, and the nap's pin covers none of the ruler's labels. In a wide window, the red tape's prompt keeps to the status bar, so that the Queen's forecast can be read. In a narrow one it floats at the foot, where the rows scroll clear of it.
- **High contrast** is measured from pixels, dark and light, by test/high_contrast.mjs. Windows itself wasn't tried, and the artwork and the legend's marks were checked only by eye.

## The code

It's all in site/src. The rules' files have no vars or views, and each claim stands beside the code that it's about.

| To change | Start at |
|-|-|
| The chores and the months | chores.stet, months.stet and palace.stet |
| How an afternoon is timed | network.stet, schedule.stet, longest_chain.stet and time_to_spare.stet |
| Decrees, the tantrum, repeal and the turn of a day | game.stet, with decrees.stet, books.stet and offer.stet |
| What happens overnight | nanny.stet and queen.stet |
| Saving | saving.stet for a save's text and its replay, save_store.stet for the browser's storage, and backup.stet for crashes |
| The page's state | reign.stet for the game and its clock, and drafting.stet for the King's desk |
| The views and the keys | app.stet and keyboard.stet |
| What the tests share | helpers.tests and sample_saves.tests |

The page uses Stet's look, icons, dialogs, tabs, toasts, tooltips and shortcuts, and leaves out these parts.

- extra/data_table doesn't fit, since the timeline is a drawing with lines between its rows, and the statute book is a list of sentences.
- widgets/combobox and menus aren't needed, since a chore is picked on the timeline, and the months and the cut tapes are all shown at once.
- The dialogs' ready-made `confirm` can't hold the choice of a month, so that question is drawn in their AlertDialog.
- extra/zoomable and panes aren't needed, since the timeline rescales itself to fit.
- extra/undo doesn't fit, since a repeal is one of the game's rules, has no redo, and has to outlast a reload.
