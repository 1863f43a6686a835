# The King Will Not Nap

A game about critical paths, on a web page of HTML and SVG. The toddler King's nap begins when 32 linked chores are done. You have 30 days to stretch them from lunch, at 1:00, until supper, at 6:00.

Pick a chore on the timeline, where the longest chain is gold, and spend cookies on a decree:

- **A fuss** adds work to that chore, which its servants share. Each day, one wing's are half price.
- **An office** adds paperwork to its whole wing, which no number of servants can hurry.
- **Red tape** makes it wait for another chore, which you then pick on the timeline.

Then refuse to nap, collect a cookie a minute, and see what Nanny does overnight. Repeal refunds the day's decrees one at a time. The month is saved in the browser, and "How to play" lists the keys.

It's written in Stet, whose pages are experimental. It has only been tried in Chromium, and these commands need Node 22.15 or later.

    stet run --watch
    stet prove --thorough
    stet test --thorough --scripts

## Where the brief was silent

- Each chore has its own crew of one to four servants, so chores never compete for a servant during an afternoon. A reassignment moves one servant from one crew to another.
- If no move would save any time, Nanny makes none. Of moves that save the same, she takes the servant from the chore with the most time to spare. She makes no move after the last afternoon.
- Chores are timed to the second, and the part of a minute at the end earns nothing.
- The game is won on the first afternoon whose chores end at 6:00 or later.
- A chore can have three fusses, and a wing three offices. Red tape is refused if the chore already waits for the other, even indirectly, since it could never do anything.

## What's proved

These hold for every call that returns. That the code never panics, as on an overflow, isn't proved.

| Rule | In site/src |
|-|-|
| No chore starts before its prerequisites finish. Each starts as soon as they have, and the nap begins as the last one ends. | schedule.stet |
| The afternoon is exactly as long as its longest chain of chores. | longest_chain.stet |
| Chores never wait in a circle. A new wait is refused as circular only if it really would close one. | network.stet |
| Applying a decree never shortens a chore, moves a servant or lifts a wait. | decrees.stet |
| Nanny's move shifts one servant and saves time, and no other move saves more. She finds none only if none would save any. | nanny.stet |
| Each night but the last makes that move, and no other change to the palace. | game.stet |
| An afternoon earns the whole minutes until its last chore ends. | game.stet |
| The jar holds the first 50 cookies, plus all that was earned, less all that was spent, and is never in debt. A refused decree changes nothing. | game.stet |

## What's only tested

- How long a crew takes over a chore, what each decree costs and adds, and that one is accepted when it should be.
- Each chore's time to spare, and so which chores are drawn in gold.
- Which moves are open to Nanny, how she breaks a tie, and the saving that she reports.
- Repealing, winning and losing, and saving, including damaged saves and two tabs at once.
- The balance. A simple bargain hunter wins with a week or more to spare. It loses without red tape, and so do three random players.
- All that the page shows and does. Page tests read back its figures and drawings, and win a whole month by clicking. The artwork was checked only by eye.

## The code

The rules are the files in the table, with chores.stet, palace.stet, offer.stet and saving.stet, and have no vars or views. reign.stet holds the game and its clock, drafting.stet holds what's on the King's desk, and the views begin at app.stet.

The page uses Stet's look, icons, dialogs, tabs, toasts, tooltips and shortcuts. It leaves out these parts:

- extra/data_table, since the timeline is a drawing with lines between its rows, which can't be sorted or paged, and the statute book is a numbered list of sentences.
- widgets/combobox and menus, since a chore is picked on the timeline, where its chain can be seen.
- extra/zoomable and panes, since the timeline rescales itself to fit.
- extra/undo, since a repeal is one of the game's rules, has no redo, and has to outlast a reload.
