# Reviews

The five bugs below have been fixed, and the owner has settled the questions. README.md says what holds today.

## 2027-01-08, at a725474

Two small bugs, both in the notice for a damaged save. None was found in the rules, or in a sound save.

**Tried,** on the built page in Chromium:

- All twelve months, played to their ends beside a separate model of the rules, with random repeals, reloads, refused tapes and tantrums. The jar, the nap, the gold chores, prices, quotes, the Queen's cuts, Nanny's savings, the statute book and the records all agreed.
- Double clicks, keys while a dialog is open, and starting over or reloading partway through a day.
- Two tabs, going Back to a stale page, full storage, cleared storage, and damaged saves and records.
- Windows from 320 to 1920 wide. At 1280 by 800 the Queen's forecast can be read while the tape is held.
- A tab left open on the build before the tantrum. It shows the month without the tantrum, but doesn't save over it, and says that it couldn't save. A rollback wasn't tried.

### Bugs

**1. On a small phone, the King's papers cover the warning that playing on will replace a damaged save.**

- Input: open the page at 360 by 640, with this under `reign` in local storage. Its second tape is a circle.

      {"month":"february","days_played":9,"decrees":[{"day":2,"decree":{"red_tape":["light_stove","draw_curtains"]}},{"day":3,"decree":{"red_tape":["wake_cow","milk_cow"]}}]}

- Right: the notice can be read. README.md says that a damaged save loads "under a notice", and it's the only warning before the save is replaced.
- Seen: only the top 13 of its 73 pixels show, and no word can be read without scrolling. "Refuse to nap!" is in full view, and one press replaces the save and removes the notice. At 360 by 560, with a save that's cut short, none of it shows. At 390 by 844 all of it does.

**2. Starting over in January doesn't clear a save that can't be read.**

- Input: put `{"month":"february","days_pl` under `reign`, and open the page. Press Start over, keep the suggested January, and press Abdicate. `{"month":"smarch","days_played":4}` does the same.
- Right: a new January with no notice, since the player has agreed to erase the old month. Choosing March does clear it.
- Seen: the page still says "The saved month is damaged", also after a reload, and the damaged text is still saved. It goes at the first decree or afternoon.

### For the owner to decide

- **Should a backup tape be for sale?** README.md refuses tape for a wait that's already there indirectly, "since it could never do anything". With the Queen, it could. On day 10 of a February with no decrees, tape "Light the stove" to wait for "Evict the monsters" and then for "Draw the curtains": both are sold, and her cut would save 4 min. In the other order the second is refused, and her cut would save 25 min 15 s.
- **Should a tape warn that it bars a tantrum?** The ticket says "any one tape", and README.md excepts circles. On day 6 of the ticket's February, "Draw the curtains" for "Light the stove" is tagged just "no later". On day 7 it can't be repealed, and the only cut tape can't be put back.
- **Should damaged records get a notice too?** With `{"days":[12],"other_mo` under `wins`, the page says nothing, and the next win becomes the only record. The old text is kept in storage, but the page has no way back to it.

## 2027-01-08, at 3baf5f3

A second look at the same code, where the first didn't go. Three bugs: a crash loses saved play, one bad name loses a whole save, and high contrast blanks most of the timeline. None is in the rules. The first review's bugs and questions are still open.

**Tried,** on the built page in Chromium:

- Killing the browser, quitting it, blocking its storage, filling storage just before a win, and reloading during the winning afternoon.
- Months played on the builds at 163d9c2 and 29c0086 and then opened on this one, which gave the same day, jar and nap. Also a rollback to 29c0086.
- Saves with an unknown chore, a missing or extra field, and absurd day counts.
- Touch and double taps on emulated phones, upright and sideways, and on a tablet. Held keys, Caps Lock, dark mode, high contrast, a 24-pixel default font, and the names and announcements that a screen reader is given.
- Every bar's place and length against the ruler and the desk's figures, in three saves. All agreed.
- Speed on day 30, with the processor slowed six times: under 2 s to load, and under 0.3 s to repeal or pick up the tape.

No other browser, real phone or real screen reader was tried.

### Bugs

**1. If the browser crashes, the last days played are lost without a word, and so is a win.**

- Input: in a new browser profile, play January's first day and wait 7 s. Play eight more days, about 3 s each, pressing F each morning. Wait 8 s, kill the browser with SIGKILL, and open the page again in that profile.
- Right: day 10, with 157 cookies. README.md says that the month is saved in the browser, and names no such gap.
- Seen: day 2, with 81 cookies and no notice, both times that it was tried. A win went the same way. With golden/won_february.json played up to the morning of day 28, buy its last three fusses and win. Killed 20 s after "Supper is served!", the page came back on that morning, with no fusses and no record. A normal quit kept both. `stet doc PAGES.saving` puts the loss at up to a minute of saves.

**2. One unknown chore in a save loses the whole month.**

- Input: open the page with this under `reign` in local storage. Its last chore's name lacks a letter.

      {"month":"february","days_played":9,"decrees":[{"day":2,"decree":{"red_tape":["light_stove","draw_curtains"]}},{"day":9,"decree":{"fuss":"light_stov"}}]}

- Right: day 10 of February, with 304 cookies, under the notice. README.md says that a damaged save "loads as far as it can", and excepts only an impossible month. A circular tape in that fuss's place does load so.
- Seen: day 1 of January, under the notice, and playing on replaces the save. A tantrum with an unknown chore, or without its `turn`, also loads as that day. The old text is kept in storage, but the page has no way back to it.

**3. In high contrast, most of the timeline is blank.**

- Input: open a new January at 1280 by 800, with `forced-colors: active` and a dark scheme emulated, as Windows' contrast themes set them.
- Right: each chore has a bar and a crew that can be seen, since the game is played by comparing them.
- Seen: only the longest chain and the selected chore have bars. The other 26 rows show no bar or time to spare, and only the selected row shows its servants. That row's name is dark purple on black, and can hardly be read. With a light scheme the bars and servants vanish too.

### For the owner to decide

- **Should a won month restore its own record?** README.md says that recording every win is only tested. Load golden/won_february.json with `days_played` at 27, fill the storage, and win. The page says that it couldn't save, but the month was saved and only the record wasn't. Free the storage and reload: the month is won, and the calendar says "No supper yet" for February. Starting March before the reload doesn't save the record either.
- **Will a release ever be rolled back?** In the ticket's February, throw the tantrum on day 6, and go on to day 7, with 252 cookies and a nap at 1:44. The build at 29c0086 shows 229 and 1:25, with no notice. After one decree there, the tantrum is missing on this build too. Adding a field to the save again would carry the same risk.
- **Should a phone that's held sideways show the King's papers?** At 844 by 390 they come after all 32 rows. The fuss card is 1,050 pixels below the first chore, and the report of the Queen's cut is nearly four screens down, while "Wake up" is in view.
- **Should a screen reader be told more?** On the night of day 5 of that February, it's given only "Day 5. The chores end at 1:46. The jar has 203 cookies.", with nothing of the Queen's cut or Nanny's move. A chore's row gives just its name, so the longest chain is found by picking each in turn.
- **Do a narrow timeline's marks matter late in a month?** With golden/won_february.json at 390 wide, "Inspect the pillows" shows one seal for its three fusses. At 960 wide the ruler's labels run together, as "1:001:302:00".
