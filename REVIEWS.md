# Reviews

## 2027-01-08, at a725474

Two small bugs, both in the notice for a damaged save. None was found in the rules, or in a sound save.

**Tried,** on the built page in Chromium:

- All twelve months, played to their ends beside a separate model of the rules, with random repeals, reloads, refused tapes and tantrums. The jar, the nap, the gold chores, prices, quotes, the Queen's cuts, Nanny's savings, the statute book and the records all agreed.
- Double clicks, keys while a dialog is open, and starting over or reloading partway through a day.
- Two tabs, going Back to a stale page, full storage, cleared storage, and damaged saves and records.
- Windows from 320 to 1920 wide. At 1280 by 800 the Queen's forecast can be read while the tape is held.
- A tab left open on the build before the tantrum. It shows the month without the tantrum, but doesn't save over it, and says that it couldn't save. A rollback wasn't tried.

### Bugs

**1. On a small phone, the King's papers cover the warning that playing on will replace a damaged save.**

- Input: open the page at 360 by 640, with this under `reign` in local storage. Its second tape is a circle.

      {"month":"february","days_played":9,"decrees":[{"day":2,"decree":{"red_tape":["light_stove","draw_curtains"]}},{"day":3,"decree":{"red_tape":["wake_cow","milk_cow"]}}]}

- Right: the notice can be read. README.md says that a damaged save loads "under a notice", and it's the only warning before the save is replaced.
- Seen: only the top 13 of its 73 pixels show, and no word can be read without scrolling. "Refuse to nap!" is in full view, and one press replaces the save and removes the notice. At 360 by 560, with a save that's cut short, none of it shows. At 390 by 844 all of it does.

**2. Starting over in January doesn't clear a save that can't be read.**

- Input: put `{"month":"february","days_pl` under `reign`, and open the page. Press Start over, keep the suggested January, and press Abdicate. `{"month":"smarch","days_played":4}` does the same.
- Right: a new January with no notice, since the player has agreed to erase the old month. Choosing March does clear it.
- Seen: the page still says "The saved month is damaged", also after a reload, and the damaged text is still saved. It goes at the first decree or afternoon.

### For the owner to decide

- **Should a backup tape be for sale?** README.md refuses tape for a wait that's already there indirectly, "since it could never do anything". With the Queen, it could. On day 10 of a February with no decrees, tape "Light the stove" to wait for "Evict the monsters" and then for "Draw the curtains": both are sold, and her cut would save 4 min. In the other order the second is refused, and her cut would save 25 min 15 s.
- **Should a tape warn that it bars a tantrum?** The ticket says "any one tape", and README.md excepts circles. On day 6 of the ticket's February, "Draw the curtains" for "Light the stove" is tagged just "no later". On day 7 it can't be repealed, and the only cut tape can't be put back.
- **Should damaged records get a notice too?** With `{"days":[12],"other_mo` under `wins`, the page says nothing, and the next win becomes the only record. The old text is kept in storage, but the page has no way back to it.
