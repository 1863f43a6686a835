// test/crash.mjs kills a real browser. These tests do to local storage what that does: they take it
// back to how it was at an earlier moment.
import test_tabs { BrowserTab, css, open_tab }
import ./helpers { open_save, play_days, read, status }
import ./sample_saves { taped_february, won_february, wound_back }

with test_tabs

type Disk = Map<Text, Text?>

fn write_to_disk(tab: BrowserTab) -> Disk {
  Map.of(tab.stored_keys(:local), key => (copy key, tab.stored(:local, key)))
}

fn crash(tab: BrowserTab, disk: Disk) {
  for key in tab.stored_keys(:local) { tab.store(:local, key, none, is_heard: false) }
  for key, text in disk { tab.store(:local, key, text, is_heard: false) }
  tab.reload()
}

// The month, the notice and the records, as the player sees them.
fn everything(tab: BrowserTab) -> Text {
  tab.click("Start over")
  seen = read(tab, "#month, #day, #cookies, #nap, .damaged, .calendar small")
  tab.click("Cancel")
  seen
}

type Step = fuss | repeal | afternoon | january | march

fn play(tab: BrowserTab, step: Step) {
  match step {
    :fuss => tab.press("f")
    :repeal => tab.press("ctrl+z")
    :afternoon => if tab.is_visible("Refuse to nap!") {
      tab.click("Refuse to nap!")
      tab.reload()
    }
    :january | :march => {
      tab.click("Start over")
      tab.click(css("input[value={step.name}]"))
      tab.click(css(".answers .primary"))
    }
  }
}

const eve_of_a_win = wound_back(won_february, 27)
const januarys_record = `{"days":[18]}`

const steps: List<Step> = [:fuss, :repeal, :afternoon, :march, :fuss, :afternoon, :january]

test "a crash after any step changes nothing, however much of the play had reached the disk" {
  set_time_limit(5m)

  // The player is new, is about to win, or has a damaged save.
  saved: Text? = each(none, eve_of_a_win, eve_of_a_win.first_bytes(40))
  tab = if saved is some(text) { open_save(text, records: januarys_record) } else { open_tab("/") }
  steps_on_disk = each(0..steps.size)
  for step in steps[..steps_on_disk] { play(tab, step) }
  disk = write_to_disk(tab)
  for step in steps[steps_on_disk..] {
    play(tab, step)
    before = everything(tab)
    crash(tab, disk)
    expect everything(tab) == before
  }
}

test "a tantrum and a fuss come back after a crash, and can still be repealed" {
  tab = open_save(taped_february(5))
  disk = write_to_disk(tab)
  for target in ["Pick a cut tape…", css(".howl"), "Light the stove", css("#fuss")] {
    tab.click(target)
  }

  crash(tab, disk)
  expect read(tab, "#cookies, #nap") == "173 | 1:55"
  expect tab.attribute(css(".king"), "data-mood") == "howling"
  tab.click("Repeal")
  tab.click("Repeal")
  expect read(tab, "#cookies, #nap, .unused b") == "203 | 1:26 | The King has a tantrum left."
}

test "what a tab on an earlier release has saved since isn't taken for a crash" {
  tab = open_save(eve_of_a_win, records: januarys_record)
  play(tab, :afternoon)
  is_heard = each(true, false)
  tab.store(:local, "reign", `{"month":"february","days_played":0}`, is_heard: is_heard)
  tab.store(:local, "wins", `{"days":[18,17]}`, is_heard: is_heard)
  tab.reload()
  expect everything(tab).starts_with("February | 1 of 30 | 50 | 1:30 | Supper on day 17 | No")
}

test "a backup never replaces a save that was damaged since" {
  tab = open_tab("/")
  play_days(tab, 1)
  tab.store(:local, "reign", "crumbs")
  tab.reload()
  expect status(tab) == "January | 1 of 30 | 50 | 1:31 | damaged"
  expect tab.stored(:local, "reign") == "crumbs"
}
