// test/crash.mjs kills a real browser. These tests do to local storage what that does: they take it
// back to how it was at an earlier moment.
import test_tabs { BrowserTab, css, open_blank_tab }
import ./helpers { read, start_month }

with test_tabs

const won_february: Str = embed "golden/won_february.json"

type Disk = Map<Text, Text?>

fn write_to_disk(tab: BrowserTab) -> Disk {
  Map.of(tab.stored_keys(:local), key => (copy key, tab.stored(:local, key)))
}

fn crash(tab: BrowserTab, disk: Disk) {
  for key in tab.stored_keys(:local) { tab.store(:local, key, none, is_heard: false) }
  for key, text in disk { tab.store(:local, key, text, is_heard: false) }
  tab.reload()
}

// The month, the notice and the records, as the player sees them.
fn everything(tab: BrowserTab) -> Text {
  tab.click("Start over")
  seen = read(tab, "#month, #day, #cookies, #nap, .damaged, .calendar small")
  tab.click("Cancel")
  seen
}

type Step = fuss | repeal | afternoon | january | march | write_to_disk | crash

fn play(tab: BrowserTab, step: Step) {
  match step {
    :fuss => tab.press("f")
    :repeal => tab.press("ctrl+z")
    :afternoon => if tab.is_visible("Refuse to nap!") {
      tab.click("Refuse to nap!")
      tab.reload()
    }
    :january => start_month(tab, :january)
    :march => start_month(tab, :march)
    :write_to_disk | :crash => {}
  }
}

type Start = new_player | about_to_win | damaged

fn open_at(start: Start) -> BrowserTab {
  tab = open_blank_tab()
  if start != :new_player {
    eve = won_february.replace(`"days_played":28`, `"days_played":27`)
    tab.store(:local, "reign", if start == :damaged { eve.first_bytes(40) } else { eve })
    tab.store(:local, "wins", `{"days":[18]}`)
  }

  tab.visit("/")
  tab
}

test "a crash changes nothing, however much of the play had reached the disk" (
  start: Start,
  steps: [Step; 5],
) {
  set_time_limit(5m)
  tab = open_at(start)
  var disk = write_to_disk(tab)
  for step in steps.list() + [Step.crash] {
    play(tab, step)
    if step == :write_to_disk { disk = write_to_disk(tab) }
    if step == :crash {
      before = everything(tab)
      crash(tab, disk)
      expect everything(tab) == before
    }
  }
}
