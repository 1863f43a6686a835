// Keeps the month and the records in the browser, which other tabs share.
import json
import storage
import ./backup { backup }
import ./game { Game }
import ./months { Month }
import ./saving { Save, Wins, read_save, save }

// Players' browsers hold their play under these, so they must never change.
const month_key = "reign"
const records_key = "wins"

// `on.outside_change` runs when a month has come from another tab, or come back after a crash.
pub helper save_store(on.outside_change) {
  live saved =
    storage.slot(month_key, Save {}, from_text: read_save, on.outside_change: on.outside_change())

  live wins = storage.slot(records_key, Wins {})
  live backups = backup([month_key, records_key])

  pub live records = @wins.value

  pub fn load() -> Game { @saved.value.load() }

  // `game` is the one that was loaded, or last saved. The save is damaged if none of it could be
  // read, if only part could, or if the rules refused some of what it lists.
  pub fn is_damaged(game: Game) -> Bool {
    @saved.is_unreadable or @saved.value.is_partial or @saved.value != save(game)
  }

  // Saves nothing, and returns false, if another tab has saved since this one last heard.
  pub fn save_month(game: Game) -> Bool {
    next = save(game)
    if not replace_unless_overtaken(next) { return false }
    write_over_damage(next)
    @backups.update()
    true
  }

  pub fn record_win(month: Month, day: Int) {
    @wins.change(it => it.add(month, day))
    @backups.update()
  }

  fn replace_unless_overtaken(next: Save) -> Bool {
    known = copy @saved.value
    is_cleared = Storage.get(:local, month_key) is none
    @saved.change(it => {
      may_replace = it == known or is_cleared
      if may_replace { it = next }
      may_replace
    })
  }
}

// The slot writes nothing if its value is unchanged, though that value may stand for damaged text.
fn write_over_damage(next: Save) {
  text = json.encode(next)
  if Storage.get(:local, month_key) != text { _ = Storage.set(:local, month_key, text) }
}
