// A browser that's killed can lose a minute of local storage, so the text under each of some keys
// is copied to the area `:unsent`, which outlasts that. The originals stay where every release of
// the game reads and writes them.
//
// Local storage keeps a receipt for each copy: the same text, under the same key. A crash takes a
// receipt back along with its original, so a copy that differs from its receipt is the newer.
import storage

pub helper backup(keys: [Str]) {
  // What a crash took from `:unsent` comes back a moment after the page opens.
  live copies = storage.watch("backup/", on.outside_change: recover(keys))

  task recover_on_opening { recover(keys) }

  pub fn update() {
    for key in keys {
      text = Storage.get(:local, key) else continue
      is_copied = Storage.set(:unsent, "backup/{key}", text) and write_receipt(key, text)

      // Storage is full, and a copy that's left behind could be put back over later play.
      if not is_copied { _ = Storage.set(:unsent, "backup/{key}", none) }
    }
  }
}

fn recover(keys: [Str]) {
  for key in keys {
    text = Storage.get(:unsent, "backup/{key}") else continue
    is_lost = Storage.get(:local, key) != text and Storage.get(:local, "backup/{key}") != text
    if is_lost and Storage.set(:local, key, text) { _ = write_receipt(key, text) }
  }
}

fn write_receipt(key: Str, text: Str) -> Bool { Storage.set(:local, "backup/{key}", text) }
