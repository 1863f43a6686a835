// The keys, and what each of them does.
import widgets/shortcuts { Command }
import ./drafting
import ./help
import ./reign

type Shortcut = fuss | office | red_tape | put_down | repeal | help

var listener = shortcuts.Listener()

// As a constant, this list would stop the proof of the claim in app.stet.
live commands: List<Command<Shortcut>> = [
  Command { id: :fuss, label: "Decree a fuss", keys: "f" },
  Command { id: :office, label: "Found an office", keys: "o" },
  Command { id: :red_tape, label: "Pick up the red tape", keys: "t" },
  Command { id: :put_down, label: "Put the tape down", keys: "escape" },
  Command { id: :repeal, label: "Repeal today's last decree or tantrum", keys: "mod+z" },
  Command { id: :help, label: "Show this page", keys: "?" },
]

pub fn press(key: KeyEvent) {
  // A key that's held down would otherwise empty the jar.
  if key.repeat { return }
  shortcut = @listener.press(key, @commands) else return
  match shortcut {
    :help => help.open()
    _ if reign.phase != :morning => {}
    :fuss => drafting.seal(:fuss(drafting.selected))
    :office => drafting.seal(:office(drafting.selected.wing))
    :red_tape => drafting.toggle_tape()
    :put_down => drafting.put_down()
    :repeal => reign.repeal()
  }
}

pub view KeySheet() { <shortcuts.Sheet commands={@commands}/> }
