// The Chancellor teaches the game a line at a time, going by what the King hasn't yet tried.
import ./decrees { grudge }
import ./game { Game }

pub fn advice(game: Game) -> Text {
  if game.is_over() {
    "A month for the history books, Sire. Shall we have another?"
  } else if game.statutes.is_empty() {
    "To stay up until supper, Sire, pick a gold chore and buy a decree. Only the longest chain sets the hour."
  } else if game.diary.is_empty() {
    "Splendid, Sire. When you are ready, refuse to nap. Every whole minute awake earns a cookie."
  } else if not game.statutes.any(statute => statute.decree is :red_tape(_)) {
    "Save up for red tape, Sire. Make the first chore of one chain wait for the last chore of another."
  } else {
    "The {grudge(game.day()).name}'s fusses are half price today. {maxims[game.day() % maxims.size]}"
  }
}

const maxims: List<Text> = [
  "No number of servants can hurry paperwork.",
  "A fuss goes furthest where the servants are fewest.",
  "Is any chain still running beside the gold one? Tape it on.",
  "Nanny can move only one servant a night.",
  "An office pays best in a wing that's full of gold.",
]
