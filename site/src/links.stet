// The lines on the timeline, each from the end of a chore to the start of one that waits for it.
import ./chores { Chore, chore_count, customary_needs }
import ./decrees { Tape }
import ./reign
import ./ruler { Ruler }

// Across, the drawing is measured in percent, and down in rows.
pub view Links(scale: Ruler) {
  <svg viewBox="0 0 100 {chore_count}" preserveAspectRatio="none" aria-hidden="true">
    for chore in Chore.all {
      for need in reign.game.palace.needs(chore) {
        if not reign.is_gone(Tape { chore, need }) {
          <Link chore={chore} need={need} scale={scale}/>
        }
      }
    }
  </svg>
}

view Link(chore: Chore, need: Chore, scale: Ruler) {
  live ready = reign.schedule.finish(need)
  live start = reign.schedule.start(chore)

  <path
    class="wait"
    class.taut={@ready == @start and reign.time_to_spare[Int(chore)] == 0}
    class.tape={not customary_needs(chore).has(need)}
    d="M{scale.percent(@ready)} {Int(need)}.5 V{Int(chore)}.5 H{scale.percent(@start)}"
  />
}
