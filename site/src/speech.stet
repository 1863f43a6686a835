// What the King has to say for himself.
import ./chores { Wing, wing_count }
import ./decrees { grudge }
import ./game { days_in_month }

const grudges_per_wing = days_in_month / wing_count

// Each morning's complaint is about the wing whose fusses are half price.
pub fn complaint(day: Size) -> Str { complaints(grudge(day))[(day - 1) / wing_count] }

table complaints(wing: Wing) -> [Str; grudges_per_wing] {
  :garden   => ["A peacock looked at Us.", "Teddy is not tired either.", "The grass is too loud.", "That goose knows what it did.", "We did not approve that cloud."]
  :bedroom  => ["We are NOT tired. And that pillow is lumpy.", "The bed is facing the wrong way.", "The dark is the wrong color.", "The monsters have rights, you know.", "Our blanket touched Our foot."]
  :library  => ["Somebody skipped a page. We noticed.", "The dragon should have won.", "That lullaby is a trap.", "But why? But WHY?", "The story ended without Our leave."]
  :laundry  => ["Our sock has a seam in it.", "These are yesterday's bunnies.", "The sheets smell of outside.", "We want the pajamas that We outgrew.", "The label is plotting against Us."]
  :bathroom => ["The water was wet. Again.", "A duck is out of uniform.", "We washed last week.", "Somebody has popped Our bubble.", "Our toes have gone wrinkly. Explain."]
  :kitchen  => ["That is the WRONG CUP.", "The milk is too white.", "Our cookie is broken. Mend it.", "The cow did not say please.", "We asked for it, but We do not want it."]
}

pub table protest(percent_done: Int) -> Str {
  0..=34  => "No nap! No nap! No nap!"
  35..=69 => "Do it properly. We are watching."
  else    => "That was not a yawn. It was a roar."
}

test "the King has a new complaint every day" {
  expect Set.of(List.filled_by(days_in_month, i => "{complaint(i + 1)}")).size == days_in_month
}
