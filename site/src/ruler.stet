// The timeline's scale, which widens in steps as the afternoons grow.

// Both are in seconds. `width` is the time at the right-hand edge, and `step` is between marks.
pub data Ruler { width: Int, step: Int }

// Leaves some room after `end`, to show what the next decree would do.
pub fn Ruler.new(end: Int) -> Ruler {
  wanted = end + end / 8
  step = minutes_between_marks(wanted / 60) * 60
  Ruler { width: max(8, wanted.ceil_div(step)) * step, step }
}

table minutes_between_marks(minutes_shown: Int) -> Int {
  0..=59    => 5
  60..=119  => 10
  120..=179 => 15
  180..=239 => 20
  else      => 30
}

pub fn Ruler.percent(self, seconds: Int) -> F64 { F64(seconds * 10_000 / @width) / 100.0 }

pub fn Ruler.marks(self) -> List<Int> { List.filled_by(@width / @step, i => i * @step) }

expect Ruler(1890) == Ruler { width: 2400, step: 300 }
expect Ruler(1890).percent(1890) == 78.75

test "the nap is always on the ruler" (end: u16) { expect Ruler(end).percent(end) <= 90.0 }
